// Splits a script or the console's input into lines. LF, CR LF and a lone CR each end one.
import io

// Returns the same lines, each ended by LF.
pub fn with_lf_endings(source: [u8]) -> List<u8> {
  claim not result.has('\r')

  source.replace("\r\n", "\n").replace("\r", "\n")
}

pub unique type LineReader { input: io.Reader, is_after_cr: Bool = false }

pub fn LineReader.new(take input: io.Reader) -> LineReader { LineReader { input } }

const line_endings = ascii_set("\r\n")
const byte_order_mark = "\u{feff}"

// Returns the next line without its ending, or none at the end of the input. A line that ends in CR
// is returned at once, since the next byte may not be sent until the line has been answered.
pub fn LineReader.read_line(edit self) -> List<u8>? {
  is_first = @input.position() == 0
  if @is_after_cr and @input.fill(1) > 0 and @input.buffered()[0] == '\n' { @input.skip(1) }
  @is_after_cr = false
  if @input.fill(1) == 0 { return none }

  var line = List<u8>()
  while @input.fill(1) > 0 {
    bytes = @input.buffered()
    if bytes.find_in(line_endings) is some(end) {
      line.extend(bytes[..end])
      @is_after_cr = bytes[end] == '\r'
      @input.skip(end + 1)
      break
    }

    line.extend(bytes)
    @input.skip(bytes.size)
  }

  if is_first and line.starts_with(byte_order_mark) { line.remove_range(0, byte_order_mark.size) }
  line
}

// The keys that are typed for tasks to read, which all of them share.

// Keys that have been read are kept, as the paper is, so that the transcript can quote them.
pub type KeyQueue { pub readonly typed: List<u8> = [], pub readonly read_count: Size = 0 }
  claim @read_count <= @typed.size

pub fn KeyQueue.new() -> KeyQueue { KeyQueue {} }

// The oldest is first.
pub fn KeyQueue.unread(self) -> [u8] { @typed[@read_count..] }

pub fn KeyQueue.add(edit self, keys: [u8]) { @typed.extend(keys) }

pub fn KeyQueue.has_unread(self) -> Bool { @read_count < @typed.size }

pub fn KeyQueue.read_key(edit self) -> u8 {
  require @has_unread()

  @read_count += 1
  @typed[@read_count - 1]
}

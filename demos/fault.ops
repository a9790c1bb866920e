; A call with a bad address is stopped just as cleanly, so it can be mended and resumed.
text stars 0x7fe0 "*-"

task painter
  ; A copy goes upward a byte at a time, so this one repeats the two characters.
  set src=stars dst=stars+2 cnt=300
  copy
  set acc=2
  again: set src=stars cnt=31
  print
  loop again
end

run
set painter cnt=30
resume painter
run 20
show painter
run
paper

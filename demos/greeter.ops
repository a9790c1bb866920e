; Asks a visitor's name and greets them, over and over. Run it with --console, and enter:
;
;     type "ADA\n"
;     run
;     paper
;
; Try typing half of a name, without the \n. The read retreats by itself, and takes the rest later.
; Echo is on, so the name is put on the paper as it's read. Enter `echo off` to hide it.
text ask   0x1000 "WHAT IS YOUR NAME?\n"
text hello 0x1020 "HELLO, "
text name  0x2000 ""

task greeter
  again: set src=ask cnt=#ask
  print
  set dst=name cnt=0x1000
  read
  set src=hello cnt=#hello
  print

  ; However many retreats the read took, dst is just past the name and its newline.
  set src=name
  measure
  print
  jump again
end

echo on
run
paper

; Stop a print in the middle of a word, and let it finish.
text greeting 0x1000 "HELLO, WORLD\n"

task alice
  set src=greeting cnt=#greeting
  print
end

run 5
stop alice
resume alice
run
paper

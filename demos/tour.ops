; Three tasks share the machine, and the operator gets in everyone's way.
text verse  0x1000 "THE TAPE GOES ROUND, THE LAMPS GO OUT\n"
text notice 0x2000 "[LUNCH IS AT NOON]"
text deck   0x3000 "0123456789ABCDEFGHIJKLMNOPQRSTUVWXYZ0123456789ab"

task poet
  set src=verse cnt=#verse
  print
end

task clerk
  set cnt=10
  sleep
  set src=notice cnt=#notice
  print
end

task mover
  set src=deck dst=0x4000 cnt=#deck
  copy
end

; The copy is stopped a third of the way through. Its registers say what's left.
run 3
stop mover
dump 0x4000 48

; Send the rest of it somewhere else.
set mover dst=0x4020
resume mover

; Even a look at the clerk makes its sleep retreat, but it wakes on time.
show clerk
run 19
dump 0x4000 64

; The clerk is waiting for the teletype. Stop the poet, and the lock is free.
locks
stop poet
run

; The poet goes on from the very next letter.
resume poet
run
paper

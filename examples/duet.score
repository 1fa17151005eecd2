# MILLISECONDS PLAYER[/DEVICE] EVENT
0    keys/foot pedal down
0    keys      on 60 90
3    keys      on 64 90
6    keys      on 67 90
200  keys      off 64      # the pedal keeps it on
300  bass      on 36 110   # takes back the voice that it's guaranteed
400  bass      knob 74 10
410  bass      knob 74 40
420  bass      knob 74 80
500  bass      leave
600  keys      on 72 90

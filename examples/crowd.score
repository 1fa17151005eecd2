# A sequencer plays a five-note chord, just ahead of the keyboard.
0 seq on 72 70
0 seq on 74 70
0 seq on 76 70
0 seq on 78 70
0 seq on 80 70
15 keys on 48 90

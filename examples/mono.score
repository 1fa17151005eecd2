# The bass holds one key and taps another.
0 bass on 36 100
100 bass on 43 80
200 bass off 43
300 bass off 36

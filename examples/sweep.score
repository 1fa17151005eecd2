# A slow sweep, which ends less than a step from its last message.
0 keys knob 74 40
60 keys knob 74 43
120 keys knob 74 46
180 keys knob 74 49
240 keys knob 74 52
300 keys knob 74 55

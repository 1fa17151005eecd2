#!/bin/sh
# Replays a score through the built program.
set -eu

echo '0 ann on 60 100' | "$PROGRAM" -p ann=1 replay - > out
diff - out <<END
10.000 on voice=0 player=ann pitch=60 velocity=100
20.000 off voice=0 player=ann pitch=60
END

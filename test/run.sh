#!/bin/sh
# Replays a long, dense score through the built program, on the largest synthesizer.
set -eu

awk 'BEGIN {
  for (n = 0; n < 100000; n++) {
    print int(n / 4), (n % 3 ? "ann" : "bob"), "on", (n * 37) % 128, 100
    print int(n / 4), "bob", "knob", n % 128, n % 127
  }
}' > score
"$PROGRAM" --voices 128 --rate 10000 -p ann=64 -p bob=32 replay score > out

started=$(grep -c ' on ' out)
test "$started" -eq "$(grep -c ' off ' out)"
test $((started + $(grep -c ' dropped ' out))) -eq 100000

# With limits, the players never reach more voices than those add up to.
"$PROGRAM" --voices 128 --rate 10000 -p ann=64 -p bob=1 --limit ann=64 --limit bob=1 \
  replay score > out

started=$(grep -c ' on ' out)
test "$started" -eq "$(grep -c ' off ' out)"
test $((started + $(grep -c ' dropped ' out))) -eq 100000
test "$(grep ' on ' out | cut -d ' ' -f 3 | sort -u | wc -l)" -eq 65

# With a step, every knob still ends where the score left it.
"$PROGRAM" --voices 128 --rate 10000 -p ann=64 -p bob=32 --knob-step 8 replay score > out

awk '$3 == "knob" { last[$4] = $5 } END { for (n in last) print n, last[n] }' score | sort > left
awk -F '[ =]' '$2 == "knob" { last[$4] = $6 } END { for (n in last) print n, last[n] }' out |
  sort | cmp - left

# Output that's lost isn't passed off as a whole performance.
status=0
"$PROGRAM" -p ann=1 -p bob=1 replay score > /dev/full 2> errors || status=$?
test "$status" -eq 1
grep -q 'the output is incomplete' errors

#!/bin/sh
# Floods the record for 9 s at a time, at the default --max-delay. It needs an idle machine.
# Run it in an empty folder, with the built program's path in PROGRAM and a free port in PORT.
exec python3 "$(dirname "$0")/../test/runaway.py" --long

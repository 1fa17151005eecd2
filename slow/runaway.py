#!/usr/bin/env python3
"""Floods the record for 9 s at a time, at the default --max-delay. It needs an idle machine.

Run it in an empty folder, with the built program's path in PROGRAM and a free port in PORT.
"""
import os
import sys

sys.path.insert(0, os.path.join(os.path.dirname(__file__), "..", "test"))
from runaway import run

for line in ("clock", "on 5 9"):
    for locked_for in (0, 4):
        run([line], triads=24, locked_for=locked_for, max_delay_ms=100)

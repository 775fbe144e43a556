#!/usr/bin/env python3
"""Two whole looks of 40 s, where the gate has time for one. Run it in an empty folder, with $PROGRAM set."""
import os
import sys

sys.path.insert(0, os.path.join(os.path.dirname(os.path.abspath(__file__)), "..", "test"))
from harness import side_by_side
from slow_looks import a_look_takes_40_s

side_by_side((a_look_takes_40_s, 90))

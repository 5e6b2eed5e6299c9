#!/usr/bin/env python3
# The rest of test/full_memory.py's cases, which take about five minutes. After `stet build`, run
#
#     PROGRAM=$PWD/tmp/main PORT=8081 slow/full_memory.py
import os
import sys
import tempfile
from pathlib import Path

sys.path.insert(0, str(Path(__file__).resolve().parent.parent / "test"))
from full_memory import make_room

for memory, restart in [("256M", True), ("1G", False), ("1G", True)]:
    with tempfile.TemporaryDirectory() as folder:
        os.chdir(folder)
        make_room(memory, restart)

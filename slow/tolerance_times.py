#!/usr/bin/env python3
"""Times jobs with tolerances. It takes about four minutes, so the gate doesn't run it.

    stet build -o crossover && PROGRAM=./crossover slow/tolerance_times.py
"""
import os
import re
import subprocess
import sys
import tempfile
import time
from pathlib import Path

sys.path.insert(0, str(Path(__file__).resolve().parent.parent / "test"))
from support.jobs import EXAMPLE, with_pins, with_tolerances, write_large_job

with tempfile.TemporaryDirectory() as scratch:
    large = Path(scratch) / "large"
    write_large_job(large)

    # Three pins leave it to be searched, and nine bring it within the choices that are tried in full.
    few_pins = with_pins(large, Path(scratch) / "few", L1="L220", C5="C056", R4="R100")
    many_pins = with_pins(few_pins, Path(scratch) / "many",
                          C1="C150", R1="R100", R2="R033", R3="R022", C4="C022", L4="L010")

    # Each has its limits on seconds and on ripple. One with no ripple has to be rejected.
    for index, (source, setting, seconds, most_ripple) in enumerate([
        (EXAMPLE, "", 30, 0.45),
        (EXAMPLE, "match 1 dB", 30, 0.75),
        (EXAMPLE, "match 0.1 dB", 30, None),
        (large, "", 180, 0.1),
        (large, "match 1.5 dB", 180, 0.2),
        (large, "match 1 dB", 180, 0.8),
        (large, "match 0.1 dB", 180, None),
        (few_pins, "match 1.5 dB", 180, 1.1),
        (many_pins, "match 1 dB", 180, None),
    ]):
        folder = with_tolerances(source, Path(scratch) / str(index), setting)
        start = time.monotonic()
        run = subprocess.run([os.environ["PROGRAM"], folder], capture_output=True, text=True, timeout=seconds)
        best = run.stdout.split("flattest first\n")[1].splitlines()[0]
        print(f"{time.monotonic() - start:4.0f} s  {setting:12}{best}", flush=True)
        assert run.returncode == (0 if most_ripple else 1)
        if most_ripple:
            assert float(re.search(r"ripple (\S+) dB", best)[1]) <= most_ripple

#!/usr/bin/env python3
"""Times the rejection of layouts whose every choice is tried."""
import itertools
import os
import shutil
import subprocess
from pathlib import Path

from support.jobs import EXAMPLE

E12 = [1, 1.2, 1.5, 1.8, 2.2, 2.7, 3.3, 3.9, 4.7, 5.6, 6.8, 8.2]

FIRST_ORDER = """
amplifier 4 ohm; flatten 80 to 18000 Hz
driver woofer woofer.frd woofer.zma; driver tweeter tweeter.frd tweeter.zma
protect tweeter by 10 dB up to 500 Hz; unprotected woofer
layout trap
coil L1 amp w; connect woofer w ground; {trap}; capacitor C1 amp t; connect tweeter t ground
"""


def stock():
    coils = [value * scale for scale in (0.1, 1) for value in E12]
    capacitors = [value * scale for scale in (1, 10) for value in E12]
    return "\n".join(["id,value,resistance,count,tolerance"]
                     + [f"L{mh:g},{mh:g} mH,{0.42 * mh ** 0.55:.2f},8,5%" for mh in coils]
                     + [f"C{uf:g},{uf:g} uF,0.02,8,10%" for uf in capacitors])


def closest_miss(job, seconds):
    folder = Path("job")
    shutil.copytree(EXAMPLE, folder, dirs_exist_ok=True)
    (folder / "job.txt").write_text(job.replace(";", "\n"))
    (folder / "stock.csv").write_text(stock())
    run = subprocess.run([os.environ["PROGRAM"], folder], capture_output=True, text=True, timeout=seconds)
    assert run.returncode == 1
    return run.stdout.split("rejected (every choice tried). The closest to safe:")[1].strip()


# The trap nearly shorts the amplifier, at another frequency for each coil and capacitor.
shorted = FIRST_ORDER.format(trap="coil L2 amp x; capacitor C2 x ground")
assert closest_miss(shorted, seconds=30) == "impedance falls to 1.35 ohm at 1635.4 Hz (limit 4 ohm)"

# Wherever the trap is, and whichever kind of limit can't be met.
for start, end in itertools.combinations(["amp", "w", "t", "ground"], 2):
    job = FIRST_ORDER.format(trap=f"coil L2 {start} x; capacitor C2 x {end}")
    assert "(limit 50 ohm)" in closest_miss(job.replace("4 ohm", "50 ohm"), seconds=30)
    assert "(limit 90 dB)" in closest_miss(job.replace("10 dB", "90 dB"), seconds=30)
    assert closest_miss(f"match 0.01 dB; {job}", seconds=30)

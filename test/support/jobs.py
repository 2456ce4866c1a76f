"""Writes the folders of jobs, for the scripts in test/ and slow/."""
import cmath
import math
import re
import shutil
from pathlib import Path

from .solver import Curve, decibels

EXAMPLE = Path(__file__).resolve().parents[2] / "examples" / "monitors"

THREE_WAY = """
amplifier 6 ohm; flatten 80 to 18000 Hz
driver woofer woofer.frd woofer.zma; driver mid mid.frd mid.zma
driver tweeter tweeter.frd tweeter.zma
protect tweeter by 25 dB up to 850 Hz; protect mid by 12 dB up to 160 Hz; unprotected woofer
layout three-way
coil L1 amp w; capacitor C1 w d; resistor R1 d ground; connect woofer w ground
resistor R2 amp a; capacitor C2 a b; coil L2 b ground; coil L3 b m; capacitor C3 m ground
connect mid m ground
resistor R3 amp e; capacitor C4 e f; coil L4 f ground; capacitor C5 f t; resistor R4 t ground
connect tweeter t ground
"""


def write_large_job(folder):
    """A three-way speaker with 13 parts, and 20,001 lines in each measurement."""
    folder.mkdir()
    (folder / "job.txt").write_text(THREE_WAY.replace(";", "\n"))
    (folder / "stock.csv").write_text((EXAMPLE / "stock.csv").read_text())
    frequencies = [20 * 1000 ** (i / 20000) for i in range(20001)]
    for name, db, low, high in (("woofer", 87, 50, 3e3), ("mid", 90, 160, 7e3), ("tweeter", 92, 850, 24e3)):
        with (folder / f"{name}.frd").open("w") as frd, (folder / f"{name}.zma").open("w") as zma:
            for hz in frequencies:
                s, t = 1j * hz / low, 1j * hz / high
                flight = cmath.exp(-2j * math.pi * hz / 343)  # The phase wraps dozens of times.
                sound = 10 ** (db / 20) * s * s / (s * s + 1.3 * s + 1) / (t * t + 1.2 * t + 1) * flight
                load = 5.8 + 4 * t + 6 * s / (s * s + 0.4 * s + 1)
                print(hz, decibels(sound), math.degrees(cmath.phase(sound)), file=frd)
                print(hz, abs(load), math.degrees(cmath.phase(load)), file=zma)


def write_distant_job(folder):
    """The example with a meter's time of flight left in, so that its phase takes long steps."""
    shutil.copytree(EXAMPLE, folder)
    for path in folder.glob("*.frd"):
        curve, degrees = Curve(path, lambda db: 10 ** (db / 20)), 0
        with path.open("w") as frd:
            for hz, value, written in zip(curve.hz, curve.values, curve.degrees):
                degrees += math.remainder(written - degrees, 360)
                print(hz, decibels(value), degrees - 360 * hz / 343, file=frd)


def with_tolerances(source, folder, setting):
    """Copies a job, with 10% capacitors, 5% coils and resistors, and one more setting."""
    shutil.copytree(source, folder)
    titles, *rows = (source / "stock.csv").read_text().splitlines()
    rows = [row + (",10%" if "uF" in row else ",5%") for row in rows]
    (folder / "stock.csv").write_text("\n".join([titles + ",tolerance", *rows]))
    (folder / "job.txt").write_text(setting + "\n" + (source / "job.txt").read_text())
    return folder


def with_pins(source, folder, **pins):
    """Copies a job, and pins the parts with these names in each of its layouts."""
    shutil.copytree(source, folder)
    job = (source / "job.txt").read_text()
    for part, item in pins.items():
        job = re.sub(rf"(?m)^ *\w+ +{part} .*", rf"\g<0> use {item}", job)
    (folder / "job.txt").write_text(job)
    return folder

#!/usr/bin/env python3
"""Builds the speaker from the printed report alone, and checks it against the job's files.

It shares no code or method with the program: the circuit is solved with a nodal matrix.
"""
import bisect
import cmath
import csv
import itertools
import math
import os
import re
import shutil
import statistics
import subprocess
from collections import Counter
from pathlib import Path

EXAMPLE = Path(__file__).resolve().parent.parent / "examples" / "monitors"


class Curve:
    def __init__(self, path, magnitude):
        rows = [line.split() for line in path.read_text().splitlines() if line[0] != "*"]
        self.hz = [float(row[0]) for row in rows]
        self.values = [cmath.rect(magnitude(float(v)), math.radians(float(p))) for _, v, p in rows]
        self.degrees = [float(row[2]) for row in rows]
        self.is_unwrapped = path.suffix == ".frd" and any(abs(p) > 360 for p in self.degrees)

    def at(self, hz):
        assert self.hz[0] <= hz <= self.hz[-1], f"{hz} Hz wasn't measured"
        i = max(bisect.bisect_left(self.hz, hz), 1)
        share = math.log(hz / self.hz[i - 1]) / math.log(self.hz[i] / self.hz[i - 1])
        value = self.values[i - 1] * (self.values[i] / self.values[i - 1]) ** share
        if not self.is_unwrapped:
            return value
        degrees = (1 - share) * self.degrees[i - 1] + share * self.degrees[i]
        return cmath.rect(abs(value), math.radians(degrees))


def part_impedance(item, hz, scale):
    number, unit = item["value"].split()
    value, s = float(number) * scale, 2j * math.pi * hz
    ideal = {"ohm": value, "mH": s * value / 1e3, "uF": 1e6 / (s * value)}[unit]
    return ideal + float(item["resistance"] or 0)


def solve(branches):
    """Feeds one amp into the input. Returns each node's volts, so amp's is the impedance."""
    nodes = sorted({node for a, b, _ in branches for node in (a, b)} - {"ground"})
    rows = [[0j] * len(nodes) + [node == "amp"] for node in nodes]
    for a, b, impedance in branches:
        for here, there in ((a, b), (b, a)):
            if here != "ground":
                rows[nodes.index(here)][nodes.index(here)] += 1 / impedance
                if there != "ground":
                    rows[nodes.index(here)][nodes.index(there)] -= 1 / impedance
    for i in range(len(nodes)):
        rows[i:] = sorted(rows[i:], key=lambda row: -abs(row[i]))
        rows[i] = [x / rows[i][i] for x in rows[i]]
        for j, row in enumerate(rows):
            if j != i and row[i]:
                rows[j] = [x - row[i] * y for x, y in zip(row, rows[i])]
    return {"ground": 0, **{node: row[-1] for node, row in zip(nodes, rows)}}


def decibels(value):
    return 20 * math.log10(abs(value))


def check(folder, most_ripple=0.5):
    report = subprocess.check_output([os.environ["PROGRAM"], folder], text=True)
    job = (folder / "job.txt").read_text()
    stock = {item["id"]: item for item in csv.DictReader((folder / "stock.csv").open())}
    parts = re.findall(r"\((\S+)(?:, pinned)?\) +(\S+) to (\S+)\n", report)
    drivers = re.findall(r"(\S+) +\S+ polarity +\+ to (\S+), - to (\S+)", report)
    loudness = {n: Curve(folder / f"{n}.frd", lambda db: 10 ** (db / 20)) for n, _, _ in drivers}
    impedance = {n: Curve(folder / f"{n}.zma", float) for n, _, _ in drivers}

    stated = (1,) * len(parts)  # A build has a factor for each part's value.

    def measure(hz, build=stated):
        volts = solve([(a, b, part_impedance(stock[item], hz, k)) for (item, a, b), k in zip(parts, build)]
                      + [(a, b, impedance[name].at(hz)) for name, a, b in drivers])
        return abs(volts["amp"]), {n: (volts[a] - volts[b]) / volts["amp"] for n, a, b in drivers}

    def level(hz, build=stated):
        return decibels(sum(loudness[name].at(hz) * v for name, v in measure(hz, build)[1].items()))

    shopping = report.split("Shopping list")[1].split("\n\n")[0]
    bought = {item: int(count) for count, item in re.findall(r"\n +(\d+)  (\S+)", shopping)}
    assert parts and bought == Counter(item for item, _, _ in parts * 2)
    assert all(count <= int(stock[item]["count"]) for item, count in bought.items())

    winner = job.split(f"layout {shopping.split()[3]}\n")[1].split("layout ")[0]
    pins = re.findall(r"(\S+) +\S+ +\S+ +use (\S+)", winner)
    assert pins == re.findall(r"\n  (\S+) .*\((\S+), pinned\)", report)

    frequencies = {20 * 1000 ** (i / 2000) for i in range(2001)}
    frequencies.update(hz for curve in impedance.values() for hz in curve.hz)
    readings = {hz: measure(hz) for hz in frequencies}
    lowest = min(ohms for ohms, _ in readings.values())
    assert lowest >= float(re.search(r"amplifier (\S+) ohm", job)[1])
    assert abs(lowest - float(re.search(r"falls to (\S+) ohm", report.split("Result")[1])[1])) < 0.011
    result = report.split("Result")[1]
    for name, cut, top in re.findall(r"protect (\S+) by (\S+) dB up to (\S+) Hz", job):
        bass = [drive for hz, (_, drive) in readings.items() if hz <= float(top)]
        least = min(-decibels(drive[name]) for drive in bass + [measure(float(top))[1]])
        assert least >= float(cut)
        assert re.search(rf"bass at {name} +20 to {top} Hz", report)
        printed = re.search(rf"bass at {name} is cut by (\S+) dB .* \(limit {cut} dB\)", result)
        assert 0 <= least - float(printed[1]) < 0.011

    low, high = map(float, re.search(r"flatness +(\S+) to (\S+) Hz", report).groups())
    levels = [level(low * (high / low) ** (i / 999)) for i in range(999)]
    mean = sum(levels) / len(levels)
    ripple = math.sqrt(sum((x - mean) ** 2 for x in levels) / len(levels))
    assert abs(ripple - float(re.search(r"a ripple of (\S+) dB", report)[1])) < 0.02
    assert ripple < most_ripple, "the search should flatten these drivers well"

    worst, center = map(float, re.search(r"stays within (\S+) dB of (\S+) dB", report).groups())
    measured = {hz for curve in loudness.values() for hz in curve.hz if low <= hz <= high}
    farthest = max(abs(x - center) for x in levels + [level(hz) for hz in measured])
    assert abs(farthest - worst) < 0.056  # The center is rounded to 0.1 dB, and the distance to 0.01.

    rows = [list(map(float, row.split())) for row in report.split("Response\n")[1].splitlines()[1:]]
    assert len(rows) == 31
    for hz, ohms, *printed in rows:
        load, drive = measure(hz)
        assert abs(load - ohms) < 0.0051
        if printed:
            expected = [level(hz)] + [decibels(loudness[n].at(hz) * drive[n]) for n, _, _ in drivers]
            assert len(printed) == len(expected)
            assert all(abs(a - b) < 0.051 for a, b in zip(printed, expected))

    assert ("Worst builds" in report) == ("tolerance" in stock[parts[0][0]])
    if "Worst builds" in report:
        shares = [float(stock[item]["tolerance"][:-1]) / 100 for item, _, _ in parts]
        builds = [stated, *itertools.product(*((1 - share, 1 + share) for share in shares))]
        section = report.split("Worst builds")[1].split("\n\n")[0]
        check_worst_limits(section, job, builds, measure)
        check_worst_sound(section, job, builds, level, low, high)
    return report


def check_worst_limits(section, job, builds, measure):
    """No build is worse than the printed figure, and one is that bad at the printed frequency."""
    named = {float(hz) for hz in re.findall(r"at (\S+) Hz", section)}
    frequencies = named | {20 * 1000 ** (i / 100) for i in range(101)}
    readings = [(hz, *measure(hz, build)) for hz in frequencies for build in builds]
    limits = [("falls to", re.search(r"amplifier (\S+)", job)[1], [(hz, z) for hz, z, _ in readings])]
    for name, cut, top in re.findall(r"protect (\S+) by (\S+) dB up to (\S+) Hz", job):
        cuts = [(hz, -decibels(drive[name])) for hz, _, drive in readings if hz <= float(top)]
        limits.append((f"{name} is cut by", cut, cuts))
    for words, limit, values in limits:
        printed, place = map(float, re.search(rf"{words} (\S+) \S+ at (\S+) Hz", section).groups())
        assert float(limit) <= printed <= min(value for _, value in values)
        assert min(value for hz, value in values if hz == place) < printed + 0.011


def check_worst_sound(section, job, builds, level, low, high):
    steps = math.ceil(24 * math.log2(high / low))
    judged = [low * (high / low) ** (i / steps) for i in range(steps + 1)]
    curves = [[level(hz, build) for hz in judged] for build in builds]
    assert f"ripple reaches {max(map(statistics.pstdev, curves)):.2f} dB" in section

    gaps = [max(levels) - min(levels) for levels in zip(*curves)]
    printed, place = map(float, re.search(r"differ by (\S+) dB at (\S+) Hz", section).groups())
    assert printed - 0.01 < max(gaps) <= printed
    assert abs(place - judged[gaps.index(max(gaps))]) <= 0.05
    assert all(max(gaps) <= float(most) for most in re.findall(r"match (\S+) dB", job))


THREE_WAY = """
amplifier 6 ohm; flatten 80 to 18000 Hz
driver woofer woofer.frd woofer.zma; driver mid mid.frd mid.zma
driver tweeter tweeter.frd tweeter.zma
protect tweeter by 25 dB up to 850 Hz; protect mid by 12 dB up to 160 Hz; unprotected woofer
layout three-way
coil L1 amp w; capacitor C1 w d; resistor R1 d ground; connect woofer w ground
resistor R2 amp a; capacitor C2 a b; coil L2 b ground; coil L3 b m; capacitor C3 m ground
connect mid m ground
resistor R3 amp e; capacitor C4 e f; coil L4 f ground; capacitor C5 f t; resistor R4 t ground
connect tweeter t ground
"""


def write_large_job(folder):
    """A three-way speaker with 13 parts, and 20,001 lines in each measurement."""
    folder.mkdir()
    (folder / "job.txt").write_text(THREE_WAY.replace(";", "\n"))
    (folder / "stock.csv").write_text((EXAMPLE / "stock.csv").read_text())
    frequencies = [20 * 1000 ** (i / 20000) for i in range(20001)]
    for name, db, low, high in (("woofer", 87, 50, 3e3), ("mid", 90, 160, 7e3), ("tweeter", 92, 850, 24e3)):
        with (folder / f"{name}.frd").open("w") as frd, (folder / f"{name}.zma").open("w") as zma:
            for hz in frequencies:
                s, t = 1j * hz / low, 1j * hz / high
                flight = cmath.exp(-2j * math.pi * hz / 343)  # The phase wraps dozens of times.
                sound = 10 ** (db / 20) * s * s / (s * s + 1.3 * s + 1) / (t * t + 1.2 * t + 1) * flight
                load = 5.8 + 4 * t + 6 * s / (s * s + 0.4 * s + 1)
                print(hz, decibels(sound), math.degrees(cmath.phase(sound)), file=frd)
                print(hz, abs(load), math.degrees(cmath.phase(load)), file=zma)


def write_distant_job(folder):
    """The example with a meter's time of flight left in, so that its phase takes long steps."""
    shutil.copytree(EXAMPLE, folder)
    for path in folder.glob("*.frd"):
        curve, degrees = Curve(path, lambda db: 10 ** (db / 20)), 0
        with path.open("w") as frd:
            for hz, value, written in zip(curve.hz, curve.values, curve.degrees):
                degrees += math.remainder(written - degrees, 360)
                print(hz, decibels(value), degrees - 360 * hz / 343, file=frd)


def with_tolerances(source, folder, setting):
    """Copies a job, with 10% capacitors, 5% coils and resistors, and one more setting."""
    shutil.copytree(source, folder)
    titles, *rows = (source / "stock.csv").read_text().splitlines()
    rows = [row + (",10%" if "uF" in row else ",5%") for row in rows]
    (folder / "stock.csv").write_text("\n".join([titles + ",tolerance", *rows]))
    (folder / "job.txt").write_text(setting + "\n" + (source / "job.txt").read_text())
    return folder


def with_pins(source, folder, **pins):
    """Copies a job, and pins the parts with these names in each of its layouts."""
    shutil.copytree(source, folder)
    job = (source / "job.txt").read_text()
    for part, item in pins.items():
        job = re.sub(rf"(?m)^ *\w+ +{part} .*", rf"\g<0> use {item}", job)
    (folder / "job.txt").write_text(job)
    return folder


if __name__ == "__main__":
    check(EXAMPLE)
    check(with_tolerances(EXAMPLE, Path("matched"), "match 1.5 dB"), most_ripple=0.6)
    write_distant_job(Path("distant"))
    check(Path("distant"))
    write_large_job(Path("large"))
    assert "REVERSED" in check(Path("large")), "a reversed driver should be among those checked"

    # There's just one pair of C180, and C1 is given it when nothing is pinned.
    kept = with_pins(EXAMPLE, Path("kept"), L1="L220", C3="C180")
    assert check(kept, most_ripple=0.6).count("pinned") == 2
    check(with_tolerances(kept, Path("kept-matched"), "match 2 dB"), most_ripple=0.75)
    check(with_pins(Path("large"), Path("large-kept"), L1="L220", C5="C056", R4="R100"))

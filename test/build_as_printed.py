#!/usr/bin/env python3
"""Builds the speaker from the printed report alone, and checks it against the job's files."""
import csv
import itertools
import math
import os
import re
import statistics
import subprocess
from collections import Counter
from pathlib import Path

from support.jobs import EXAMPLE, with_pins, with_tolerances, write_distant_job, write_large_job
from support.solver import Curve, decibels, part_impedance, solve


def check(folder, most_ripple=0.5):
    report = subprocess.check_output([os.environ["PROGRAM"], folder], text=True)
    job = (folder / "job.txt").read_text()
    stock = {item["id"]: item for item in csv.DictReader((folder / "stock.csv").open())}
    parts = re.findall(r"\((\S+)(?:, pinned)?\) +(\S+) to (\S+)\n", report)
    drivers = re.findall(r"(\S+) +\S+ polarity +\+ to (\S+), - to (\S+)", report)
    loudness = {n: Curve(folder / f"{n}.frd", lambda db: 10 ** (db / 20)) for n, _, _ in drivers}
    impedance = {n: Curve(folder / f"{n}.zma", float) for n, _, _ in drivers}

    stated = (1,) * len(parts)  # A build has a factor for each part's value.

    def measure(hz, build=stated):
        volts = solve([(a, b, part_impedance(stock[item], hz, k)) for (item, a, b), k in zip(parts, build)]
                      + [(a, b, impedance[name].at(hz)) for name, a, b in drivers])
        return abs(volts["amp"]), {n: (volts[a] - volts[b]) / volts["amp"] for n, a, b in drivers}

    def level(hz, build=stated):
        return decibels(sum(loudness[name].at(hz) * v for name, v in measure(hz, build)[1].items()))

    shopping = report.split("Shopping list")[1].split("\n\n")[0]
    bought = {item: int(count) for count, item in re.findall(r"\n +(\d+)  (\S+)", shopping)}
    assert parts and bought == Counter(item for item, _, _ in parts * 2)
    assert all(count <= int(stock[item]["count"]) for item, count in bought.items())

    winner = job.split(f"layout {shopping.split()[3]}\n")[1].split("layout ")[0]
    pins = re.findall(r"(\S+) +\S+ +\S+ +use (\S+)", winner)
    assert pins == re.findall(r"\n  (\S+) .*\((\S+), pinned\)", report)

    frequencies = {20 * 1000 ** (i / 2000) for i in range(2001)}
    frequencies.update(hz for curve in impedance.values() for hz in curve.hz)
    readings = {hz: measure(hz) for hz in frequencies}
    lowest = min(ohms for ohms, _ in readings.values())
    assert lowest >= float(re.search(r"amplifier (\S+) ohm", job)[1])
    assert abs(lowest - float(re.search(r"falls to (\S+) ohm", report.split("Result")[1])[1])) < 0.011
    result = report.split("Result")[1]
    for name, cut, top in re.findall(r"protect (\S+) by (\S+) dB up to (\S+) Hz", job):
        bass = [drive for hz, (_, drive) in readings.items() if hz <= float(top)]
        least = min(-decibels(drive[name]) for drive in bass + [measure(float(top))[1]])
        assert least >= float(cut)
        assert re.search(rf"bass at {name} +20 to {top} Hz", report)
        printed = re.search(rf"bass at {name} is cut by (\S+) dB .* \(limit {cut} dB\)", result)
        assert 0 <= least - float(printed[1]) < 0.011

    low, high = map(float, re.search(r"flatness +(\S+) to (\S+) Hz", report).groups())
    levels = [level(low * (high / low) ** (i / 999)) for i in range(999)]
    mean = sum(levels) / len(levels)
    ripple = math.sqrt(sum((x - mean) ** 2 for x in levels) / len(levels))
    assert abs(ripple - float(re.search(r"a ripple of (\S+) dB", report)[1])) < 0.02
    assert ripple < most_ripple, "the search should flatten these drivers well"

    worst, center = map(float, re.search(r"stays within (\S+) dB of (\S+) dB", report).groups())
    measured = {hz for curve in loudness.values() for hz in curve.hz if low <= hz <= high}
    farthest = max(abs(x - center) for x in levels + [level(hz) for hz in measured])
    assert abs(farthest - worst) < 0.056  # The center is rounded to 0.1 dB, and the distance to 0.01.

    rows = [list(map(float, row.split())) for row in report.split("Response\n")[1].splitlines()[1:]]
    assert len(rows) == 31
    for hz, ohms, *printed in rows:
        load, drive = measure(hz)
        assert abs(load - ohms) < 0.0051
        if printed:
            expected = [level(hz)] + [decibels(loudness[n].at(hz) * drive[n]) for n, _, _ in drivers]
            assert len(printed) == len(expected)
            assert all(abs(a - b) < 0.051 for a, b in zip(printed, expected))

    assert ("Worst builds" in report) == ("tolerance" in stock[parts[0][0]])
    if "Worst builds" in report:
        shares = [float(stock[item]["tolerance"][:-1]) / 100 for item, _, _ in parts]
        builds = [stated, *itertools.product(*((1 - share, 1 + share) for share in shares))]
        section = report.split("Worst builds")[1].split("\n\n")[0]
        check_worst_limits(section, job, builds, measure)
        check_worst_sound(section, job, builds, level, low, high)
    return report


def check_worst_limits(section, job, builds, measure):
    """No build is worse than the printed figure, and one is that bad at the printed frequency."""
    named = {float(hz) for hz in re.findall(r"at (\S+) Hz", section)}
    frequencies = named | {20 * 1000 ** (i / 100) for i in range(101)}
    readings = [(hz, *measure(hz, build)) for hz in frequencies for build in builds]
    limits = [("falls to", re.search(r"amplifier (\S+)", job)[1], [(hz, z) for hz, z, _ in readings])]
    for name, cut, top in re.findall(r"protect (\S+) by (\S+) dB up to (\S+) Hz", job):
        cuts = [(hz, -decibels(drive[name])) for hz, _, drive in readings if hz <= float(top)]
        limits.append((f"{name} is cut by", cut, cuts))
    for words, limit, values in limits:
        printed, place = map(float, re.search(rf"{words} (\S+) \S+ at (\S+) Hz", section).groups())
        assert float(limit) <= printed <= min(value for _, value in values)
        assert min(value for hz, value in values if hz == place) < printed + 0.011


def check_worst_sound(section, job, builds, level, low, high):
    steps = math.ceil(24 * math.log2(high / low))
    judged = [low * (high / low) ** (i / steps) for i in range(steps + 1)]
    curves = [[level(hz, build) for hz in judged] for build in builds]
    assert f"ripple reaches {max(map(statistics.pstdev, curves)):.2f} dB" in section

    gaps = [max(levels) - min(levels) for levels in zip(*curves)]
    printed, place = map(float, re.search(r"differ by (\S+) dB at (\S+) Hz", section).groups())
    assert printed - 0.01 < max(gaps) <= printed
    assert abs(place - judged[gaps.index(max(gaps))]) <= 0.05
    assert all(max(gaps) <= float(most) for most in re.findall(r"match (\S+) dB", job))


if __name__ == "__main__":
    check(EXAMPLE)
    check(with_tolerances(EXAMPLE, Path("matched"), "match 1.5 dB"), most_ripple=0.6)
    write_distant_job(Path("distant"))
    check(Path("distant"))
    write_large_job(Path("large"))
    assert "REVERSED" in check(Path("large")), "a reversed driver should be among those checked"

    # There's just one pair of C180, and C1 is given it when nothing is pinned.
    kept = with_pins(EXAMPLE, Path("kept"), L1="L220", C3="C180")
    assert check(kept, most_ripple=0.6).count("pinned") == 2
    check(with_tolerances(kept, Path("kept-matched"), "match 2 dB"), most_ripple=0.75)
    check(with_pins(Path("large"), Path("large-kept"), L1="L220", C5="C056", R4="R100"))

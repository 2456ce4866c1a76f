#!/usr/bin/env python3
"""Builds the speaker from the printed report alone, and checks it against the job's files."""
import csv
import math
import os
import re
import statistics
import subprocess
from collections import Counter
from pathlib import Path

from support.jobs import EXAMPLE, with_pins, with_tolerances, write_distant_job, write_large_job
from support.solver import Speaker, decibels


class Run:
    """A job, the report that the program prints for it, and the speaker that's wired as printed."""

    def __init__(self, folder):
        self.job = (folder / "job.txt").read_text()
        self.least_ohms = float(re.search(r"amplifier (\S+) ohm", self.job)[1])
        self.protections = re.findall(r"protect (\S+) by (\S+) dB up to (\S+) Hz", self.job)
        self.stock = {item["id"]: item for item in csv.DictReader((folder / "stock.csv").open())}

        self.report = subprocess.check_output([os.environ["PROGRAM"], folder], text=True)
        self.flattened = figures(r"flatness +(\S+) to (\S+) Hz", self.report)
        parts = re.findall(r"\((\S+)(?:, pinned)?\) +(\S+) to (\S+)\n", self.report)
        drivers = re.findall(r"(\S+) +\S+ polarity +\+ to (\S+), - to (\S+)", self.report)
        self.speaker = Speaker(folder, [(self.stock[item], a, b) for item, a, b in parts], drivers)

    def section(self, title):
        """The rest of the report's section that starts with these words."""
        return self.report.split(f"\n{title}")[1].split("\n\n")[0]


def figures(pattern, text):
    found = re.search(pattern, text)
    assert found, f"the report has nothing like {pattern}"
    return [float(figure) for figure in found.groups()]


def check(folder, most_ripple=0.5, reverses_a_driver=False, pins=None):
    """Any failure names the job, and the traceback names the check."""
    try:
        run = Run(folder)
        check_stock(run)
        check_pins(run)
        check_limits(run)
        check_flatness(run, most_ripple)
        check_table(run)

        has_tolerances = "tolerance" in run.speaker.parts[0][0]
        assert ("Worst builds" in run.report) == has_tolerances, "worst builds go with tolerances"
        if has_tolerances:
            check_worst_limits(run)
            check_worst_sound(run)
        assert not reverses_a_driver or "REVERSED" in run.report, "a driver should be reversed"
        assert pins in (None, run.report.count("pinned")), f"{pins} parts should be pinned"
    except Exception as error:
        raise AssertionError(f"in the job {folder.name}: {error!r}") from error


def check_stock(run):
    rows = re.findall(r"\n +(\d+)  (\S+)", run.section("Shopping list"))
    bought = {item: int(count) for count, item in rows}
    needed = Counter(item["id"] for item, _, _ in run.speaker.parts * 2)
    assert needed and bought == needed, f"it buys {bought}, and the wiring needs {needed}"
    for item, count in bought.items():
        assert count <= int(run.stock[item]["count"]), f"there aren't {count} of {item}"


def check_pins(run):
    winner = run.section("Shopping list for two speakers:").split()[0]
    layout = run.job.split(f"layout {winner}\n")[1].split("layout ")[0]
    pinned = re.findall(r"(\S+) +\S+ +\S+ +use (\S+)", layout)
    marked = re.findall(r"\n  (\S+) .*\((\S+), pinned\)", run.report)
    assert pinned == marked, f"the job pins {pinned}, and the wiring marks {marked}"


def check_limits(run):
    speaker, result = run.speaker, run.section("Result")
    frequencies = {20 * 1000 ** (i / 2000) for i in range(2001)}
    frequencies.update(hz for curve in speaker.impedance.values() for hz in curve.hz)
    readings = {hz: speaker.measure(hz) for hz in frequencies}

    lowest = min(ohms for ohms, _ in readings.values())
    [printed] = figures(r"falls to (\S+) ohm", result)
    assert lowest >= run.least_ohms, f"the impedance falls to {lowest}"
    assert abs(lowest - printed) < 0.011, f"the impedance falls to {lowest}, not {printed}"

    for name, cut, top in run.protections:
        bass = [drive for hz, (_, drive) in readings.items() if hz <= float(top)]
        least = min(-decibels(drive[name]) for drive in bass + [speaker.measure(float(top))[1]])
        [printed] = figures(rf"bass at {name} is cut by (\S+) dB .* \(limit {cut} dB\)", result)
        assert least >= float(cut), f"{name}'s bass is cut by {least}"
        assert 0 <= least - printed < 0.011, f"{name}'s bass is cut by {least}, not {printed}"
        assert re.search(rf"bass at {name} +20 to {top} Hz", run.report), f"{name}'s band isn't given"


def check_flatness(run, most_ripple):
    speaker, (low, high) = run.speaker, run.flattened
    levels = [speaker.level(low * (high / low) ** (i / 999)) for i in range(999)]
    ripple = statistics.pstdev(levels)
    [printed] = figures(r"a ripple of (\S+) dB", run.report)
    assert abs(ripple - printed) < 0.02, f"the ripple is {ripple}, not {printed}"
    assert ripple < most_ripple, f"the search should flatten these drivers to less than {ripple}"

    # The center is rounded to 0.1 dB, and the distance to 0.01.
    worst, center = figures(r"stays within (\S+) dB of (\S+) dB", run.report)
    measured = {hz for curve in speaker.loudness.values() for hz in curve.hz if low <= hz <= high}
    farthest = max(abs(level - center) for level in levels + [speaker.level(hz) for hz in measured])
    assert abs(farthest - worst) < 0.056, f"the sound strays by {farthest}, not {worst}"


def check_table(run):
    rows = [list(map(float, row.split())) for row in run.section("Response\n").splitlines()[1:]]
    assert len(rows) == 31, f"the table has {len(rows)} rows"
    for hz, ohms, *printed in rows:
        load, _ = run.speaker.measure(hz)
        assert abs(load - ohms) < 0.0051, f"the impedance at {hz} Hz is {load}, not {ohms}"
        if printed:
            levels = [run.speaker.level(hz), *map(decibels, run.speaker.sounds(hz))]
            problem = f"the levels at {hz} Hz are {levels}, not {printed}"
            assert len(printed) == len(levels), problem
            assert all(abs(a - b) < 0.051 for a, b in zip(printed, levels)), problem


def check_worst_limits(run):
    """No build is worse than the printed figure, and one is that bad at the printed frequency."""
    section, builds = run.section("Worst builds"), run.speaker.builds()
    named = {float(hz) for hz in re.findall(r"at (\S+) Hz", section)}
    frequencies = named | {20 * 1000 ** (i / 100) for i in range(101)}
    readings = [(hz, *run.speaker.measure(hz, build)) for hz in frequencies for build in builds]
    limits = [("falls to", run.least_ohms, [(hz, ohms) for hz, ohms, _ in readings])]
    for name, cut, top in run.protections:
        cuts = [(hz, -decibels(drive[name])) for hz, _, drive in readings if hz <= float(top)]
        limits.append((f"{name} is cut by", float(cut), cuts))
    for words, limit, values in limits:
        printed, place = figures(rf"{words} (\S+) \S+ at (\S+) Hz", section)
        lowest = min(value for _, value in values)
        there = min(value for hz, value in values if hz == place)
        assert limit <= printed <= lowest, f"`{words} {printed}` isn't from {limit} to {lowest}"
        assert there < printed + 0.011, f"`{words} {printed}` is {there} at {place} Hz"


def check_worst_sound(run):
    section, (low, high) = run.section("Worst builds"), run.flattened
    steps = math.ceil(24 * math.log2(high / low))
    judged = [low * (high / low) ** (i / steps) for i in range(steps + 1)]
    curves = [[run.speaker.level(hz, build) for hz in judged] for build in run.speaker.builds()]
    ripple = max(map(statistics.pstdev, curves))
    assert f"ripple reaches {ripple:.2f} dB" in section, f"the worst ripple is {ripple}"

    gaps = [max(levels) - min(levels) for levels in zip(*curves)]
    widest = max(gaps)
    hz = judged[gaps.index(widest)]
    printed, place = figures(r"differ by (\S+) dB at (\S+) Hz", section)
    assert printed - 0.01 < widest <= printed, f"the speakers differ by {widest}, not {printed}"
    assert abs(place - hz) <= 0.05, f"the speakers differ most at {hz} Hz, not {place}"
    for most in re.findall(r"match (\S+) dB", run.job):
        assert widest <= float(most), f"the speakers differ by {widest}, which breaks `match`"


if __name__ == "__main__":
    check(EXAMPLE)
    check(with_tolerances(EXAMPLE, Path("matched"), "match 1.5 dB"), most_ripple=0.6)
    write_distant_job(Path("distant"))
    check(Path("distant"))
    write_large_job(Path("large"))
    check(Path("large"), reverses_a_driver=True)

    # There's just one pair of C180, and C1 is given it when nothing is pinned.
    kept = with_pins(EXAMPLE, Path("kept"), L1="L220", C3="C180")
    check(kept, most_ripple=0.6, pins=2)
    check(with_tolerances(kept, Path("kept-matched"), "match 2 dB"), most_ripple=0.75)
    check(with_pins(Path("large"), Path("large-kept"), L1="L220", C5="C056", R4="R100"))

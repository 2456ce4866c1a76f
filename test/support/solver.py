"""A second solver, to check the program's figures.

It shares no code or method with the program: the circuit is solved with a nodal matrix.
"""
import bisect
import cmath
import itertools
import math


class Curve:
    def __init__(self, path, magnitude):
        rows = [line.split() for line in path.read_text().splitlines() if line[0] != "*"]
        self.hz = [float(row[0]) for row in rows]
        self.values = [cmath.rect(magnitude(float(v)), math.radians(float(p))) for _, v, p in rows]
        self.degrees = [float(row[2]) for row in rows]
        self.is_unwrapped = path.suffix == ".frd" and any(abs(p) > 360 for p in self.degrees)

    def at(self, hz):
        assert self.hz[0] <= hz <= self.hz[-1], f"{hz} Hz wasn't measured"
        i = max(bisect.bisect_left(self.hz, hz), 1)
        share = math.log(hz / self.hz[i - 1]) / math.log(self.hz[i] / self.hz[i - 1])
        value = self.values[i - 1] * (self.values[i] / self.values[i - 1]) ** share
        if not self.is_unwrapped:
            return value
        degrees = (1 - share) * self.degrees[i - 1] + share * self.degrees[i]
        return cmath.rect(abs(value), math.radians(degrees))


def part_impedance(item, hz, scale):
    number, unit = item["value"].split()
    value, s = float(number) * scale, 2j * math.pi * hz
    ideal = {"ohm": value, "mH": s * value / 1e3, "uF": 1e6 / (s * value)}[unit]
    return ideal + float(item["resistance"] or 0)


def solve(branches):
    """Feeds one amp into the input. Returns each node's volts, so amp's is the impedance."""
    nodes = sorted({node for a, b, _ in branches for node in (a, b)} - {"ground"})
    rows = [[0j] * len(nodes) + [node == "amp"] for node in nodes]
    for a, b, impedance in branches:
        for here, there in ((a, b), (b, a)):
            if here != "ground":
                rows[nodes.index(here)][nodes.index(here)] += 1 / impedance
                if there != "ground":
                    rows[nodes.index(here)][nodes.index(there)] -= 1 / impedance
    for i in range(len(nodes)):
        rows[i:] = sorted(rows[i:], key=lambda row: -abs(row[i]))
        rows[i] = [x / rows[i][i] for x in rows[i]]
        for j, row in enumerate(rows):
            if j != i and row[i]:
                rows[j] = [x - row[i] * y for x, y in zip(row, rows[i])]
    return {"ground": 0, **{node: row[-1] for node, row in zip(nodes, rows)}}


def decibels(value):
    return 20 * math.log10(abs(value))


class Speaker:
    """A crossover and its drivers. A build has a factor for each part's value.

    Each part is a row of stock.csv and two nodes. Each driver is a name, whose files are in the
    folder, and the nodes of its + and - terminals.
    """

    def __init__(self, folder, parts, drivers):
        self.parts, self.drivers = parts, drivers
        self.loudness = {n: Curve(folder / f"{n}.frd", lambda db: 10 ** (db / 20)) for n, _, _ in drivers}
        self.impedance = {n: Curve(folder / f"{n}.zma", float) for n, _, _ in drivers}
        self.stated = (1,) * len(parts)

    def builds(self):
        shares = [float(item["tolerance"][:-1]) / 100 for item, _, _ in self.parts]
        return [self.stated, *itertools.product(*((1 - share, 1 + share) for share in shares))]

    def measure(self, hz, build=None):
        """Returns the amplifier's load in ohms, and each driver's share of its voltage."""
        parts = zip(self.parts, build or self.stated)
        volts = solve([(a, b, part_impedance(item, hz, factor)) for (item, a, b), factor in parts]
                      + [(a, b, self.impedance[name].at(hz)) for name, a, b in self.drivers])
        return abs(volts["amp"]), {n: (volts[a] - volts[b]) / volts["amp"] for n, a, b in self.drivers}

    def sounds(self, hz, build=None):
        """Each driver's sound pressure."""
        return [self.loudness[name].at(hz) * drive for name, drive in self.measure(hz, build)[1].items()]

    def level(self, hz, build=None):
        return decibels(sum(self.sounds(hz, build)))

import ./fault { Fault }
import ./safety { Finding, Reading }
import ./samples { bench_of }

const settings = "amplifier 4 ohm; flatten 200 to 10000 Hz; protect tweeter by 12 dB up to 400 Hz"

expect Standing.approved(99.0) < Standing.unsafe(0.1)

test "of two rejected runs, the one whose largest miss is smaller stands better" {
  bench = bench_of(settings)
  faults = [(2.0, 11.0), (3.9, 5.0)].map(
    ((ohms, cut)) => [
      Finding { limit: bench.limits[0], lowest: Reading { hz: 100.0, value: ohms } },
      Finding { limit: bench.limits[1], lowest: Reading { hz: 100.0, value: cut } },
    ].map(finding => Fault.breach(finding, []))
  )

  // The first misses by 6 dB and 1 dB, and the second by 0.2 dB and 7 dB.
  expect Standing(:unsafe(faults[0])) < Standing(:unsafe(faults[1]))
  expect Standing(:unsafe(faults[1])) < Standing(:incalculable)
}

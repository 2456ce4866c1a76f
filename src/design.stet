// The one gate between the search and the technician. Only `judge` can make a Design.
import ./bench { Bench }
import ./circuit { Circuit }
import ./fault { Fault }
import ./kit { Build, Kit }
import ./layout { Layout }
import ./response { Flatness }
import ./safety { Inspection }
import ./shopping { Purchase }
import ./spread { Difference }
import ./stock { Item }

// A position in the stock list for each of a layout's parts, and a polarity for each driver.
pub data Choice { picks: List<Size>, reversed: List<Bool> }

pub type Design {
  pub readonly layout: Layout,
  pub readonly choice: Choice,
  pub readonly purchases: List<Purchase>,
  pub readonly inspections: List<Inspection>,
  pub readonly flatness: Flatness,  // At the stated values.
  pub readonly worst_ripple: F64,
  pub readonly difference: Difference,
}
  claim every inspection in @inspections {
    inspection.stated.lowest.value >= inspection.stated.limit.least
      and inspection.worst.lowest.value >= inspection.worst.limit.least
  }
  claim @flatness.ripple.is_finite() and @flatness.worst.is_finite()

pub type Verdict =
  | approved(Design)
  | out_of_stock
  | unsafe(List<Fault>)  // These are the limits that it breaks.
  | incalculable         // Somewhere, its sound cancels exactly or is too extreme for a float.

pub fn judge(bench: Bench, stock: [Item], layout: Layout, choice: Choice) -> Verdict {
  require fits(stock, layout, choice)

  claim if result is :approved(design) {
    design.choice == choice and design.is_sound(bench, stock, layout)
  }

  claim if result is :approved(_) { is_faultless(bench, stock, layout, choice) }

  // The report has a line for each finding, so no limit goes unreported.
  claim if result is :approved(design) {
    design.inspections.size == bench.limits.size and every index, limit in bench.limits {
      identical(design.inspections[index].stated.limit, limit)
        and identical(design.inspections[index].worst.limit, limit)
    }
  }

  claim (result is :out_of_stock) == (shopping.purchases(stock, choice.picks) is none)

  // It's only called unsafe for breaking a limit at a frequency that was measured.
  claim if result is :unsafe(faults) {
    faults.size > 0
      and every fault in faults { fault.is_real() and bench.electrical.has(fault.hz()) }
  }

  purchases = shopping.purchases(stock, choice.picks) else return :out_of_stock
  kit = Kit(stock, layout, choice.picks)
  builds = kit.builds()
  inspections = bench.limits.map(limit => safety.inspect_builds(bench, kit, builds, limit))
  difference = spread.difference(bench, kit, builds, choice.reversed)
  prove spread.are_within(bench, kit, kit.builds(), choice.reversed, difference.widest.decibels)
  faults = fault.breaches(inspections) + fault.mismatches(difference, bench.max_gap)
  if not faults.is_empty() { return :unsafe(faults) }

  circuit = circuit_of(stock, layout, choice)
  prove if kit.circuit(builds[0]) returns stated { identical(stated, circuit) }
  flatness = response.flatness(bench, circuit, choice.reversed)
  if not (flatness.ripple.is_finite() and flatness.worst.is_finite()) { return :incalculable }

  worst_ripple = spread.worst_ripple(bench, kit, builds, choice.reversed)
  :approved(Design { layout, choice, purchases, inspections, flatness, worst_ripple, difference })
}

// A far quicker look than `judge`, which only holds the suspects to the limits, so it may overlook
// a breach.
pub fn spot_check(
  bench: Bench,
  stock: [Item],
  layout: Layout,
  choice: Choice,
  suspects: [Build],
) -> List<Fault> {
  require fits(stock, layout, choice)

  claim every found in result { bench.electrical.has(found.hz()) }
  claim if is_faultless(bench, stock, layout, choice) { result.is_empty() }

  kit = Kit(stock, layout, choice.picks)
  builds = kit.builds()
  sample = builds.filter(build => suspects.has(build))
  breaches =
    fault.breaches(bench.limits.map(limit => safety.inspect_builds(bench, kit, sample, limit)))
  if bench.max_gap is none { return breaches }

  difference = spread.difference(bench, kit, builds, choice.reversed)
  breaches + fault.mismatches(difference, bench.max_gap)
}

// Whether every build passes every limit's inspection, and the builds match as closely as is asked.
pub spec fn is_faultless(bench: Bench, stock: [Item], layout: Layout, choice: Choice) -> Bool {
  opaque
  if not (Kit(stock, layout, choice.picks) returns _) { return false }
  kit = Kit(stock, layout, choice.picks)
  kit.builds() returns _
    and (every limit in bench.limits {
      every build in kit.builds() { safety.passes(bench, kit, build, limit) }
    })
    and if bench.max_gap is some(most) {
      spread.difference(bench, kit, kit.builds(), choice.reversed) returns _
        and spread.difference(bench, kit, kit.builds(), choice.reversed).widest.decibels <= most
    }
}

// Whether this is a design for this layout that the stock can supply twice, that meets every one of
// the bench's limits, and whose flatness is its own.
pub spec fn Design.is_sound(self, bench: Bench, stock: [Item], layout: Layout) -> Bool {
  opaque
  identical(@layout, layout)
    and fits(stock, layout, @choice)
    and shopping.is_list_for(@purchases, stock, @choice.picks)
    and circuit_of(stock, layout, @choice) returns _
    and (every limit in bench.limits {
      safety.meets(bench, circuit_of(stock, layout, @choice), limit)
    })
    and Kit(stock, layout, @choice.picks) returns _
    and @has_sound_builds(bench, Kit(stock, layout, @choice.picks))
    and response.flatness(bench, circuit_of(stock, layout, @choice), @choice.reversed) returns _
    and identical(
      @flatness,
      response.flatness(bench, circuit_of(stock, layout, @choice), @choice.reversed),
    )
}

// Every build meets every limit, and no two differ by more than the design says, or the bench
// allows.
pub spec fn Design.has_sound_builds(self, bench: Bench, kit: Kit) -> Bool {
  kit.builds() returns _
    and (every limit in bench.limits {
      every build in kit.builds() {
        kit.circuit(build) returns _ and safety.meets(bench, kit.circuit(build), limit)
      }
    })
    and spread.are_within(bench, kit, kit.builds(), @choice.reversed, @difference.widest.decibels)
    and if bench.max_gap is some(most) { @difference.widest.decibels <= most }
}

// Whether each part is given a stock item of its own kind, which is the one that any pin names, and
// each driver a polarity.
pub fn fits(stock: [Item], layout: Layout, choice: Choice) -> Bool {
  choice.reversed.size == layout.drivers.size
    and choice.picks.size == layout.parts.size
    and every index, pick in choice.picks {
      pick < stock.size
        and stock[pick].component.kind == layout.parts[index].kind
        and layout.parts[index].allows(stock[pick].id)
    }
}

pub fn circuit_of(stock: [Item], layout: Layout, choice: Choice) -> Circuit {
  Circuit(layout, choice.picks.map(pick => stock[pick].component))
}

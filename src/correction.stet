// Corrects a scout by what the judge finds, until the two agree about its best choice.
import ./design { Choice, Verdict }
import ./fault { Fault, largest_miss }
import ./scout { Scout }

// Has a proposal judged, and then another each time that the scout is corrected. This ends, since
// there are only so many choices, and the same choice always has the same faults.
pub fn settle(take scout: Scout, take first: Choice?, propose: fn(Scout) -> Choice?) -> Verdict {
  claim if result is :approved(found) {
    found.is_sound((old scout).bench, (old scout).stock, (old scout).layout)
  }

  claim if old first is some(choice) { is_as_flat_as_choice(result, old scout, choice) }

  var proposal = first
  loop {
    invariant if old first is some(start) {
      identical(proposal, old first) or approved_ripple(old scout, start) is none
    }

    choice = proposal else return :incalculable
    verdict = design.judge(scout.bench, scout.stock, scout.layout, choice)
    has_learned = match verdict {
      :unsafe(faults) => correct(edit scout, choice, faults)
      :incalculable => scout.learn_incalculable(choice)
      :approved(_) | :out_of_stock => false
    }

    if not has_learned { return verdict }
    proposal = propose(scout)

    // Pins may leave nothing better to propose, and judging it again would find the same faults.
    if proposal == some(choice) { return verdict }
  }
}

// If the scout took the choice for safer than it is, it learns the frequencies and builds that it
// missed. Returns whether it learned anything.
pub fn correct(edit scout: Scout, choice: Choice, faults: [Fault]) -> Bool {
  proved require every fault in faults { scout.bench.electrical.has(fault.hz()) }

  if not scout.is_misled(choice, largest_miss(faults)) { return false }

  var has_learned = false
  for fault in faults {
    if scout.learn(fault) { has_learned = true }
  }

  has_learned
}

// If the judge approves the choice, the verdict has a design too, with no more ripple.
pub spec fn is_as_flat_as_choice(verdict: Verdict, scout: Scout, choice: Choice) -> Bool {
  if approved_ripple(scout, choice) is some(ripple) {
    verdict is :approved(found) and found.flatness.ripple <= ripple
  }
}

pub spec fn approved_ripple(scout: Scout, choice: Choice) -> F64? {
  if design.fits(scout.stock, scout.layout, choice)
      and design.judge(scout.bench, scout.stock, scout.layout, choice) returns _
      and design.judge(scout.bench, scout.stock, scout.layout, choice) is :approved(found) {
    return found.flatness.ripple
  }

  none
}

// Finds the flattest safe design for one layout. The search only proposes, and `design.judge`
// decides.
import parallel
import ./bench { Bench }
import ./design { Choice, Design, Verdict }
import ./evolve
import ./fault { Fault, largest_miss }
import ./layout { Layout }
import ./response
import ./scout { Scout }
import ./shelf { Shelf, Shortage }
import ./standing { Standing }
import ./stock { Item }
import ./survey { Survey }

// A layout is tried in full if it has no more than `choices`. Otherwise it gets `runs` searches.
pub data Budget { choices: Int, runs: Int } where runs >= 1

// This limits the choices and runs, and not the time, which also grows with the builds to judge.
pub fn Budget.for_effort(effort: Int) -> Budget {
  Budget { choices: 1_000_000 * effort, runs: 16 * effort }
}

fn Budget.covers(self, shelf: Shelf) -> Bool {
  shelf.choice_count() is some(count) and count <= @choices
}

pub type Method = exhaustive | heuristic

// If a verdict isn't an approval, it's about the choice that came closest.
pub type Outcome = short(Shortage) | judged(Verdict, Method)

pub fn Outcome.approved(self) -> Design? {
  if self is :judged(:approved(found), _) { found } else { none }
}

pub spec fn is_sound(outcome: Outcome, bench: Bench, stock: [Item], layout: Layout) -> Bool {
  if outcome is :judged(:approved(found), _) { found.is_sound(bench, stock, layout) } else { true }
}

pub fn best_design(
  bench: Bench,
  stock: [Item],
  layout: Layout,
  budget: Budget = Budget.for_effort(1),
) -> Outcome {
  claim is_sound(result, bench, stock, layout)

  // Every run that the budget allows is made, and none ends with a flatter choice that the judge
  // would approve.
  claim if result is :judged(best, :heuristic) {
    every seed in 0..budget.runs {
      if search_once(Scout(bench, stock, layout), Shelf(stock, layout), seed) is some(lead) {
        is_as_flat_as_choice(best, Scout(bench, stock, layout), lead.choice)
      }
    }
  }

  shelf = Shelf(stock, layout) catch shortage { return :short(shortage) }
  fresh = Scout(bench, stock, layout)
  if budget.covers(shelf) {
    var all = Survey(shelf)
    verdict = settle(fresh, all.best(fresh), watcher => all.best(watcher))
    return :judged(verdict, :exhaustive)
  }

  leads = parallel.filled_by(budget.runs, seed => search_once(fresh, shelf, seed))
  ended = leads.filter_map(lead => lead)

  :judged(follow_leads(fresh, shelf, ended), :heuristic)
}

// Where a run of the search ended. `hope` is its standing if the spot check overlooked nothing.
data Lead { watcher: Scout, seed: Int, choice: Choice, hope: Standing }

// Whether the lead is for this scout's inputs, and hopes for as much as an approval would give it.
spec fn Lead.is_for(self, fresh: Scout) -> Bool {
  identical(@watcher.bench, fresh.bench)
    and identical(@watcher.stock, fresh.stock)
    and identical(@watcher.layout, fresh.layout)
    and design.fits(fresh.stock, fresh.layout, @choice)
    and if approved_ripple(fresh, @choice) is some(ripple) { @hope <= Standing.approved(ripple) }
}

// With tolerances, a scout may need a dozen corrections, and starting again after each takes
// minutes.
const max_restarts = 2

fn search_once(take watcher: Scout, shelf: Shelf, seed: Int) -> Lead? {
  claim if result is some(lead) { lead.is_for(old watcher) }

  (bench, stock, layout) = (watcher.bench, watcher.stock, watcher.layout)
  var choice = try evolve.propose(watcher, shelf, seed), corrections = 0
  loop {
    faults = design.spot_check(bench, stock, layout, choice, watcher.suspects(choice))
    if faults.is_empty() {
      flatness = response.flatness(bench, design.circuit_of(stock, layout, choice), choice.reversed)
      return Lead { watcher, seed, choice, hope: Standing.approved(flatness.ripple) }
    }

    if not correct(edit watcher, choice, faults) {
      return Lead { watcher, seed, choice, hope: Standing.unsafe(largest_miss(faults)) }
    }

    corrections += 1
    choice = if watcher.has_tolerances and corrections > max_restarts {
      try evolve.touch_up(watcher, shelf, choice)
    } else {
      try evolve.propose(watcher, shelf, seed)
    }
  }
}

// Judging thousands of builds can take longer than all the runs did, so a lead is only judged if it
// could be the best.
fn follow_leads(fresh: Scout, shelf: Shelf, leads: [Lead]) -> Verdict {
  proved require every lead in leads { lead.is_for(fresh) }

  claim if result is :approved(found) { found.is_sound(fresh.bench, fresh.stock, fresh.layout) }
  claim every lead in leads { is_as_flat_as_choice(result, fresh, lead.choice) }

  var verdicts = List<Verdict>(), followed = List<Choice>()
  in_order = leads.sorted_by(lead => lead.hope)
  for done, lead in in_order {
    invariant every verdict in verdicts {
      if verdict is :approved(found) { found.is_sound(fresh.bench, fresh.stock, fresh.layout) }
    }

    invariant every choice in followed {
      any verdict in verdicts { is_as_flat_as_choice(verdict, fresh, choice) }
    }

    invariant every earlier in in_order[..done] {
      any verdict in verdicts { is_as_flat_as_choice(verdict, fresh, earlier.choice) }
    }

    if followed.has(lead.choice) or verdicts.any(verdict => outdoes(verdict, lead.hope)) {
      continue
    }

    followed.push(lead.choice)
    verdicts.push(
      settle(lead.watcher, lead.choice, watcher => search_once(watcher, shelf, lead.seed)?.choice)
    )
  }

  verdicts.min_by(verdict => Standing(verdict)) else :incalculable
}

// If the judge approves the choice, the verdict has a design too, with no more ripple.
spec fn is_as_flat_as_choice(verdict: Verdict, fresh: Scout, choice: Choice) -> Bool {
  if approved_ripple(fresh, choice) is some(ripple) {
    verdict is :approved(found) and found.flatness.ripple <= ripple
  }
}

spec fn approved_ripple(fresh: Scout, choice: Choice) -> F64? {
  if design.fits(fresh.stock, fresh.layout, choice)
      and design.judge(fresh.bench, fresh.stock, fresh.layout, choice) returns _
      and design.judge(fresh.bench, fresh.stock, fresh.layout, choice) is :approved(found) {
    return found.flatness.ripple
  }

  none
}

fn outdoes(verdict: Verdict, hope: Standing) -> Bool {
  if verdict is :unsafe(faults) {
    return Standing.unsafe(largest_miss(faults) - scout.negligible_decibels) <= hope
  }

  Standing(verdict) <= hope
}

// Has a proposal judged, and then another each time that the scout is corrected. This ends, since
// there are only so many choices, and the same choice always has the same faults.
fn settle(take watcher: Scout, take first: Choice?, propose: fn(Scout) -> Choice?) -> Verdict {
  claim if result is :approved(found) {
    found.is_sound((old watcher).bench, (old watcher).stock, (old watcher).layout)
  }

  claim if old first is some(choice) { is_as_flat_as_choice(result, old watcher, choice) }

  var proposal = first
  loop {
    invariant if old first is some(start) {
      identical(proposal, old first) or approved_ripple(old watcher, start) is none
    }

    choice = proposal else return :incalculable
    verdict = design.judge(watcher.bench, watcher.stock, watcher.layout, choice)
    has_learned = match verdict {
      :unsafe(faults) => correct(edit watcher, choice, faults)
      :incalculable => watcher.learn_incalculable(choice)
      :approved(_) | :out_of_stock => false
    }

    if not has_learned { return verdict }
    proposal = propose(watcher)

    // Pins may leave nothing better to propose, and judging it again would find the same faults.
    if proposal == some(choice) { return verdict }
  }
}

// If the scout took the choice for safer than it is, it learns the frequencies and builds that it
// missed. Returns whether it learned anything.
fn correct(edit watcher: Scout, choice: Choice, faults: [Fault]) -> Bool {
  proved require every fault in faults { watcher.bench.electrical.has(fault.hz()) }

  if not watcher.is_misled(choice, largest_miss(faults)) { return false }

  var has_learned = false
  for fault in faults {
    if watcher.learn(fault) { has_learned = true }
  }

  has_learned
}

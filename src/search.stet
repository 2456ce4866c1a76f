// Finds the flattest safe design for one layout. The search only proposes, and `design.judge`
// decides.
import parallel
import ./bench { Bench }
import ./design { Choice, Design, Verdict }
import ./evolve
import ./fault { Fault }
import ./layout { Layout }
import ./scout { Scout }
import ./shelf { Shelf, Shortage }
import ./stock { Item }

// A layout is tried in full if it has no more than `choices`. Otherwise it gets `runs` searches.
pub data Budget { choices: Int, runs: Int } where runs >= 1

// At an effort of 1, either way takes a second or two for a two-way layout.
pub fn Budget.for_effort(effort: Int) -> Budget {
  Budget { choices: 1_000_000 * effort, runs: 16 * effort }
}

pub type Method = exhaustive | heuristic

// If a verdict isn't an approval, it's about the choice that came closest.
pub type Outcome = short(Shortage) | judged(Verdict, Method)

pub fn Outcome.approved(self) -> Design? {
  if self is :judged(:approved(found), _) { found } else { none }
}

pub data Entry { name: Text, outcome: Outcome }

// Returns each layout's outcome, flattest first. Those with no design come last, and ties stay in
// the job's order.
pub fn rank_layouts(bench: Bench, stock: [Item], layouts: [Layout], budget: Budget) -> List<Entry> {
  claim result.size == layouts.size
  claim every entry in result {
    any layout in layouts {
      entry.name == layout.name and is_sound(entry.outcome, bench, stock, layout)
    }
  }

  // Each layout is listed with its own outcome, and none is above a flatter one.
  claim every layout in layouts {
    any entry in result {
      entry.name == layout.name
        and identical(entry.outcome, best_design(bench, stock, layout, budget))
    }
  }

  claim is_flattest_first(result)

  entries = parallel.map(layouts, layout => Entry {
    name: layout.name,
    outcome: best_design(bench, stock, layout, budget),
  })

  entries.sorted_by(entry => entry.outcome.approved()?.flatness.ripple else F64.infinity())
}

pub spec fn is_sound(outcome: Outcome, bench: Bench, stock: [Item], layout: Layout) -> Bool {
  if outcome is :judged(:approved(found), _) { found.is_sound(bench, stock, layout) } else { true }
}

pub spec fn is_flattest_first(ranking: [Entry]) -> Bool {
  every later in 0..ranking.size {
    every earlier in 0..later {
      if ranking[later].outcome is :judged(verdict, _) {
        is_as_flat(ranking[earlier].outcome, verdict)
      }
    }
  }
}

// If `other` approves a design, the outcome has one too, with no more ripple.
spec fn is_as_flat(outcome: Outcome, other: Verdict) -> Bool {
  if other is :approved(rival) {
    outcome is :judged(:approved(found), _) and found.flatness.ripple <= rival.flatness.ripple
  }
}

fn best_design(
  bench: Bench,
  stock: [Item],
  layout: Layout,
  budget: Budget = Budget.for_effort(1),
) -> Outcome {
  claim is_sound(result, bench, stock, layout)

  // Every run that the budget allows is made, and none of them approves a flatter design.
  claim if result is :judged(_, :heuristic) {
    every seed in 0..budget.runs {
      is_as_flat(result, search_once(Scout(bench, stock, layout), Shelf(stock, layout), seed))
    }
  }

  shelf = Shelf(stock, layout) catch shortage { return :short(shortage) }
  fresh = Scout(bench, stock, layout)
  if has_at_most(shelf, budget.choices) {
    return :judged(settle(fresh, watcher => try_all(watcher, shelf)), :exhaustive)
  }

  verdicts = parallel.filled_by(budget.runs, seed => search_once(fresh, shelf, seed))
  best = verdicts.min_by(standing) else panic("there's at least one run")
  :judged(best, :heuristic)
}

fn search_once(fresh: Scout, shelf: Shelf, seed: Int) -> Verdict {
  settle(fresh, watcher => evolve.propose(watcher, shelf, seed))
}

fn has_at_most(shelf: Shelf, choices: Int) -> Bool {
  var count = 1
  for size in shelf.dial_sizes() { count = count.checked_mul(size) else return false }
  count <= choices
}

// Lower is better.
fn standing(verdict: Verdict) -> (Int, F64) {
  match verdict {
    :approved(found) => (0, found.flatness.ripple)
    :unsafe(faults) => (1, largest_miss(faults))
    :incalculable | :out_of_stock => (2, 0.0)
  }
}

// In dB.
fn largest_miss(faults: [Fault]) -> F64 {
  faults.map(fault => scout.miss_of(fault)).max() else panic("an unsafe verdict has a fault")
}

// Has a proposal judged. If the scout took it for safer than it is, the scout learns the frequency
// and the build that it missed, and there's another proposal. This ends, since there are only so
// many choices, and the same choice always has the same faults.
fn settle(take watcher: Scout, propose: fn(Scout) -> Choice?) -> Verdict {
  claim if result is :approved(found) {
    found.is_sound((old watcher).bench, (old watcher).stock, (old watcher).layout)
  }

  loop {
    choice = propose(watcher) else return :incalculable
    verdict = design.judge(watcher.bench, watcher.stock, watcher.layout, choice)
    :unsafe(faults) = verdict else return verdict
    if not watcher.is_misled(choice, largest_miss(faults)) { return verdict }

    var has_learned = false
    for fault in faults {
      if watcher.learn(fault) { has_learned = true }
    }

    if not has_learned { return verdict }
  }
}

// Returns the choice with the best score, or none if no choice has one.
fn try_all(watcher: Scout, shelf: Shelf) -> Choice? {
  sizes = shelf.dial_sizes()
  var dials = List.filled(sizes.size, Size(0)), best: Choice? = none, bar = scout.worst
  loop {
    if shelf.choice_at(dials) is some(choice) and watcher.score_below(choice, bar) is some(score) {
      (best, bar) = (choice, score)
    }

    if not advance(edit dials, sizes) { return best }
  }
}

// Turns the dials like an odometer. Returns false when they've come round to the start.
fn advance(edit dials: [Size], sizes: [Size]) -> Bool {
  for index, size in sizes {
    dials[index] = (dials[index] + 1) % size
    if dials[index] > 0 { return true }
  }

  false
}

// Finds the flattest safe design for one layout. The search only proposes, and `design.judge`
// decides.
import parallel
import ./bench { Bench }
import ./design { Choice, Design, Verdict }
import ./layout { Layout }
import ./scout { Scout }
import ./shelf { Shelf, Shortage }
import ./stock { Item }

// If a verdict isn't an approval, it's about the choice that came closest.
pub type Outcome = short(Shortage) | tried_all(Verdict)

pub fn Outcome.approved(self) -> Design? {
  if self is :tried_all(:approved(found)) { found } else { none }
}

pub data Entry { name: Text, outcome: Outcome }

// Returns each layout's outcome, flattest first. Those with no design come last, and ties stay in
// the job's order.
pub fn rank_layouts(bench: Bench, stock: [Item], layouts: [Layout]) -> List<Entry> {
  entries = parallel.map(layouts, layout => Entry {
    name: layout.name,
    outcome: best_design(bench, stock, layout),
  })

  entries.sorted_by(entry => entry.outcome.approved()?.flatness.ripple else F64.infinity())
}

fn best_design(bench: Bench, stock: [Item], layout: Layout) -> Outcome {
  shelf = Shelf(stock, layout) catch shortage { return :short(shortage) }
  :tried_all(settle(Scout(bench, stock, layout), watcher => try_all(watcher, shelf)))
}

// Has a proposal judged. If the scout was wrong to think it safe, the scout learns the frequency
// that it missed, and there's another proposal. This ends, since there are only so many choices,
// and the same choice always breaks a limit at the same frequency.
fn settle(take watcher: Scout, propose: fn(Scout) -> Choice?) -> Verdict {
  loop {
    choice = propose(watcher) else return :incalculable
    verdict = design.judge(watcher.bench, watcher.stock, watcher.layout, choice)
    :unsafe(faults) = verdict else return verdict
    if not watcher.thinks_safe(choice) { return verdict }

    var has_learned = false
    for fault in faults {
      if watcher.watch(fault.lowest.hz) { has_learned = true }
    }

    if not has_learned { return verdict }
  }
}

// Returns the choice with the best score, or none if no choice has one.
fn try_all(watcher: Scout, shelf: Shelf) -> Choice? {
  sizes = shelf.dial_sizes()
  var dials = List.filled(sizes.size, Size(0)), best: Choice? = none, bar = scout.worst
  loop {
    if shelf.choice_at(dials) is some(choice) and watcher.score_below(choice, bar) is some(score) {
      (best, bar) = (choice, score)
    }

    if not advance(edit dials, sizes) { return best }
  }
}

// Turns the dials like an odometer. Returns false when they've come round to the start.
fn advance(edit dials: [Size], sizes: [Size]) -> Bool {
  for index, size in sizes {
    dials[index] = (dials[index] + 1) % size
    if dials[index] > 0 { return true }
  }

  false
}

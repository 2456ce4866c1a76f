// Finds the flattest safe design for one layout, by one of two methods. A Survey tries every
// choice, or else several runs each end at a Lead. Either way the search only proposes what a Scout
// scores best, and `design.judge` decides.
import parallel
import ./bench { Bench }
import ./correction { is_as_flat_as_choice, settle }
import ./design { Design, Verdict }
import ./layout { Layout }
import ./lead { follow_leads, search_once }
import ./scout { Scout }
import ./shelf { Shelf, Shortage }
import ./stock { Item }
import ./survey { Survey }

// A layout is tried in full if it has no more than `choices`. Otherwise it gets `runs` searches.
pub data Budget { choices: Int, runs: Int } where runs >= 1

// This limits the choices and runs, and not the time, which also grows with the builds to judge.
pub fn Budget.for_effort(effort: Int) -> Budget {
  Budget { choices: 1_000_000 * effort, runs: 16 * effort }
}

fn Budget.covers(self, shelf: Shelf) -> Bool {
  shelf.choice_count() is some(count) and count <= @choices
}

pub type Method = exhaustive | heuristic

// If a verdict isn't an approval, it's about the choice that came closest.
pub type Outcome = short(Shortage) | judged(Verdict, Method)

pub fn Outcome.approved(self) -> Design? {
  if self is :judged(:approved(found), _) { found } else { none }
}

pub spec fn is_sound(outcome: Outcome, bench: Bench, stock: [Item], layout: Layout) -> Bool {
  if outcome is :judged(:approved(found), _) { found.is_sound(bench, stock, layout) } else { true }
}

pub fn best_design(
  bench: Bench,
  stock: [Item],
  layout: Layout,
  budget: Budget = Budget.for_effort(1),
) -> Outcome {
  claim is_sound(result, bench, stock, layout)

  // Every run that the budget allows is made, and none ends with a flatter choice that the judge
  // would approve.
  claim if result is :judged(best, :heuristic) {
    every seed in 0..budget.runs {
      if search_once(Scout(bench, stock, layout), Shelf(stock, layout), seed) is some(lead) {
        is_as_flat_as_choice(best, Scout(bench, stock, layout), lead.choice)
      }
    }
  }

  shelf = Shelf(stock, layout) catch shortage { return :short(shortage) }
  scout = Scout(bench, stock, layout)
  if budget.covers(shelf) {
    var survey = Survey(shelf)
    verdict = settle(scout, survey.best(scout), corrected => survey.best(corrected))
    return :judged(verdict, :exhaustive)
  }

  leads = parallel.filled_by(budget.runs, seed => search_once(scout, shelf, seed))
  ended = leads.filter_map(lead => lead)

  :judged(follow_leads(scout, shelf, ended), :heuristic)
}

// Puts a job's layouts in order of merit.
import parallel
import ./bench { Bench }
import ./design { Verdict }
import ./layout { Layout }
import ./search { Budget, Outcome, best_design, is_sound }
import ./stock { Item }

pub data Entry { name: Text, outcome: Outcome }

// Returns each layout's outcome, flattest first. Those with no design come last, and ties stay in
// the job's order.
pub fn rank_layouts(bench: Bench, stock: [Item], layouts: [Layout], budget: Budget) -> List<Entry> {
  claim result.size == layouts.size
  claim every entry in result {
    any layout in layouts {
      entry.name == layout.name and is_sound(entry.outcome, bench, stock, layout)
    }
  }

  // Each layout is listed with its own outcome, and none is above a flatter one.
  claim every layout in layouts {
    any entry in result {
      entry.name == layout.name
        and identical(entry.outcome, best_design(bench, stock, layout, budget))
    }
  }

  claim is_flattest_first(result)

  entries = parallel.map(layouts, layout => Entry {
    name: layout.name,
    outcome: best_design(bench, stock, layout, budget),
  })

  entries.sorted_by(entry => entry.outcome.approved()?.flatness.ripple else F64.infinity())
}

pub spec fn is_flattest_first(ranking: [Entry]) -> Bool {
  every later in 0..ranking.size {
    every earlier in 0..later {
      if ranking[later].outcome is :judged(verdict, _) {
        is_as_flat(ranking[earlier].outcome, verdict)
      }
    }
  }
}

// If `other` approves a design, the outcome has one too, with no more ripple.
spec fn is_as_flat(outcome: Outcome, other: Verdict) -> Bool {
  if other is :approved(rival) {
    outcome is :judged(:approved(found), _) and found.flatness.ripple <= rival.flatness.ripple
  }
}

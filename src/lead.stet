// The search of a layout that's too large to try in full: where each run ends, and which of those
// choices are put before the judge.
import ./correction { approved_ripple, correct, is_as_flat_as_choice, settle }
import ./design { Choice, Verdict }
import ./evolve
import ./fault { largest_miss }
import ./response
import ./scout { Scout, negligible_decibels }
import ./shelf { Shelf }
import ./standing { Standing }

// Where a run of the search ended. `hope` is its standing if the spot check overlooked nothing.
pub data Lead { scout: Scout, seed: Int, choice: Choice, hope: Standing }

// Whether the lead is for this scout's inputs, and hopes for as much as an approval would give it.
pub spec fn Lead.is_for(self, scout: Scout) -> Bool {
  identical(@scout.bench, scout.bench)
    and identical(@scout.stock, scout.stock)
    and identical(@scout.layout, scout.layout)
    and design.fits(scout.stock, scout.layout, @choice)
    and if approved_ripple(scout, @choice) is some(ripple) { @hope <= Standing.approved(ripple) }
}

// With tolerances, a scout may need a dozen corrections, and starting again after each takes
// minutes.
const max_restarts = 2

pub fn search_once(take scout: Scout, shelf: Shelf, seed: Int) -> Lead? {
  claim if result is some(lead) { lead.is_for(old scout) }

  (bench, stock, layout) = (scout.bench, scout.stock, scout.layout)
  var choice = try evolve.propose(scout, shelf, seed), corrections = 0
  loop {
    faults = design.spot_check(bench, stock, layout, choice, scout.suspects(choice))
    if faults.is_empty() {
      flatness = response.flatness(bench, design.circuit_of(stock, layout, choice), choice.reversed)
      return Lead { scout, seed, choice, hope: Standing.approved(flatness.ripple) }
    }

    if not correct(edit scout, choice, faults) {
      return Lead { scout, seed, choice, hope: Standing.unsafe(largest_miss(faults)) }
    }

    corrections += 1
    choice = if scout.has_tolerances and corrections > max_restarts {
      try evolve.touch_up(scout, shelf, choice)
    } else {
      try evolve.propose(scout, shelf, seed)
    }
  }
}

// Judging thousands of builds can take longer than all the runs did, so a lead is only judged if it
// could be the best.
pub fn follow_leads(scout: Scout, shelf: Shelf, leads: [Lead]) -> Verdict {
  proved require every lead in leads { lead.is_for(scout) }

  claim if result is :approved(found) { found.is_sound(scout.bench, scout.stock, scout.layout) }
  claim every lead in leads { is_as_flat_as_choice(result, scout, lead.choice) }

  var verdicts = List<Verdict>(), followed = List<Choice>()
  in_order = leads.sorted_by(lead => lead.hope)
  for done, lead in in_order {
    invariant every verdict in verdicts {
      if verdict is :approved(found) { found.is_sound(scout.bench, scout.stock, scout.layout) }
    }

    invariant every choice in followed {
      any verdict in verdicts { is_as_flat_as_choice(verdict, scout, choice) }
    }

    invariant every earlier in in_order[..done] {
      any verdict in verdicts { is_as_flat_as_choice(verdict, scout, earlier.choice) }
    }

    if followed.has(lead.choice) or verdicts.any(verdict => outdoes(verdict, lead.hope)) {
      continue
    }

    followed.push(lead.choice)
    verdicts.push(
      settle(lead.scout, lead.choice, corrected => search_once(corrected, shelf, lead.seed)?.choice)
    )
  }

  verdicts.min_by(verdict => Standing(verdict)) else :incalculable
}

// Whether a lead with this hope has too little to gain over the verdict to be worth judging.
fn outdoes(verdict: Verdict, hope: Standing) -> Bool {
  if verdict is :unsafe(faults) {
    return Standing.unsafe(largest_miss(faults) - negligible_decibels) <= hope
  }

  Standing(verdict) <= hope
}

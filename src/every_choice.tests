// The plain model of the search: put every choice before the judge, and keep the best. It lists and
// compares the choices by itself, so that it shares no mistake with the search. Don't have it use a
// Shelf, a Survey or a Standing.
import ./bench { Bench }
import ./design { Choice, Verdict }
import ./fault { Fault }
import ./layout { Layout }
import ./search { Outcome }
import ./stock { Item }

// Returns the verdict on each choice that's in stock. A choice gives each part any item of its kind
// that keeps its pin, and each driver either polarity, even the first.
pub fn judge_every_choice(bench: Bench, stock: [Item], layout: Layout) -> List<Verdict> {
  positions = List.filled_by(stock.size, position => Size(position))
  items = layout.parts.map(part => positions.filter(position => {
    item = stock[position]
    item.component.kind == part.kind and (part.pin?.id else item.id) == item.id
  }))

  polarities = layout.drivers.map(_ => [false, true].list())

  var verdicts = List<Verdict>()
  for picks in combinations(items) {
    for reversed in combinations(polarities) {
      verdict = design.judge(bench, stock, layout, Choice { picks, reversed })
      if verdict is not :out_of_stock { verdicts.push(verdict) }
    }
  }

  verdicts
}

// Every way to take one from each list.
fn combinations<T: Copy>(lists: [List<T>]) -> List<List<T>> {
  var all: List<List<T>> = [[]]
  for options in lists {
    all = all.flat_map(start => options.map(option => start + [option]))
  }

  all
}

expect combinations([[1, 2], [3], [4, 5]]) == [[1, 3, 4], [1, 3, 5], [2, 3, 4], [2, 3, 5]]

// `verdicts` are those on every choice, and the search's outcome has to be the best of them.
pub fn expect_best(outcome: Outcome, verdicts: [Verdict]) {
  expect_flattest(outcome, verdicts)
  expect_closest_to_safe(outcome, verdicts)
}

// The layout is only called short if no choice is in stock, and it has a design just if one passes.
// That's one of the choices, and no other is flatter by more than `rounding` dB.
pub fn expect_flattest(outcome: Outcome, verdicts: [Verdict], rounding: F64 = 1e-9) {
  passing = verdicts.filter_map(verdict => if verdict is :approved(one) { one } else { none })
  expect (outcome is :short(_)) == verdicts.is_empty()
  expect (outcome is :judged(:approved(_), _)) == not passing.is_empty()

  :judged(:approved(best), _) = outcome else return
  expect passing.any(one => one.choice == best.choice and one.flatness == best.flatness)
  expect passing.all(one => best.flatness.ripple <= one.flatness.ripple + rounding)
  expect not best.choice.reversed[0]
}

// A rejection shows a choice whose largest miss is within 0.01 dB of the smallest.
fn expect_closest_to_safe(outcome: Outcome, verdicts: [Verdict]) {
  :judged(shown, _) = outcome else return
  if shown is :approved(_) { return }
  for verdict in verdicts {
    :unsafe(others) = verdict else continue
    expect shown is :unsafe(faults) and largest_miss(faults) <= largest_miss(others) + 0.01
  }
}

fn largest_miss(faults: [Fault]) -> F64 {
  faults.map(fault => fault.miss()).max() else panic("an unsafe verdict has a fault")
}

// Tries every one of a layout's choices, to find the one with the best score.
//
// That's asked again each time that the scout learns something, which may be dozens of times. But
// learning never lowers a score, so a choice that lost isn't tried again until the best score has
// risen above what it's known to reach.
import parallel
import ./design { Choice }
import ./scout { Score, Scout, perfect_score, worst_score }
import ./shelf { Shelf }

// The choices are numbered, and taken in batches. No choice scores below its batch's floor.
pub type Survey { shelf: read Shelf, choices: Int, batch_size: Int, floors: List<Score> }

// A batch is one choice, unless that would take more than `max_floors`, which limits the memory.
pub fn Survey.new(shelf: Shelf, max_floors: Int = 1_000_000) -> Survey {
  choices = shelf.choice_count() else panic("only a layout within the budget is surveyed")
  batch_size = choices.ceil_div(max_floors)
  floors = List.filled(choices.ceil_div(batch_size), perfect_score)
  Survey { shelf, choices, batch_size, floors }
}

// Returns the first choice with the best score, or none if no choice has one. The scout has to know
// all that it did in any earlier call. The cores share `batches_at_once`, with the same bar.
pub fn Survey.best(edit self, scout: Scout, batches_at_once: Int = 256) -> Choice? {
  require batches_at_once >= 1

  sizes = @shelf.dial_sizes()
  var best: Choice? = none, bar = worst_score, next = 0
  while next < @floors.size {
    var batches = List<Size>()
    while next < @floors.size and batches.size < batches_at_once {
      if @floors[next] < bar { batches.push(next) }
      next += 1
    }

    results = parallel.map(batches, batch => @try_batch(scout, sizes, batch, bar))
    for index, (floor, winner) in results {
      @floors[batches[index]] = floor
      if floor < bar { (best, bar) = (winner, floor) }
    }
  }

  best
}

// Returns the batch's new floor. If that's below the bar, it's the score of the choice beside it.
fn Survey.try_batch(
  self,
  scout: Scout,
  sizes: [Size],
  batch: Size,
  bar: Score,
) -> (Score, Choice?) {
  var floor = worst_score, winner: Choice? = none
  first = batch * @batch_size
  for number in first..min(first + @batch_size, @choices) {
    choice = @shelf.choice_at(dials_at(number, sizes)) else continue
    score = scout.score_up_to(choice, min(floor, bar))
    if score < floor { (floor, winner) = (score, choice) }
  }

  (floor, winner)
}

// Reads a choice's number like an odometer, whose first dial turns fastest.
fn dials_at(number: Int, sizes: [Size]) -> List<Size> {
  var rest = number, dials = List<Size>()
  for size in sizes {
    dials.push(rest % size)
    rest /= size
  }

  dials
}

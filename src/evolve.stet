// Searches a layout that has too many choices to try them all.
//
// Part values pull against each other, so the good designs lie along narrow valleys. Differential
// evolution suits those, since it steps by the differences between designs that are already good.
import random { Rng }
import ./design { Choice }
import ./scout { Score, Scout, worst_score }
import ./shelf { Shelf }

// Each gene is between 0 and 1, and says how far round its dial is.
data Member { genes: List<F64>, score: Score }

const members_per_dial = 6
const generations_per_dial = 20
const share_of_genes_changed = 0.9
const prices: List<F64?> = [none, 0.5, 2.0, 8.0]

// Returns the best choice of one run. The same seed always gives the same answer.
pub fn propose(scout: Scout, shelf: Shelf, seed: Int) -> Choice? {
  shelf.choice_at(polish(scout, shelf, explore(scout, shelf, seed)))
}

// Far quicker than a run, for a choice that the scout has learned more about.
pub fn touch_up(scout: Scout, shelf: Shelf, choice: Choice) -> Choice? {
  shelf.choice_at(polish(scout, shelf, shelf.dials_for(choice)))
}

fn explore(scout: Scout, shelf: Shelf, seed: Int) -> List<Size> {
  var rng = random.new(seed)
  dial_count = shelf.dial_sizes().size
  var members = List.filled_by(members_per_dial * dial_count, _ => Member {
    genes: List.filled_by(dial_count, _ => rng.float()),
    score: worst_score,
  })

  scouts = stages(scout, seed)
  for stage in scouts {
    improve(edit members, stage, shelf, generations_per_dial * dial_count / scouts.size, edit rng)
  }

  best = members.min_by(member => member.score) else panic("there's at least one dial")
  dials_of(shelf, best.genes)
}

// Returns the scouts that guide a run, in turn. The easiest way to meet a tight `match` is to
// muffle a driver, and a run that puts the limits first seldom finds its way from there to a flat
// sound. So with tolerances, most runs begin leniently. No one price suits every job.
fn stages(scout: Scout, seed: Int) -> List<Scout> {
  if scout.has_tolerances and prices[seed % prices.size] is some(price) {
    [scout.lenient(price), scout]
  } else {
    [scout]
  }
}

fn improve(edit members: [Member], scout: Scout, shelf: Shelf, generations: Int, edit rng: Rng) {
  for edit member in members {
    member.score =
      score_dials(scout, shelf, dials_of(shelf, member.genes), worst_score) else worst_score
  }

  for _ in 0..generations {
    for index in 0..members.size {
      genes = breed(members, members[index].genes, edit rng)
      if score_dials(scout, shelf, dials_of(shelf, genes), members[index].score) is some(score) {
        members[index] = Member { genes, score }
      }
    }
  }
}

// Moves one random member by the difference between two more, and keeps a few of the parent's
// genes.
fn breed(members: [Member], parent: [F64], edit rng: Rng) -> List<F64> {
  (base, from, to) = (rng.below(members.size), rng.below(members.size), rng.below(members.size))
  stride = 0.3 + 0.6 * rng.float()
  List.filled_by(parent.size, dial => {
    if not rng.chance(share_of_genes_changed) { return parent[dial] }
    gene =
      members[base].genes[dial] + stride * (members[to].genes[dial] - members[from].genes[dial])
    if 0.0 <= gene < 1.0 { gene } else { rng.float() }
  })
}

fn dials_of(shelf: Shelf, genes: [F64]) -> List<Size> {
  sizes = shelf.dial_sizes()
  shelf.nearest_in_stock(
    List.filled_by(
      sizes.size,
      dial => (genes[dial] * F64(sizes[dial])).to_int_clamped(0, sizes[dial] - 1),
    )
  )
}

fn score_dials(scout: Scout, shelf: Shelf, dials: [Size], bar: Score) -> Score? {
  scout.score_below(try shelf.choice_at(dials), bar)
}

// Takes the best small change, again and again, until none helps.
fn polish(scout: Scout, shelf: Shelf, take dials: List<Size>) -> List<Size> {
  var best = dials
  var bar = score_dials(scout, shelf, best, worst_score) else worst_score
  loop {
    before = bar
    for neighbor in neighbors(best, shelf.dial_sizes()) {
      if score_dials(scout, shelf, neighbor, bar) is some(score) { (best, bar) = (neighbor, score) }
    }

    if bar == before { return best }
  }
}

// Turns one dial to any position, or two dials by up to two positions each.
fn neighbors(dials: [Size], sizes: [Size]) -> List<List<Size>> {
  var all = List<List<Size>>()
  for first, size in sizes {
    for position in 0..size {
      turned = with_dial(dials, first, position)
      all.push(turned)
      if (position - dials[first]).abs() > 2 { continue }
      for second in 0..first {
        for nearby in max(dials[second] - 2, 0)..min(dials[second] + 3, sizes[second]) {
          all.push(with_dial(turned, second, nearby))
        }
      }
    }
  }

  all
}

fn with_dial(dials: [Size], dial: Size, position: Size) -> List<Size> {
  var turned = copy dials
  turned[dial] = position
  turned
}

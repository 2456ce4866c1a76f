// Scores choices quickly, for the search. It looks at fewer frequencies and builds than
// `design.judge`, which has the last word on safety.
import random
import ./bench { Bench }
import ./circuit { Circuit }
import ./design { Choice }
import ./fault { Fault }
import ./kit { Build, Kit, is_corner }
import ./layout { Layout }
import ./probe { Probe, ripple_probes }
import ./response { Deviation }
import ./safety
import ./sensitivity { Sensitivity }
import ./stock { Item, have_tolerances }

// Lower is better, and any safe choice beats any unsafe one. `miss` is the most dB by which a
// limit is missed, and `squares` is the sum of the sound's squared deviations.
pub data Score { miss: F64, squares: F64 }

pub Score is Ordered

pub const perfect_score = Score { miss: 0.0, squares: 0.0 }
pub const worst_score = Score { miss: F64.infinity(), squares: F64.infinity() }

pub type Scout {
  pub readonly bench: read Bench,
  pub readonly stock: [Item],
  pub readonly layout: read Layout,
  pub readonly has_tolerances: Bool,  // `have_tolerances(stock)`, kept since every score asks.
  probes: List<Probe>,
  build_probes: List<Probe>,        // The probes at which builds besides the stated one are tried.
  culprits: List<Build> = [],       // Such builds that were at fault in an earlier choice.
  incalculable_at: List<F64> = [],  // Where an earlier choice's sound couldn't be calculated.
  price: F64? = none,               // See `lenient`.
}
  claim every hz in @incalculable_at { @bench.flatten.has(hz) }

// Trying the other builds costs about ten times as much, so it starts with one probe in this many.
const probes_per_build_probe = 6

pub fn Scout.new(bench: Bench, stock: [Item], layout: Layout) -> Scout {
  claim identical(result.bench, bench)
    and identical(result.stock, stock)
    and identical(result.layout, layout)

  var probes = ripple_probes(bench)
  for hz in bench.electrical.sweep(6.0) {
    if not bench.flatten.has(hz) { probes.push(Probe(bench, hz)) }
  }

  var build_probes = probes.chunks(probes_per_build_probe).map(chunk => chunk[0])

  // Spread across the band, the first few probes are enough to rule most choices out.
  var rng = random.new(0)
  rng.shuffle(edit probes)
  rng.shuffle(edit build_probes)

  has_tolerances = have_tolerances(stock)
  var scout = Scout { bench, stock, layout, has_tolerances, probes, build_probes }
  for limit in bench.limits { _ = scout.watch(limit.band.high) }
  _ = scout.watch(bench.flatten.high)
  scout
}

// Checks the limits at this frequency too, from now on, and not just for the stated build. Returns
// false if it already did.
fn Scout.watch(edit self, hz: F64) -> Bool {
  proved require @bench.electrical.has(hz)

  if @build_probes.any(probe => probe.hz == hz) { return false }
  if @probes.first_where(probe => probe.hz == hz) is some(known) {
    @build_probes.insert(0, known)
  } else {
    added = Probe(@bench, hz)
    @probes.insert(0, added)
    @build_probes.insert(0, added)
  }

  true
}

// Looks for this fault in every choice from now on. Returns false if it already did.
pub fn Scout.learn(edit self, fault: Fault) -> Bool {
  proved require @bench.electrical.has(fault.hz())

  known = @culprits.size
  for build in fault.builds() {
    if build.any(shift => shift is not :stated) { @culprits.push_unique(build) }
  }

  @watch(fault.hz()) or @culprits.size > known
}

// Finds where this choice's sound can't be calculated, and rules out any such choice from now on.
// Returns false if it already did.
pub fn Scout.learn_incalculable(edit self, choice: Choice) -> Bool {
  circuit = design.circuit_of(@stock, @layout, choice)
  hz = response.scanned_frequencies(@bench)
      .first_where(scanned => response.is_incalculable(@bench, circuit, choice.reversed, scanned))
    else return false
  if @incalculable_at.has(hz) { return false }
  @incalculable_at.push(hz)
  true
}

// A scout that lets a choice miss its limits, at a price: each dB that it misses by counts for
// about this much in the square of its ripple.
pub fn Scout.lenient(self, price: F64) -> Scout { Scout { ..self, price } }

fn Scout.priced(self, score: Score) -> Score {
  price = @price else return score
  Score { miss: 0.0, squares: score.squares + price * score.miss * F64(@probes.size) }
}

// Whether a score is below the bar once it's priced. One that can't be calculated is below nothing.
fn Scout.is_below(self, score: Score, bar: Score) -> Bool {
  priced = @priced(score)
  not priced.miss.is_nan() and priced.squares.is_finite() and priced < bar
}

// Returns the choice's score if it's below `bar`.
pub fn Scout.score_below(self, choice: Choice, bar: Score) -> Score? {
  score = @score_up_to(choice, bar)
  if score < bar { score } else { none }
}

// Both parts of a score only grow from probe to probe, so this stops as soon as it reaches the bar,
// and returns the score so far. One that can't be calculated is the worst.
pub fn Scout.score_up_to(self, choice: Choice, bar: Score) -> Score {
  var score = perfect_score

  // Most choices lose to a safe one by their ripple, and to an unsafe one by their worst builds.
  if bar.miss == 0.0 {
    @add_stated_build(edit score, choice, bar)
    if @is_below(score, bar) { @add_other_builds(edit score, choice, bar) }
  } else {
    @add_other_builds(edit score, choice, bar)
    if @is_below(score, bar) { @add_stated_build(edit score, choice, bar) }
  }

  if @is_below(score, worst_score) { @priced(score) } else { worst_score }
}

// This and the next raise the score, and stop once it reaches the bar.
fn Scout.add_stated_build(self, edit score: Score, choice: Choice, bar: Score) {
  var circuit = design.circuit_of(@stock, @layout, choice)
  if @incalculable_at.any(hz => response.is_incalculable(@bench, circuit, choice.reversed, hz)) {
    score = worst_score
    return
  }

  var deviation = Deviation(@bench.level)
  for probe in @probes {
    circuit.solve(probe.hz, probe.loads)
    score.miss = max(score.miss, @miss_at(circuit, probe.hz))
    if probe.has_sounds() {
      deviation.add(response.summed_level(circuit, probe.sounds, choice.reversed))
      score.squares = deviation.squares
    }

    if not @is_below(score, bar) { return }
  }
}

// At each probe, this tries the culprits, and the builds that look worst there.
fn Scout.add_other_builds(self, edit score: Score, choice: Choice, bar: Score) {
  if not @has_tolerances { return }
  kit = Kit(@stock, @layout, choice.picks)
  if not kit.varies() { return }

  var guide = Sensitivity(kit)
  for probe in @build_probes {
    guide.solve(probe.hz, probe.loads)
    var builds = @culprits.map(culprit => kit.corner_near(culprit)) + @least_safe(guide, probe.hz)
    if @bench.max_gap is not none and probe.has_sounds() {
      for sign in [1.0, -1.0] {
        builds.push(
          guide.lowest(
            solved => sign * response.summed_level(solved, probe.sounds, choice.reversed)
          )
        )
      }
    }

    var circuits = circuits_of(kit, builds)
    for edit circuit in circuits {
      circuit.solve(probe.hz, probe.loads)
      score.miss = max(score.miss, @miss_at(circuit, probe.hz))
    }

    if @bench.max_gap is some(most) and probe.has_sounds() {
      circuits.push(guide.stated)
      levels =
        circuits.map(circuit => response.summed_level(circuit, probe.sounds, choice.reversed))
      score.miss = max(score.miss, span(levels) - most)
    }

    if not @is_below(score, bar) { return }
  }
}

// Values inside a tolerance can be worse than its ends, so the judge might pass a choice that was
// marked down for anything but its own builds.
fn circuits_of(kit: Kit, builds: [Build]) -> List<Circuit> {
  proved require every build in builds { is_corner(build, kit.parts) }

  builds.map(build => kit.circuit(build))
}

// The stated build, and those that are likeliest to break a limit somewhere.
pub fn Scout.suspects(self, choice: Choice) -> List<Build> {
  kit = Kit(@stock, @layout, choice.picks)
  var guide = Sensitivity(kit), builds = @culprits + [kit.stated()]
  for probe in @build_probes {
    guide.solve(probe.hz, probe.loads)
    for build in @least_safe(guide, probe.hz) { builds.push_unique(build) }
  }

  builds
}

// A guess for each limit that applies at `hz`, which the guide was last solved for.
fn Scout.least_safe(self, guide: Sensitivity, hz: F64) -> List<Build> {
  @bench.limits
    .filter(limit => limit.band.has(hz))
    .map(limit => guide.lowest(solved => safety.value_of(limit.subject, solved)))
}

fn span(levels: [F64]) -> F64 {
  (some(lowest), some(highest)) = (levels.min(), levels.max()) else panic("there's a stated build")
  highest - lowest
}

// The largest miss of any limit at `hz`, which the circuit was last solved for.
inline fn Scout.miss_at(self, solved: Circuit, hz: F64) -> F64 {
  var largest = 0.0
  for limit in @bench.limits {
    if not limit.band.has(hz) { continue }
    largest = max(largest, limit.miss(safety.value_of(limit.subject, solved)))
  }

  largest
}

// Each choice has its dips at slightly different frequencies, so without this allowance a rejected
// layout would be searched again and again, for gains too small to print.
pub const negligible_decibels = 0.01

// Whether the scout takes a choice for safer than it is, given that it misses a limit by `miss` dB.
pub fn Scout.is_misled(self, choice: Choice, miss: F64) -> Bool {
  score = @score_below(choice, worst_score) else return false
  score.miss == 0.0 or miss.is_nan() or miss > score.miss + negligible_decibels
}

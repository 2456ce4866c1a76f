// What the command prints.
import printf
import unicode { Align }
import ./bench { Bench }
import ./curves
import ./design { Design, Verdict }
import ./fault { Fault }
import ./folder { Inputs }
import ./ranking { Entry }
import ./safety { Finding }
import ./search { Outcome }
import ./shelf { Shortage }
import ./spread { Difference }
import ./stock { Item }

// `ranking` has the best layout first.
pub fn text(inputs: Inputs, ranking: [Entry]) -> Text {
  var sections: List<Text> = [ranges(inputs), layouts(inputs.bench, ranking)]
  if ranking[0].outcome.approved() is some(best) {
    sections.push(shopping_list(inputs.stock, best))
    sections.push(wiring(inputs, best))
    sections.push(results(inputs.bench, best))
    if inputs.has_tolerance_column { sections.push(worst_builds(inputs.bench, best)) }
    sections.append(response_curves(inputs, best))
  }

  sections.join("\n")
}

fn ranges(inputs: Inputs) -> Text {
  bench = inputs.bench
  note = if bench.flatten == inputs.job.flatten {
    ""
  } else {
    " (the rest of {inputs.job.flatten} wasn't measured)"
  }

  var rows: List<List<Text>> = [["flatness", "{bench.flatten}{note}"]]
  for limit in bench.limits {
    subject = match limit.subject {
      :load => "impedance"
      :cut(driver) => "bass at {bench.drivers[driver].name}"
    }

    rows.push([subject, "{limit.band}"])
  }

  section("Frequencies judged", rows)
}

fn layouts(bench: Bench, ranking: [Entry]) -> Text {
  var rows = List<List<Text>>()
  for entry in ranking {
    for index, line in summary(bench, entry.outcome) {
      rows.push([if index == 0 { entry.name } else { "" }, line])
    }
  }

  section("Layouts, flattest first", rows)
}

fn summary(bench: Bench, outcome: Outcome) -> List<Text> {
  match outcome {
    :short(shortage) => ["rejected: {describe_shortage(shortage)}"]
    :judged(verdict, :exhaustive) => verdict_lines(bench, verdict, "every choice tried")
    :judged(verdict, :heuristic) =>
      verdict_lines(bench, verdict, "searched, not every choice tried")
  }
}

fn describe_shortage(shortage: Shortage) -> Text {
  parts = shortage.needed.with_noun(shortage.kind.name, "{shortage.kind.name}s")
  pin = if shortage.pinned_id is some(id) { " pinned to {id}" } else { "" }
  "each speaker needs {parts}{pin}, and the stock has enough for {shortage.available} each"
}

fn verdict_lines(bench: Bench, verdict: Verdict, method: Str) -> List<Text> {
  match verdict {
    :approved(found) => ["ripple {found.flatness.ripple.to_fixed(2)} dB ({method})"]
    :unsafe(faults) => ["rejected ({method}). The closest to safe:"]
      + faults.map(fault => "  {describe_fault(bench, fault)}")
    :incalculable => ["rejected ({method}): the sound cancels out, or is too extreme to calculate"]
    :out_of_stock => panic("the search only proposes what's in stock")
  }
}

fn describe_fault(bench: Bench, fault: Fault) -> Text {
  match fault {
    :breach(finding, _) => describe(bench, finding)
    :mismatch(difference, most) => describe_difference(difference, most)
  }
}

fn describe(bench: Bench, finding: Finding) -> Text {
  place = "at {finding.lowest.hz.round_to(1)} Hz"
  if finding.lowest.value.is_nan() { return "the circuit is too extreme to calculate {place}" }

  // Rounding down keeps a near miss from looking as if it met the limit.
  value = ((finding.lowest.value * 100.0).floor() / 100.0).to_fixed(2)
  match finding.limit.subject {
    :load => "impedance falls to {value} ohm {place} (limit {finding.limit.least} ohm)"
    :cut(driver) => "bass at {bench.drivers[driver].name} is cut by {value} dB {place} (limit {finding.limit.least} dB)"
  }
}

fn describe_difference(difference: Difference, max_gap: F64?) -> Text {
  // Rounding up keeps any two builds from differing by more than this says.
  decibels = (difference.widest.decibels * 100.0).ceil() / 100.0
  amount = if decibels.is_finite() { "{decibels.to_fixed(2)} dB" } else { "too much to calculate" }
  limit = if max_gap is some(most) { " (limit {most} dB)" } else { "" }
  "speakers differ by {amount} at {difference.hz.round_to(1)} Hz{limit}"
}

fn shopping_list(stock: [Item], found: Design) -> Text {
  var rows: List<List<Text>> = [["Buy", "Stock id", "Part", "For"]]
  for purchase in found.purchases {
    var names = List<Text>()
    for index, part in found.layout.parts {
      if found.choice.picks[index] == purchase.item { names.push(part.name) }
    }

    item = stock[purchase.item]
    rating = if item.tolerance is some(tolerance) {
      "{item.label} {tolerance.label}"
    } else {
      item.label
    }

    rows.push([
      "{purchase.quantity}",
      item.id,
      "{rating} {item.component.kind.name}",
      names.join(", "),
    ])
  }

  section("Shopping list for two speakers: {found.layout.name}", rows, [:right])
}

fn wiring(inputs: Inputs, found: Design) -> Text {
  nodes = found.layout.nodes
  var rows: List<List<Text>> = [["amplifier", "", "+ to amp, - to ground"]]
  for index, part in found.layout.parts {
    item = inputs.stock[found.choice.picks[index]]
    mark = if part.pin is none { "" } else { ", pinned" }
    rows.push([
      part.name,
      "{item.label} ({item.id}{mark})",
      "{nodes[part.ends.from]} to {nodes[part.ends.to]}",
    ])
  }

  for index, ends in found.layout.drivers {
    (polarity, plus, minus) = if found.choice.reversed[index] {
      ("REVERSED", ends.to, ends.from)
    } else {
      ("normal", ends.from, ends.to)
    }

    rows.push([
      inputs.bench.drivers[index].name,
      "{polarity} polarity",
      "+ to {nodes[plus]}, - to {nodes[minus]}",
    ])
  }

  section("Wiring for each speaker", rows)
}

fn results(bench: Bench, found: Design) -> Text {
  flatness = found.flatness
  var lines: List<Text> = [
    "sound stays within {flatness.worst.to_fixed(2)} dB of {flatness.center.to_fixed(1)} dB, "
      + "with a ripple of {flatness.ripple.to_fixed(2)} dB",
  ]
  for inspection in found.inspections { lines.push(describe(bench, inspection.stated)) }
  section("Result", lines.map(line => [line].list()))
}

fn worst_builds(bench: Bench, found: Design) -> Text {
  ripple = if found.worst_ripple.is_finite() {
    "ripple reaches {found.worst_ripple.to_fixed(2)} dB"
  } else {
    "ripple is too extreme to calculate"
  }

  var lines: List<Text> = [ripple]
  for inspection in found.inspections { lines.push(describe(bench, inspection.worst)) }
  lines.push(describe_difference(found.difference, bench.max_gap))
  section("Worst builds", lines.map(line => [line].list()))
}

fn response_curves(inputs: Inputs, found: Design) -> List<Text> {
  bench = inputs.bench
  circuit = design.circuit_of(inputs.stock, found.layout, found.choice)
  rows = curves.rows(bench, circuit, found)
  [
    heading("Loudness in dB: {curves.loudness_key(bench)}")
      + curves.loudness_chart(bench, circuit, found),
    heading("Impedance in ohms") + curves.impedance_chart(bench, circuit),
    section("Response", rows, List.filled(rows[0].size, Align.right)),
  ]
}

fn heading(title: Str) -> Text { "{printf.replace_control_chars(title)}\n" }

// The technician's own names are in titles and cells, so control characters are replaced in both.
fn section(title: Str, rows: [List<Text>], alignments: [Align] = []) -> Text {
  var out = heading(title)
  for line in unicode.format_table(rows, alignments).lines() { out.add("  {line}\n") }
  out
}

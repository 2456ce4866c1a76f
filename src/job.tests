const sample = """
  amplifier 4 ohm  # from its manual
  flatten 80 to 16000 Hz
  driver low a.frd a.zma
  driver high b.frd b.zma
  protect high by 20 dB up to 500 Hz
  unprotected low
  layout bare
    connect low amp ground
    connect high amp ground
  layout simple
    capacitor C1 amp t
    connect low amp ground
    connect high t ground
  """

// Returns what's wrong with the sample once some of its text is replaced.
fn refusal(before: Str, after: Str) -> Text {
  _ = Job.parse(sample.replace(before, after)) catch e { return "{e.line else 0}: {e.message}" }
  "accepted"
}

test "reads a job" {
  job = Job.parse(sample)
  expect job.least_ohms == 4.0 and job.level is none
  expect job.flatten == Band { low: 80.0, high: 16000.0 }
  expect job.drivers[1] == DriverFiles { name: "high", loudness: "b.frd", impedance: "b.zma" }
  expect job.protections == [Protection { driver: 1, cut: 20.0, up_to: 500.0 }]
  expect job.layouts.map(each_layout => "{each_layout.name} {each_layout.parts.size}")
    == ["bare 0", "simple 1"]
  expect Job.parse("level 86.5 dB\n{sample}").level == 86.5
}

test "match is optional, above 0 and given once" {
  expect Job.parse(sample).max_gap is none and Job.parse("match 1.5 dB\n{sample}").max_gap == 1.5
  word = each("0", "-1", "nan")
  expect refusal("flatten", "match {word} dB\nflatten") == "2: {word} isn't a number above 0"
  expect refusal("flatten", "match 1 dB\nmatch 1 dB\nflatten") == "3: match is given twice"
  expect refusal("flatten", "match 1\nflatten") == "2: expected `match N dB`"
}

test "every protect line is kept, even two for one driver" {
  more = "protect low by 6 dB up to 40 Hz\nprotect high by 30 dB up to 200 Hz"
  expect Job.parse(sample.replace("unprotected low", more)).protections == [
    Protection { driver: 1, cut: 20.0, up_to: 500.0 },
    Protection { driver: 0, cut: 6.0, up_to: 40.0 },
    Protection { driver: 1, cut: 30.0, up_to: 200.0 },
  ]
}

test "a setting below a layout is refused, and not skipped" {
  setting = each(
    "protect low by 6 dB up to 40 Hz",
    "amplifier 8 ohm",
    "match 1 dB",
    "driver mid c.frd c.zma",
    "unprotected high",
  )
  expect refusal("layout simple", "{setting}\nlayout simple")
    == "10: expected coil, capacitor, resistor or connect, and then a name and two nodes"
}

test "a figure that's too large for a float is refused" {
  expect refusal("by 20", "by 1e999") == "5: 1e999 isn't a number above 0"
  word = each("1e999", "inf", "nan")
  expect refusal("flatten", "level {word} dB\nflatten") == "2: {word} isn't a number"
}

test "no limit may be left out" {
  expect refusal("amplifier", "#") == "0: `amplifier N ohm` is needed, above the layouts"
  expect refusal("protect high", "unprotected high #")
    == "0: `protect DRIVER by N dB up to N Hz` is needed, above the layouts"
  expect refusal("protect high", "#")
    == "0: high needs either `protect DRIVER by N dB up to N Hz` or `unprotected DRIVER`, above the layouts"
  expect refusal("flatten", "#") == "0: `flatten N to N Hz` is needed, above the layouts"
  expect refusal(sample[(sample.find_bytes("layout") else 0)..], "")
    == "0: at least one `layout NAME` is needed"
}

test "a mistake is reported with its line" {
  expect refusal("4 ohm", "4") == "1: expected `amplifier N ohm`"
  expect refusal("4 ohm", "nan ohm") == "1: nan isn't a number above 0"
  expect refusal("# from its manual", "\namplifier 2 ohms") == "2: amplifier is given twice"
  expect refusal("flatten", "smooth")
    == "2: expected amplifier, flatten, level, match, driver, protect, unprotected or layout"
  expect refusal("80 to", "20000 to") == "2: the lower frequency must come first"
  expect refusal("driver high", "driver low") == "4: two drivers are named low"
  expect refusal("protect high", "protect top") == "5: no driver above is named top"
  expect refusal("driver low", "unprotected low\ndriver low") == "3: no driver above is named low"
  expect refusal("unprotected low", each("unprotected", "unprotected low high"))
    == "6: expected `unprotected DRIVER`"
  expect refusal("layout bare", "unprotected low\nlayout bare")
    == "7: `unprotected low` is given twice"
  expect refusal("by 20", "by -20") == "5: -20 isn't a number above 0"
  expect refusal("layout simple", "layout bare") == "10: two layouts are named bare"
  expect refusal("layout simple", "layout") == "10: expected `layout NAME`, with a one-word name"
}

type Unit = low | high
type BassLine = protect(Unit) | unprotected(Unit)
type BassLines = List<BassLine> where it.size <= 5

test "each driver needs protect lines or one unprotected line, in any order" (lines: BassLines) {
  text = lines.map(line => match line {
    :protect(unit) => "protect {unit.name} by 20 dB up to 500 Hz"
    :unprotected(unit) => "unprotected {unit.name}"
  })

  message = refusal("protect high by 20 dB up to 500 Hz\nunprotected low", text.join("\n"))
  at_fault = Unit.all.filter(unit => {
    waivers = lines.count(line => line == :unprotected(unit))
    waivers != if lines.has(:protect(unit)) { 0 } else { 1 }
  })

  if not at_fault.is_empty() {
    expect at_fault.any(unit => message.contains(unit.name))
  } else if lines.any(line => line is :protect(_)) {
    expect message == "accepted"
  } else {
    expect message == "0: `protect DRIVER by N dB up to N Hz` is needed, above the layouts"
  }
}

test "a damaged job is read or refused, with no crash" (position: u16, byte: u8?) {
  var bytes = copy sample.bytes
  index = Int(position) % bytes.size
  if byte is some(new) { bytes[index] = new } else { bytes.truncate(index) }
  _ = Job.parse(bytes.utf8_lossy()) catch e { expect not e.message.is_empty() }
}

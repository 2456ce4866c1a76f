// The job file: the drivers, the limits, the aim and the candidate layouts.
import ./band { Band }
import ./layout { Layout }
import ./mistake { Mistake }
import ./statement { Statement }

pub data DriverFiles { name: Text, loudness: Text, impedance: Text }

// The driver's voltage must be `cut` dB below the amplifier's, at `up_to` Hz and below.
pub data Protection { driver: Size, cut: F64, up_to: F64 }

pub data Job {
  least_ohms: F64,
  flatten: Band,
  level: F64?,    // The loudness to aim for, if not any loudness will do.
  max_gap: F64?,  // The most dB by which the two speakers may differ.
  drivers: List<DriverFiles>,
  protections: List<Protection>,
  layouts: List<Layout>,
}

// Whether the job has each setting in this text, with the figures and names that are written there.
pub spec fn Job.obeys(self, text: Str) -> Bool {
  every line in statement.split(text) {
    is_kept(line.words, @least_ohms, @flatten, @level, @max_gap, @drivers, @protections)
  }
}

// Whether each driver has a limit on its bass, or else a line of this text that waives it by name.
pub spec fn Job.forgets_no_driver(self, text: Str) -> Bool {
  every index, driver in @drivers {
    (any protection in @protections { protection.driver == index })
      or any line in statement.split(text) { waives(line, driver.name) }
  }
}

// Whether each layout has every pin that's written under its name in this text.
pub spec fn Job.keeps_pins(self, text: Str) -> Bool {
  every layout in @layouts { has_its_pins(layout, statement.split(text)) }
}

spec fn has_its_pins(layout: Layout, lines: [Statement]) -> Bool {
  every start in 0..lines.size { has_pins_below(layout, lines, start) }
}

// If the line at `start` is this layout's heading, the layout has each pin down to the next
// heading.
spec fn has_pins_below(layout: Layout, lines: [Statement], start: Int) -> Bool {
  if lines[start].words is ["layout", name] and name == layout.name {
    every at in start + 1..lines.size {
      layout.keeps_pin(lines[at]) or any next in start + 1..=at { lines[next].words[0] == "layout" }
    }
  }
}

spec fn waives(line: Statement, driver: Text) -> Bool {
  line.words is ["unprotected", name] and name == driver
}

spec fn is_kept(
  words: [Text],
  least_ohms: F64?,
  flatten: Band?,
  level: F64?,
  max_gap: F64?,
  drivers: [DriverFiles],
  protections: [Protection],
) -> Bool {
  match words {
    ["amplifier", ohms, _] => least_ohms is some(least) and spells(ohms, least)
    ["flatten", low, _, high, _] =>
      flatten is some(band) and spells(low, band.low) and spells(high, band.high)
    ["level", word, _] => level is some(target) and spells(word, target)
    ["match", word, _] => max_gap is some(most) and spells(word, most)
    ["driver", name, loudness, impedance] => any driver in drivers {
      driver.name == name and driver.loudness == loudness and driver.impedance == impedance
    }
    ["protect", name, _, cut, _, _, _, hz, _] => any protection in protections {
      protection.driver < drivers.size
        and drivers[protection.driver].name == name
        and spells(cut, protection.cut)
        and spells(hz, protection.up_to)
    }
    ["unprotected", name] => any driver in drivers { driver.name == name }
    [first, ..] => not is_setting(first)
    [] => false
  }
}

spec fn is_setting(word: Text) -> Bool {
  word is "amplifier" | "flatten" | "level" | "match" | "driver" | "protect" | "unprotected"
}

spec fn spells(word: Text, number: F64) -> Bool { identical(word.to_float(), some(number)) }

spec fn Settings.keeps(self, line: Statement) -> Bool {
  is_kept(line.words, @least_ohms, @flatten, @level, @max_gap, @drivers, @protections)
}

// What the lines above the first layout have said so far.
data Settings {
  least_ohms: F64? = none,
  flatten: Band? = none,
  level: F64? = none,
  max_gap: F64? = none,
  drivers: List<DriverFiles> = [],
  protections: List<Protection> = [],
  unprotected: List<Text> = [],  // The names of the drivers that can take full bass.
}

table Setting | form: Str {
  amplifier   | "amplifier N ohm"
  flatten     | "flatten N to N Hz"
  level       | "level N dB"
  match       | "match N dB"
  driver      | "driver NAME LOUDNESS_FILE IMPEDANCE_FILE"
  protect     | "protect DRIVER by N dB up to N Hz"
  unprotected | "unprotected DRIVER"
}

pub fn Job.parse(text: Str) -> Job {
  // No setting is dropped or overridden, wherever it is in the file.
  claim if succeeds { result.obeys(text) }
  claim if succeeds { result.forgets_no_driver(text) }
  claim if succeeds { result.keeps_pins(text) }

  statements = statement.split(text)
  first_layout = next_layout(statements, 0)
  var settings = Settings {}
  for index, line in statements[..first_layout] {
    invariant every earlier in statements[..index] { settings.keeps(earlier) }
    invariant every name in settings.unprotected {
      any written in statements { waives(written, name) }
    }

    settings.add(line)
  }

  // A safety limit has no default, since a guess could cost an amplifier or a tweeter.
  least_ohms = settings.least_ohms else fail missing(:amplifier)
  flatten = settings.flatten else fail missing(:flatten)
  if settings.drivers.is_empty() { fail missing(:driver) }
  for index, driver in settings.drivers {
    if settings.is_protected(index) or settings.unprotected.has(driver.name) { continue }
    fail Mistake {
      message: "{driver.name} needs either `{Setting.protect.form}` or "
        + "`{Setting.unprotected.form}`, above the layouts",
    }
  }

  if settings.protections.is_empty() { fail missing(:protect) }

  Job {
    least_ohms,
    flatten,
    level: settings.level,
    max_gap: settings.max_gap,
    drivers: settings.drivers,
    protections: settings.protections,
    layouts: parse_layouts(statements[first_layout..], settings.drivers.map(driver => driver.name)),
  }
}

fn missing(setting: Setting) -> Mistake {
  Mistake { message: "`{setting.form}` is needed, above the layouts" }
}

fn Settings.add(edit self, line: Statement) {
  claim if succeeds { @keeps(line) }
  claim every other: Statement {
    if succeeds and (old self).keeps(other) { @keeps(other) }
  }

  claim every name in @unprotected { (old @unprotected).has(name) or waives(line, name) }

  match line.words {
    ["amplifier", ohms, "ohm" | "ohms"] => set_once(edit @least_ohms, positive(ohms, line), line)
    ["flatten", low, "to", high, "Hz"] => {
      band = Band.between(positive(low, line), positive(high, line))
        else fail line.mistake("the lower frequency must come first")
      set_once(edit @flatten, band, line)
    }
    ["level", word, "dB"] => {
      level = word.to_float() else fail line.mistake("{word} isn't a number")
      set_once(edit @level, level, line)
    }
    ["match", most, "dB"] => set_once(edit @max_gap, positive(most, line), line)
    ["driver", name, loudness, impedance] => {
      if @find_driver(name) is not none { fail line.mistake("two drivers are named {name}") }
      @drivers.push(DriverFiles { name, loudness, impedance })
    }
    ["protect", name, "by", cut, "dB", "up", "to", hz, "Hz"] => {
      driver = @find_driver(name) else fail line.mistake("no driver above is named {name}")
      if @unprotected.has(name) { fail contradiction(name, line) }
      @protections.push(Protection { driver, cut: positive(cut, line), up_to: positive(hz, line) })
    }
    ["unprotected", name] => {
      driver = @find_driver(name) else fail line.mistake("no driver above is named {name}")
      if @is_protected(driver) { fail contradiction(name, line) }
      if @unprotected.has(name) { fail line.mistake("`unprotected {name}` is given twice") }
      @unprotected.push(name)
    }
    else => {
      setting = Setting.from_name(line.words[0]) else fail line.mistake(
        "expected amplifier, flatten, level, match, driver, protect, unprotected or layout"
      )
      fail line.mistake("expected `{setting.form}`")
    }
  }
}

fn Settings.find_driver(self, name: Str) -> Size? {
  @drivers.find_where(driver => driver.name == name)
}

fn Settings.is_protected(self, driver: Size) -> Bool {
  @protections.any(protection => protection.driver == driver)
}

fn contradiction(driver: Str, line: Statement) -> Mistake {
  line.mistake("{driver} can't have both `protect` and `unprotected` lines")
}

fn set_once<T: Plain>(edit setting: T?, take value: T, line: Statement) {
  if setting is not none { fail line.mistake("{line.words[0]} is given twice") }
  setting = value
}

fn positive(word: Str, line: Statement) -> F64 {
  if word.to_float() is some(number) and number > 0.0 { return number }
  fail line.mistake("{word} isn't a number above 0")
}

fn parse_layouts(statements: [Statement], driver_names: [Text]) -> List<Layout> {
  proved require statements.is_empty() or statements[0].words[0] == "layout"
  claim if succeeds {
    every line in statements { not is_setting(line.words[0]) }
  }

  claim if succeeds {
    every layout in result { has_its_pins(layout, statements) }
  }

  if statements.is_empty() {
    fail Mistake { message: "at least one `layout NAME` is needed" }
  }

  var layouts = List<Layout>(), start = 0
  while start < statements.size {
    invariant every layout in layouts {
      every heading in 0..start { has_pins_below(layout, statements, heading) }
    }

    invariant every heading in statements[..start] {
      if heading.words is ["layout", name] {
        any layout in layouts { layout.name == name }
      }
    }

    end = next_layout(statements, start + 1)
    parsed = Layout.parse(statements[start], statements[start + 1..end], driver_names)
    if layouts.any(earlier => earlier.name == parsed.name) {
      fail statements[start].mistake("two layouts are named {parsed.name}")
    }

    layouts.push(parsed)
    start = end
  }

  layouts
}

// Returns where the next layout begins, or the end if there's none.
fn next_layout(statements: [Statement], start: Size) -> Size {
  offset =
    statements[start..].find_where(line => line.words[0] == "layout") else return statements.size
  start + offset
}

// The job file: the drivers, the limits, the aim and the candidate layouts.
import ./band { Band }
import ./layout { Layout }
import ./mistake { Mistake }
import ./statement { Statement }

pub data DriverFiles { name: Text, loudness: Text, impedance: Text }

// The driver's voltage must be `cut` dB below the amplifier's, at `up_to` Hz and below.
pub data Protection { driver: Size, cut: F64, up_to: F64 }

pub data Job {
  least_ohms: F64,
  flatten: Band,
  level: F64?,  // The loudness to aim for, if not any loudness will do.
  drivers: List<DriverFiles>,
  protections: List<Protection>,
  layouts: List<Layout>,
}

// What the lines above the first layout have said so far.
data Settings {
  least_ohms: F64? = none,
  flatten: Band? = none,
  level: F64? = none,
  drivers: List<DriverFiles> = [],
  protections: List<Protection> = [],
}

table Setting | form: Str {
  amplifier   | "amplifier N ohm"
  flatten     | "flatten N to N Hz"
  level       | "level N dB"
  driver      | "driver NAME LOUDNESS_FILE IMPEDANCE_FILE"
  protect     | "protect DRIVER by N dB up to N Hz"
}

pub fn Job.parse(text: Str) -> Job {
  statements = statement.split(text)
  first_layout = next_layout(statements, 0)
  var settings = Settings {}
  for line in statements[..first_layout] { settings.add(line) }

  // A safety limit has no default, since a guess could cost an amplifier or a tweeter.
  least_ohms = settings.least_ohms else fail missing(:amplifier)
  flatten = settings.flatten else fail missing(:flatten)
  if settings.drivers.is_empty() { fail missing(:driver) }
  if settings.protections.is_empty() { fail missing(:protect) }

  Job {
    least_ohms,
    flatten,
    level: settings.level,
    drivers: settings.drivers,
    protections: settings.protections,
    layouts: parse_layouts(statements[first_layout..], settings.drivers.map(driver => driver.name)),
  }
}

fn missing(setting: Setting) -> Mistake {
  Mistake { message: "`{setting.form}` is needed, above the layouts" }
}

fn Settings.add(edit self, line: Statement) {
  match line.words {
    ["amplifier", ohms, "ohm" | "ohms"] => set_once(edit @least_ohms, positive(ohms, line), line)
    ["flatten", low, "to", high, "Hz"] => {
      band = Band.between(positive(low, line), positive(high, line))
        else fail line.mistake("the lower frequency must come first")
      set_once(edit @flatten, band, line)
    }
    ["level", word, "dB"] => {
      level = word.to_float() else fail line.mistake("{word} isn't a number")
      set_once(edit @level, level, line)
    }
    ["driver", name, loudness, impedance] => {
      if @find_driver(name) is not none { fail line.mistake("two drivers are named {name}") }
      @drivers.push(DriverFiles { name, loudness, impedance })
    }
    ["protect", name, "by", cut, "dB", "up", "to", hz, "Hz"] => {
      driver = @find_driver(name) else fail line.mistake("no driver above is named {name}")
      @protections.push(Protection { driver, cut: positive(cut, line), up_to: positive(hz, line) })
    }
    else => {
      setting = Setting.from_name(line.words[0])
        else fail line.mistake("expected amplifier, flatten, level, driver, protect or layout")
      fail line.mistake("expected `{setting.form}`")
    }
  }
}

fn Settings.find_driver(self, name: Str) -> Size? {
  @drivers.find_where(driver => driver.name == name)
}

fn set_once<T: Plain>(edit setting: T?, take value: T, line: Statement) {
  if setting is not none { fail line.mistake("{line.words[0]} is given twice") }
  setting = value
}

fn positive(word: Str, line: Statement) -> F64 {
  if word.to_float() is some(number) and number > 0.0 { return number }
  fail line.mistake("{word} isn't a number above 0")
}

fn parse_layouts(statements: [Statement], driver_names: [Text]) -> List<Layout> {
  if statements.is_empty() {
    fail Mistake { message: "at least one `layout NAME` is needed" }
  }

  var layouts = List<Layout>(), start = 0
  while start < statements.size {
    end = next_layout(statements, start + 1)
    parsed = Layout.parse(statements[start], statements[start + 1..end], driver_names)
    if layouts.any(earlier => earlier.name == parsed.name) {
      fail statements[start].mistake("two layouts are named {parsed.name}")
    }

    layouts.push(parsed)
    start = end
  }

  layouts
}

// Returns where the next layout begins, or the end if there's none.
fn next_layout(statements: [Statement], start: Size) -> Size {
  offset =
    statements[start..].find_where(line => line.words[0] == "layout") else return statements.size
  start + offset
}

// The jobs that the end-to-end tests run. A test names only what's special about its own, as in
// `Job { amplifier: "16 ohm" }`, and main.tests has the `run_job` that runs it.

// A whole job's folder. Each setting is as it's written in job.txt, after its first word.
pub data Job {
  amplifier: Text = "4 ohm",
  flatten: Text = "100 to 16000 Hz",
  level: Text? = none,
  max_gap: Text? = none,  // This is `match`.
  drivers: List<Driver> = [driver("woofer"), driver("tweeter")],
  protect: List<Text> = ["tweeter by 12 dB up to 600 Hz"],
  unprotected: List<Text> = ["woofer"],
  layouts: List<Text> = [second_order()],
  stock: List<u8> = stock_csv("L050,0.5 mH,0.1,4; L128,1.28 mH,0.2,4; C5,5 uF,,4; C15,15 uF,,4"),
}

// The text of job.txt. Unless a job has more settings or drivers, its first layout's heading is on
// line 8.
pub fn Job.text(self) -> Text {
  var lines: List<Text> = ["amplifier {@amplifier}", "flatten {@flatten}"]
  if @level is some(level) { lines.push("level {level}") }
  if @max_gap is some(most) { lines.push("match {most}") }
  for one in @drivers {
    lines.push("driver {one.name} {one.name}.frd {one.name}.zma")
  }

  for protection in @protect { lines.push("protect {protection}") }
  for name in @unprotected { lines.push("unprotected {name}") }
  "{lines.join("\n")}\n\n{@layouts.join("\n\n")}\n"
}

// A driver's name, and what's in its two files.
pub data Driver { name: Text, frd: List<u8>, zma: List<u8> }

const flat_frd = "20 90 0\n20000 90 0"
const flat_zma = "20 8 0\n20000 8 0"

// Unless it's given other files, it's 90 dB loud and a plain 8 ohms, from 20 Hz to 20 kHz.
pub fn driver(name: Str, frd: [u8] = flat_frd.bytes, zma: [u8] = flat_zma.bytes) -> Driver {
  Driver { name, frd, zma }
}

// A woofer and a tweeter that measure the same.
pub fn alike(frd: [u8] = flat_frd.bytes, zma: [u8] = flat_zma.bytes) -> List<Driver> {
  [driver("woofer", frd, zma), driver("tweeter", frd, zma)]
}

// Both sound flat, but the woofer's impedance has a shallow dip at 170 Hz.
pub const dipping_drivers: List<Driver> = [
  driver("woofer", zma: "20 8 0\n170 6.5 0\n1000 8 0\n20000 9 0"),
  driver("tweeter"),
]

// The rows have an id, a value, a resistance and a count, with semicolons between rows.
pub fn stock_csv(rows: Str) -> List<u8> {
  concat(["id,value,resistance,count\n", rows.replace("; ", "\n")])
}

// The same, with a tolerance at the end of each row.
pub fn stock_csv_with_tolerances(rows: Str) -> List<u8> {
  concat(["id,value,resistance,count,tolerance\n", rows.replace("; ", "\n")])
}

// Each part's parameter is what ends its line, such as a pin.
pub fn first_order(name: Str = "first-order", l1: Str = "", c1: Str = "") -> Text {
  """
    layout {name}
      coil L1 amp w {l1}
      connect woofer w ground
      capacitor C1 amp t {c1}
      connect tweeter t ground
    """
}

pub fn second_order(
  name: Str = "second-order",
  l1: Str = "",
  c1: Str = "",
  c2: Str = "",
  l2: Str = "",
) -> Text {
  """
    layout {name}
      coil L1 amp w {l1}
      capacitor C1 w ground {c1}
      connect woofer w ground
      capacitor C2 amp t {c2}
      coil L2 t ground {l2}
      connect tweeter t ground
    """
}

// A first-order layout, with a resistor in front of the tweeter.
pub const padded = """
  layout padded
    coil L1 amp w
    connect woofer w ground
    resistor R1 amp p
    capacitor C1 p t
    connect tweeter t ground
  """

const bare = """
  layout bare
    connect woofer amp ground
    connect tweeter amp ground
  """

const resistor_only = """
  layout padded
    resistor R1 amp t
    connect woofer amp ground
    connect tweeter t ground
  """

// Its first layout is unsafe, its second is short of parts, and its third has a design. Part of its
// band wasn't measured.
pub const three_outcomes = Job {
  flatten: "100 to 40000 Hz",
  drivers: alike(frd: "50 90 0\n20000 90 0"),
  protect: ["tweeter by 20 dB up to 400 Hz"],
  layouts: [bare, resistor_only, second_order()],
  stock: stock_csv("small,0.1 mH,0.1,9; L128,1.28 mH,0.2,4; C5,5 uF,,5; C50,50 uF,,9"),
}

const example_files = embed "../../examples/monitors/"

pub const example_woofer = driver_in(example_files, "woofer")
pub const example_tweeter = driver_in(example_files, "tweeter")

// The job in examples/monitors, with just its first-order layout.
pub const example = Job {
  flatten: "80 to 18000 Hz",
  drivers: [example_woofer, example_tweeter],
  protect: ["tweeter by 20 dB up to 850 Hz"],
  layouts: [first_order()],
  stock: file_in(example_files, "stock.csv"),
}

const realistic_files = embed "../../test/drivers/"

// The woofer, the mid or the tweeter in test/drivers.
pub fn realistic(name: Str) -> Driver { driver_in(realistic_files, name) }

// `files` is a folder that's been embedded.
fn driver_in(files: [(Str, [u8])], name: Str) -> Driver {
  Driver { name, frd: file_in(files, "{name}.frd"), zma: file_in(files, "{name}.zma") }
}

pub fn file_in(files: [(Str, [u8])], name: Str) -> List<u8> {
  (_, bytes) = files.first_where(((file, _)) => file == name) else panic("the folder has this file")
  bytes
}

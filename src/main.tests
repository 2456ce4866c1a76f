// Runs the real main on a simulated machine. The tests of what it does with a job are in
// end_to_end/, by subject.
import server/scenarios { CommandResult, read_file, run_command, start_command, write_file }
import ./end_to_end/expected { refused, rejection, report }
import ./end_to_end/jobs { Job }

// Runs the command on this job. `job_txt` is for a job.txt that a Job can't spell.
pub fn run_job(job: Job, job_txt: [u8]? = none) -> CommandResult {
  var result = CommandResult {}
  with_folder(job, job_txt, () => { result = run_command("job") })
  result
}

// The machine has just the job's own files, in a folder named job.
fn with_folder(job: Job, job_txt: [u8]? = none, scene: fn()) {
  text = job.text()
  scenarios.run(main, autostart: false, () => {
    write_file("job/job.txt", job_txt else text.bytes)
    write_file("job/stock.csv", job.stock)
    for driver in job.drivers {
      write_file("job/{driver.name}.frd", driver.frd)
      write_file("job/{driver.name}.zma", driver.zma)
    }

    scene()
  })
}

test "a folder that isn't there is refused" with scenarios {
  with_folder(Job {}, () => {
    expect run_command("nowhere") == refused("nowhere/job.txt: no such file or folder")
  })
}

test "lost output is reported" with scenarios {
  with_folder(Job {}, () => {
    process = start_command("job")
    process.close_output()
    expect process.wait_for_exit(1m) == 3
  })
}

const job_text = """
  amplifier 4 ohm
  flatten 100 to 40000 Hz
  driver woofer flat.frd flat.zma
  driver tweeter flat.frd flat.zma
  protect tweeter by 20 dB up to 400 Hz
  unprotected woofer

  layout bare
    connect woofer amp ground
    connect tweeter amp ground

  layout padded
    resistor R1 amp t
    connect woofer amp ground
    connect tweeter t ground

  layout second-order
    coil L1 amp w
    capacitor C1 w ground
    connect woofer w ground
    capacitor C2 amp t
    coil L2 t ground
    connect tweeter t ground
  """

const stock_text = """
  id,value,resistance,count
  small,0.1 mH,0.1,9
  L128,1.28 mH,0.2,4
  C5,5 uF,,5
  C50,50 uF,,9
  """

fn with_job(scene: fn()) {
  files: List<(Str, [u8])> = [
    ("job/job.txt", job_text.bytes),
    ("job/stock.csv", stock_text.bytes),
    ("job/flat.frd", "50 90 0\n20000 90 0".bytes),
    ("job/flat.zma", "20 8 0\n20000 8 0".bytes),
  ]
  scenarios.run(main, autostart: false, files: files, scene)
}

test "a Latin-1 comment is read, and control characters aren't printed" with scenarios {
  with_job(() => {
    write_file("job/flat.frd", concat(["* Phase in ", [u8(0xb0)], "\n50 90 0\n20000 90 0"]))
    write_file("job/job.txt", job_text.replace("second", "\u{1b}[2J").replace("tweeter", "\u{1b}t"))
    result = run_command("job")
    expect result.exit_code == 0 and not result.stdout.contains("\u{1b}")
  })
}

// Gives a driver files of its own, in which it's flat.
fn write_driver(name: Str, decibels: Int = 90, impedance: Str = "20 8 0\n20000 8 0") {
  write_file("job/{name}.frd", "20 {decibels} 0\n20480 {decibels} 0")
  write_file("job/{name}.zma", impedance)
}

// The rows have an id, a value, a resistance, a count and a tolerance, with semicolons between
// them.
fn with_tolerances(job: Str, rows: Str, scene: fn()) {
  with_stock(job, "id,value,resistance,count,tolerance\n" + rows.replace("; ", "\n"), scene)
}

fn with_stock(job: Str, stock: Str, scene: fn()) {
  with_job(() => {
    write_file("job/job.txt", job)
    write_file("job/stock.csv", stock)
    write_file("job/woofer.frd", "20 90 0\n20000 90 0")
    write_file("job/tweeter.frd", "20 90 0\n20000 90 0")
    write_file("job/woofer.zma", "20 8 0\n170 6.5 0\n1000 8 0\n20000 9 0")
    write_file("job/tweeter.zma", "20 8 0\n20000 8 0")
    scene()
  })
}

const kept_stock = """
  id,value,resistance,count
  L068,0.68 mH,0.2,8
  L100,1 mH,0.2,8
  L150,1.5 mH,0.3,8
  OLD,2.2 mH,0.4,8
  C33,3.3 uF,,8
  C47,4.7 uF,,8
  C68,6.8 uF,,8
  C100,10 uF,0.1,8
  """

// The first layout's heading is on line 8.
fn job_of(layouts: [Text]) -> Text {
  settings = """
    amplifier 3 ohm
    flatten 100 to 16000 Hz
    driver woofer woofer.frd woofer.zma
    driver tweeter tweeter.frd tweeter.zma
    protect tweeter by 12 dB up to 300 Hz
    unprotected woofer
    """
  "{settings}\n\n{layouts.join("\n\n")}\n"
}

// Each part's parameter is what ends its line.
fn first_order(name: Str, l1: Str = "", c1: Str = "") -> Text {
  """
    layout {name}
      coil L1 amp w {l1}
      connect woofer w ground
      capacitor C1 amp t {c1}
      connect tweeter t ground
    """
}

fn second_order(name: Str, l1: Str = "", c1: Str = "", c2: Str = "", l2: Str = "") -> Text {
  """
    layout {name}
      coil L1 amp w {l1}
      capacitor C1 w ground {c1}
      connect woofer w ground
      capacitor C2 amp t {c2}
      coil L2 t ground {l2}
      connect tweeter t ground
    """
}

test "a pin's id has to be in the stock list exactly as written" with scenarios {
  id = each("old", "OL", "OLDER")
  with_stock(job_of([first_order("first-order", l1: "use {id}")]), kept_stock, () => {
    expect run_command("job") == refused("job.txt:9: {id} isn't an id in stock.csv")
  })
}

test "a pin of the wrong kind is refused, even in a layout that wouldn't win" with scenarios {
  job = job_of([second_order("second-order"), first_order("first-order", c1: "use L100")])
  with_stock(job, kept_stock, () => {
    expect run_command("job") == refused("job.txt:19: C1 is a capacitor, but L100 is a coil")
  })
}

test "a driver can't be pinned" with scenarios {
  with_stock(job_of([first_order("first-order", l1: "use OLD") + " use C47"]), kept_stock, () => {
    expect run_command("job")
      == refused("job.txt:12: only a part can be pinned, so a connect line can't have `use`")
  })
}

test "a layout is rejected if there's too little of a pinned item for both speakers"
    with scenarios {
  (count, l2, needs) = each(
    (0, "", "1 coil pinned to OLD, and the stock has enough for 0"),
    (1, "", "1 coil pinned to OLD, and the stock has enough for 0"),
    (3, "use OLD", "2 coils pinned to OLD, and the stock has enough for 1"),
  )
  kept = second_order("kept", l1: "use OLD", l2: l2)
  with_stock(job_of([kept]), kept_stock.replace("0.4,8", "0.4,{count}"), () => {
    alone = run_command("job")
    expect alone.exit_code == 1
    expect alone.stdout.ends_with("first\n  kept  rejected: each speaker needs {needs} each\n")

    write_file("job/job.txt", job_of([kept, first_order("fresh")]))
    with_rival = run_command("job")
    expect with_rival.exit_code == 0 and with_rival.stdout.contains("two speakers: fresh\n")
  })
}

test "a crossover that's all pinned is still held to the limits" with scenarios {
  job = job_of([first_order("as-found", l1: "use OLD", c1: "use C100")])
  with_stock(job.replace("by 12 dB", "by 20 dB"), kept_stock, () => {
    result = run_command("job")
    expect result.exit_code == 1
    expect result.stdout.ends_with("bass at tweeter is cut by 16.53 dB at 300 Hz (limit 20 dB)\n")
  })
}

test "the wiring marks a pinned part, and not another that's given the same item" with scenarios {
  job = job_of([second_order("second-order", l1: "use OLD  # the original coil")])
  with_stock(job, kept_stock, () => { expect run_command("job") == report("kept_coil") })
}

test "with every part pinned, the polarity is still chosen" with scenarios {
  job = job_of([second_order("as-found", "use L150", "use C68", "use C47", "use L100")])
  with_stock(job, kept_stock, () => { expect run_command("job") == report("all_pinned") })
}

test "a pinned part has its item's resistance and tolerance" with scenarios {
  job = job_of([second_order("second-order", c2: "use FILM", l2: "use L100")])
  rows = "L100,1 mH,0.2,8,5%; L128,1.28 mH,0.2,8,5%; FILM,4.7 uF,,8,2%; OLD,4.7 uF,0.3,8,10%; "
    + "C39,3.9 uF,,8,5%"
  with_tolerances("match 3 dB\n{job}", rows, () => {
    expect run_command("job") == report("pinned_tolerances")
  })
}

const realistic_drivers = embed "../test/drivers/"

fn write_realistic_drivers() {
  for (name, bytes) in realistic_drivers { write_file("job/{name}", bytes) }
}

test "a pin holds in its own layout alone, and doesn't affect the ranking" with scenarios {
  job = job_of([
    second_order("kept", l1: "use OLD"),
    second_order("fresh"),
    first_order("simple", c1: "use C33"),
  ])
  with_stock(job, kept_stock, () => {
    write_realistic_drivers()
    expect run_command("job") == report("pins_per_layout")
  })
}

const pinned_third_order = """
  layout third-order
    coil L1 amp w use L100
    capacitor C1 w damp
    resistor R1 damp ground use R047
    connect woofer w ground
    resistor R2 amp pad use R010
    capacitor C2 pad middle
    coil L2 middle ground use L033
    capacitor C3 middle t use C150
    connect tweeter t ground
  """

const third_order_stock = """
  id,value,resistance,count
  L015,0.15 mH,0.18,8
  L022,0.22 mH,0.19,8
  L027,0.27 mH,0.20,8
  L033,0.33 mH,0.22,8
  L039,0.39 mH,0.23,8
  L047,0.47 mH,0.24,8
  L068,0.68 mH,0.29,8
  L100,1 mH,0.35,8
  L120,1.2 mH,0.39,8
  L150,1.5 mH,0.45,8
  C033,3.3 uF,,8
  C047,4.7 uF,,8
  C056,5.6 uF,,8
  C068,6.8 uF,,8
  C082,8.2 uF,,8
  C100,10 uF,,8
  C120,12 uF,,8
  C150,15 uF,,8
  C180,18 uF,,8
  C220,22 uF,,8
  R010,1 ohm,,8
  R022,2.2 ohm,,8
  R033,3.3 ohm,,8
  R047,4.7 ohm,,8
  R068,6.8 ohm,,8
  """

test "pins bring a layout within the choices that are tried in full" with scenarios {
  with_stock(job_of([pinned_third_order]), third_order_stock, () => {
    write_realistic_drivers()
    expect run_command("job") == report("pinned_third_order")
  })
}

const example = embed "../examples/monitors/"
const example_stock: [u8] = embed "../examples/monitors/stock.csv"

fn with_example(scene: fn()) {
  with_job(() => {
    for (name, bytes) in example { write_file("job/{name}", bytes) }
    scene()
  })
}

// The example's job, with just a first-order layout, whose coil is on line 8.
fn small_example(l1: Str = "") -> Text {
  """
    amplifier 4 ohm
    flatten 80 to 18000 Hz
    driver woofer woofer.frd woofer.zma
    driver tweeter tweeter.frd tweeter.zma
    protect tweeter by 20 dB up to 850 Hz
    unprotected woofer
    {first_order("first-order", l1)}
    """
}

test "a # in a pin's id doesn't start a comment" with scenarios {
  with_example(() => {
    write_file("job/job.txt", small_example(l1: "use OLD#2  # the original coil"))
    write_file("job/stock.csv", concat([example_stock, "OLD,1 mH,0.4,2\nOLD#2,2.2 mH,0.6,2\n"]))
    expect run_command("job") == report("hash_in_pin")
  })
}

// In that encoding, each of these characters is one byte, which has its Unicode number.
fn windows_1252(text: Str) -> List<u8> { text.char_list().map(char => u8(Int(char))) }

test "ids in Windows-1252 are refused, and not read alike" with scenarios {
  with_example(() => {
    write_file("job/job.txt", windows_1252(small_example(l1: "use OLD½")))
    write_file("job/stock.csv", concat([example_stock, windows_1252("OLD¼,0.25 mH,0.2,2\n")]))
    problem = "the id OLD\u{fffd} has a character that can't be read, so retype it and save the file as UTF-8"
    expect run_command("job") == refused("job.txt:8: {problem}")
    write_file("job/job.txt", small_example(l1: "use OLD½"))
    expect run_command("job") == refused("stock.csv:53: {problem}")
  })
}

test "Windows-1252 is accepted in comments and ignored columns" with scenarios {
  stock = "id,value,resistance,count,Größe\nC010,1 uF,0.02,2,¼\nOLD#2,2.2 mH,0.6,2,1½"
  with_example(() => {
    write_file("job/job.txt", windows_1252("# ½\n{small_example(l1: "use OLD#2 #½")}#¼"))
    write_file("job/stock.csv", windows_1252(stock))
    expect run_command("job") == report("hash_in_pin")
  })
}

type Piece = digit | hash | quarter | half | old_quarter | old_half | replacement_mark
type Ending = List<Piece> where it.size <= 2

fn id_bytes(ending: [Piece]) -> List<u8> {
  concat([
    "OLD",
    ending.flat_map(piece => match piece {
      :digit => copy "2".bytes
      :hash => copy "#".bytes
      :quarter => copy "¼".bytes
      :half => copy "½".bytes
      :old_quarter => windows_1252("¼")
      :old_half => windows_1252("½")
      :replacement_mark => copy "\u{fffd}".bytes
    }),
  ])
}

fn is_readable(ending: [Piece]) -> Bool {
  not ending.any(piece => piece is :old_quarter | :old_half | :replacement_mark)
}

// The stock has a coil for each ending, and the first one's is 1 mH, the next 2 mH, and so on.
test "a pin gets the item whose id has the same bytes, or the job is refused" (
  pin: Ending,
  other: Ending,
  is_stocked: Bool,
  has_comment: Bool,
) with scenarios {
  var endings: List<Ending> = [[]]
  endings.push_unique(other)
  if is_stocked { endings.push_unique(pin) }
  var stock = copy "id,value,resistance,count\nC,1 uF,,2\n".bytes
  for index, ending in endings {
    stock += concat([id_bytes(ending), ",{index + 1} mH,0.2,2\n"])
  }

  job = small_example(l1: if has_comment { "use ID\t#2 OLD" } else { "use ID" })
    .replace("80 to 18000", "800 to 900")

  with_job(() => {
    for name in ["woofer", "tweeter"] { write_driver(name, impedance: "800 8 0\n900 8 0") }
    write_file("job/job.txt", job.bytes.replace("ID", id_bytes(pin)))
    write_file("job/stock.csv", stock)
    result = run_command("job")
    id = id_bytes(pin).utf8_lossy()
    if not (is_readable(pin) and is_readable(other)) {
      place = if is_readable(pin) { "stock.csv:4" } else { "job.txt:8" }
      expect result.exit_code == 2 and result.stdout == ""
      expect result.stderr.starts_with("crossover: {place}: ")
        and result.stderr.contains("as UTF-8")
    } else if endings.find(pin) is some(index) {
      expect result.stdout.contains(" {index + 1} mH ({id}, pinned)")
    } else {
      expect result == refused("job.txt:8: {id} isn't an id in stock.csv")
    }
  })
}

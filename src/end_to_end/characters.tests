// Files that aren't UTF-8, and names with awkward characters.
import server/scenarios
import ../main { run_job }
import ./expected { refused, report }
import ./jobs { Job, alike, example, first_order, three_outcomes }

// In that encoding, each of these characters is one byte, which has its Unicode number.
fn windows_1252(text: Str) -> List<u8> { text.char_list().map(char => u8(Int(char))) }

test "a Latin-1 comment is read, and control characters aren't printed" with scenarios {
  frd = concat(["* Phase in ", [u8(0xb0)], "\n50 90 0\n20000 90 0"])
  job = Job { ..three_outcomes, drivers: alike(frd) }
  text = job.text().replace("second", "\u{1b}[2J").replace("tweeter ", "\u{1b}t ")
  result = run_job(job, job_txt: text.bytes)
  expect result.exit_code == 0 and not result.stdout.contains("\u{1b}")
}

test "ids in Windows-1252 are refused, and not read alike" with scenarios {
  job = Job {
    ..example,
    layouts: [first_order(l1: "use OLD½")],
    stock: example.stock + windows_1252("OLD¼,0.25 mH,0.2,2\n"),
  }

  problem =
    "the id OLD\u{fffd} has a character that can't be read, so retype it and save the file as UTF-8"
  expect run_job(job, job_txt: windows_1252(job.text())) == refused("job.txt:9: {problem}")
  expect run_job(job) == refused("stock.csv:53: {problem}")
}

test "Windows-1252 is accepted in comments and ignored columns" with scenarios {
  job = Job {
    ..example,
    layouts: [first_order(l1: "use OLD#2 #½")],
    stock: windows_1252(
      "id,value,resistance,count,Größe\nC010,1 uF,0.02,2,¼\nOLD#2,2.2 mH,0.6,2,1½"
    ),
  }

  expect run_job(job, job_txt: windows_1252("# ½\n{job.text().trim_end()}#¼"))
    == report("hash_in_pin")
}

type Piece = digit | hash | quarter | half | old_quarter | old_half | replacement_mark
type Ending = List<Piece> where it.size <= 2

fn id_bytes(ending: [Piece]) -> List<u8> {
  concat([
    "OLD",
    ending.flat_map(piece => match piece {
      :digit => copy "2".bytes
      :hash => copy "#".bytes
      :quarter => copy "¼".bytes
      :half => copy "½".bytes
      :old_quarter => windows_1252("¼")
      :old_half => windows_1252("½")
      :replacement_mark => copy "\u{fffd}".bytes
    }),
  ])
}

fn is_readable(ending: [Piece]) -> Bool {
  not ending.any(piece => piece is :old_quarter | :old_half | :replacement_mark)
}

// The stock has a coil for each ending, and the first one's is 1 mH, the next 2 mH, and so on.
test "a pin gets the item whose id has the same bytes, or the job is refused" (
  pin: Ending,
  other: Ending,
  is_stocked: Bool,
  has_comment: Bool,
) with scenarios {
  var endings: List<Ending> = [[]]
  endings.push_unique(other)
  if is_stocked { endings.push_unique(pin) }
  var stock = copy "id,value,resistance,count\nC,1 uF,,2\n".bytes
  for index, ending in endings {
    stock += concat([id_bytes(ending), ",{index + 1} mH,0.2,2\n"])
  }

  // Its bands are narrow, to be quick.
  job = Job {
    ..example,
    flatten: "800 to 900 Hz",
    drivers: alike(zma: "800 8 0\n900 8 0"),
    layouts: [first_order(l1: if has_comment { "use ID\t#2 OLD" } else { "use ID" })],
    stock,
  }

  result = run_job(job, job_txt: job.text().bytes.replace("ID", id_bytes(pin)))
  id = id_bytes(pin).utf8_lossy()
  if not (is_readable(pin) and is_readable(other)) {
    place = if is_readable(pin) { "stock.csv:4" } else { "job.txt:9" }
    expect result.exit_code == 2 and result.stdout == ""
    expect result.stderr.starts_with("crossover: {place}: ") and result.stderr.contains("as UTF-8")
  } else if endings.find(pin) is some(index) {
    expect result.stdout.contains(" {index + 1} mH ({id}, pinned)")
  } else {
    expect result == refused("job.txt:9: {id} isn't an id in stock.csv")
  }
}

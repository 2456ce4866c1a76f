// Reads a job's folder.
import io
import ./bench { Bench, Driver }
import ./curve { Curve, Quantity }
import ./job { Job }
import ./layout { Layout }
import ./mistake { Mistake }
import ./stock { Item }

pub data Inputs { job: Job, bench: Bench, stock: List<Item>, has_tolerance_column: Bool }

// The message names the file.
pub data BadInput { message: Text }

const job_file = "job.txt"
const stock_file = "stock.csv"

// Each part that has a tolerance doubles the builds to judge.
const max_parts_with_tolerances = 16

pub fn load(folder: Path) -> Inputs {
  // The job, the stock and each driver's curves come from the files that should hold them.
  claim if succeeds {
    any read_file(_, name) returned text {
      name == job_file
        and result.job.obeys(text)
        and result.job.forgets_no_driver(text)
        and result.job.keeps_pins(text)
    }
  }

  claim if succeeds {
    any read_file(_, name) returned text {
      name == stock_file
        and stock.parse(text) returns listed
        and identical(result.stock, listed.items)
        and result.has_tolerance_column == listed.has_tolerance_column
    }
  }

  claim if succeeds {
    result.bench.drivers.size == result.job.drivers.size
      and every index, files in result.job.drivers {
        result.bench.drivers[index].name == files.name
          and (any read_curve(_, name, quantity) returned curve {
            name == files.loudness
              and quantity is :loudness
              and identical(result.bench.drivers[index].loudness, curve)
          })
          and any read_curve(_, name, quantity) returned curve {
            name == files.impedance
              and quantity is :impedance
              and identical(result.bench.drivers[index].impedance, curve)
          }
      }
  }

  claim if succeeds { result.bench.is_for(result.job) }
  claim if succeeds { result.bench.hides_little_sound(result.job) }

  job_text = read_file(folder, job_file)
  parsed = Job.parse(job_text) catch e { fail locate(job_file, e) }
  stock_text = read_file(folder, stock_file)
  listed = stock.parse(stock_text) catch e { fail locate(stock_file, e) }
  check_tolerances(parsed, listed.has_tolerance_column) catch e { fail locate(job_file, e) }
  for layout in parsed.layouts {
    check_pins(layout, listed.items) catch e { fail locate(job_file, e) }
  }

  drivers = parsed.drivers.map(files => Driver {
    name: files.name,
    loudness: read_curve(folder, files.loudness, :loudness),
    impedance: read_curve(folder, files.impedance, :impedance),
  })

  measured = Bench(parsed, drivers) catch e { fail locate(job_file, e) }
  Inputs {
    job: parsed,
    bench: measured,
    stock: listed.items,
    has_tolerance_column: listed.has_tolerance_column,
  }
}

// What a job may ask depends on whether the stock list has tolerances.
fn check_tolerances(job: Job, has_tolerance_column: Bool) {
  if job.max_gap is not none and not has_tolerance_column {
    fail Mistake { message: "`match` needs a tolerance column in {stock_file}" }
  }

  for layout in job.layouts {
    if has_tolerance_column and layout.parts.size > max_parts_with_tolerances {
      fail Mistake {
        message: "{layout.name} has {layout.parts.size} parts, and a layout can have at most "
          + "{max_parts_with_tolerances} when {stock_file} has a tolerance column",
      }
    }
  }
}

// Having too few of an item isn't a mistake. It only rejects that layout, like any other shortage.
fn check_pins(layout: Layout, items: [Item]) {
  for part in layout.parts {
    pin = part.pin else continue
    item = items.first_where(listed => listed.id == pin.id)
      else fail Mistake { line: pin.line, message: "{pin.id} isn't an id in {stock_file}" }
    if item.component.kind != part.kind {
      fail Mistake {
        line: pin.line,
        message: "{part.name} is a {part.kind.name}, but {pin.id} is a {item.component.kind.name}",
      }
    }
  }
}

fn read_curve(folder: Path, name: Str, quantity: Quantity) -> Curve {
  claim if succeeds {
    any read_file(_, file) returned text {
      file == name and Curve.parse(text, quantity) returns curve and identical(result, curve)
    }
  }

  text = read_file(folder, name)
  Curve.parse(text, quantity) catch e { fail locate(name, e) }
}

// Measuring programs often put a degree sign in their comments, in an older encoding than UTF-8, so
// such bytes are replaced and not refused. They can't pass for a digit, a unit or a stock id.
fn read_file(folder: Path, name: Str) -> Text {
  path = folder.inside(name)
    else fail BadInput { message: "{name} isn't a name inside the job's folder" }
  bytes = io.read(path) catch e { fail BadInput { message: e.unquoted() } }
  bytes.utf8_lossy()
}

fn locate(file: Str, mistake: Mistake) -> BadInput {
  place = if mistake.line is some(line) { "{file}:{line}" } else { "{file}" }
  BadInput { message: "{place}: {mistake.message}" }
}

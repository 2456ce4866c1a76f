// The stock list: which parts can be had, and how many of each.
import csv
import ./component { Component, Kind }
import ./mistake { Mistake }

// How far a part may be from its stated value, either way. `label` is as written, such as "2.5%".
pub data Tolerance { label: Text, percent: F64 } where 0.0 <= percent <= 50.0

// `label` is the value as the stock list spells it, such as "1.5 mH".
pub data Item {
  id: Text,
  label: Text,
  component: Component,
  count: Size,
  tolerance: Tolerance? = none,
}

// A list with no rows may still have the column, which decides what a job may ask and is told.
pub data Stock { items: List<Item>, has_tolerance_column: Bool }

// Whether any item has a tolerance, even of 0%. They all do if the list has that column.
pub fn have_tolerances(items: [Item]) -> Bool { items.any(item => item.tolerance is not none) }

data Row { id: Text, value: Text, resistance: F64?, count: Int }

Row is csv.Csv

// It isn't one of Row's fields, where an empty cell would look like a missing column.
const tolerance_column = "tolerance"

pub fn parse(text: Str) -> Stock {
  // So an item's count is all that there is of that id.
  claim if succeeds { has_unique_ids(result.items) }

  read_rows(text) catch e {
    match e {
      Mistake(mistake) => fail mistake
      csv.ParseError(error) => fail Mistake { line: error.line, message: "{error.kind.message()}" }
      csv.RecordError(error) => fail Mistake { message: "{error}" }
    }
  }
}

pub spec fn has_unique_ids(items: [Item]) -> Bool {
  every i in 0..items.size {
    every j in 0..i { items[j].id != items[i].id }
  }
}

fn read_rows(text: Str) -> Stock {
  claim if succeeds { has_unique_ids(result.items) }

  var reader = csv.named_reader(text, ','), items = List<Item>(), ids = Set<Text>()
  check_titles(reader.names, reader.line)
  reader.rename_columns(column_name)
  while reader.next() {
    invariant has_unique_ids(items) and every item in items { ids.has(item.id) }

    row = reader.decode<Row>(csv.RecordOptions { trim_cells: true })

    // A part that's listed twice could be counted twice.
    if ids.has(row.id) {
      fail Mistake { line: reader.line, message: "{row.id} is listed twice" }
    }

    ids.add(row.id)
    items.push(item_of(row, reader.get(tolerance_column), reader.line))
  }

  Stock { items, has_tolerance_column: reader.names.has(tolerance_column) }
}

fn column_name(title: Str) -> Text { title.trim().lower_ascii() }

// Unknown columns are ignored, so tolerances under another title would never be judged.
fn check_titles(titles: [Text], line: Int) {
  if titles.any(title => column_name(title) == tolerance_column) { return }
  lookalike = titles.first_where(title => column_name(title).contains("tol")) else return
  fail Mistake {
    line,
    message: "rename the column `{lookalike.trim()}`: to `{tolerance_column}` if it has the parts' "
      + "tolerances, or else to a title without `tol`",
  }
}

fn item_of(row: Row, tolerance_cell: Str?, line: Int) -> Item {
  if row.id.is_empty() { fail Mistake { line, message: "a part needs an id" } }
  check_id(row.id, line)
  count = Size.of(row.count) else fail Mistake { line, message: "the count is out of range" }
  (kind, value) = parse_value(row.value)
    else fail Mistake { line, message: "expected a value above 0, as in 1.5 mH, 4.7 uF or 3.3 ohm" }

  resistance = row.resistance else 0.0
  if resistance < 0.0 or not resistance.is_finite() {
    fail Mistake { line, message: "a resistance must be a number of ohms, and not negative" }
  }

  if kind is :coil and resistance == 0.0 {
    fail Mistake { line, message: "a coil needs the resistance of its wire" }
  }

  if kind is :resistor and resistance != 0.0 {
    fail Mistake { line, message: "a resistor's ohms go in the value column alone" }
  }

  tolerance = tolerance_cell.map(cell => parse_tolerance(cell.trim(), line))
  Item {
    id: row.id,
    label: row.value,
    component: Component { kind, value, resistance },
    count,
    tolerance,
  }
}

// Any bytes that aren't UTF-8 are read as this one mark, so two different ids could look alike.
pub fn check_id(id: Str, line: Int) {
  if id.contains("\u{fffd}") {
    fail Mistake {
      line,
      message: "the id {id} has a character that can't be read, so retype it and save the file as "
        + "UTF-8",
    }
  }
}

fn parse_tolerance(text: Str, line: Int) -> Tolerance {
  digits = text.skip(0, number_characters)
  if text[digits..] == "%" and text[..digits].to_float() is some(percent) and percent <= 50.0 {
    return Tolerance { label: text, percent }
  }

  fail Mistake { line, message: "expected a tolerance from 0% to 50%, as in 2.5%" }
}

// Returns the kind of part that a unit measures, and its size in henries, farads or ohms.
table unit(symbol: Str) -> (Kind, F64)? {
  "mH"                                       => (:coil, 1e-3)
  "uH" or "µH" or "μH"                       => (:coil, 1e-6)
  "uF" or "µF" or "μF"                       => (:capacitor, 1e-6)
  "nF"                                       => (:capacitor, 1e-9)
  "ohm" or "ohms" or "\u{3a9}" or "\u{2126}" => (:resistor, 1.0)
  else                                       => none
}

fn parse_value(text: Str) -> (Kind, F64)? {
  digits = text.skip(0, number_characters)
  (kind, scale) = try unit(text[digits..].trim())
  value = (try text[..digits].to_float()) * scale
  if value > 0.0 { (kind, value) } else { none }
}

const number_characters = ascii_set("0123456789.")

const header = "id,value,resistance,count\n"

fn refusal(text: Str) -> Text {
  _ = parse(text) catch e { return "{e.line else 0}: {e.message}" }
  "accepted"
}

test "reads each kind of part, and ignores columns that it doesn't need" {
  items = parse(
    "ID, Value, Resistance, Count, Shelf\nA, 2 mH, 0.4, 6, top\nB,4µF,,0,\nC,3.3 ohm,,3,"
  ).items
  expect items == [
    Item {
      id: "A",
      label: "2 mH",
      component: Component { kind: :coil, value: 2e-3, resistance: 0.4 },
      count: 6,
    },
    Item {
      id: "B",
      label: "4µF",
      component: Component { kind: :capacitor, value: 4e-6 },
      count: 0,
    },
    Item {
      id: "C",
      label: "3.3 ohm",
      component: Component { kind: :resistor, value: 3.3 },
      count: 3,
    },
  ]
}

test "units are scaled" {
  expect parse_value("500 uH") is some((:coil, henries)) and henries.is_near(5e-4, 1e-15)
  expect parse_value("470nF") is some((:capacitor, farads)) and farads.is_near(4.7e-7, 1e-18)
}

test "refuses a part that can't be used as it's written" {
  expect refusal(header + "A,1 uF,,2\nA,2 uF,,2") == "3: A is listed twice"
  expect refusal(header + ",1 uF,,2") == "2: a part needs an id"
  expect refusal(header + "A,1 uF,,-2") == "2: the count is out of range"
  expect refusal(header + "A,{each("4.7", "0 uF", "-1 uF", "1 MH", "uF")},,2")
    == "2: expected a value above 0, as in 1.5 mH, 4.7 uF or 3.3 ohm"
  expect refusal(header + "A,1 uF,{each("-0.1", "nan", "inf")},2")
    == "2: a resistance must be a number of ohms, and not negative"
  expect refusal(header + "A,1 mH,{each("", "0")},2")
    == "2: a coil needs the resistance of its wire"
  expect refusal(header + "A,1 ohm,1,2") == "2: a resistor's ohms go in the value column alone"
}

test "refuses a table that's malformed" {
  expect refusal(header + "A,1 uF,2") == "2: a row has a different number of cells than the header"
  expect refusal("id,value,resistance\nA,1 uF,2")
    == "0: count: there's no column with this name, on line 2"
}

const tolerance_header = "id,value,resistance,count, Tolerance\n"

test "a tolerance is kept as it's written" {
  (label, percent) = each(("0%", 0.0), ("2.50%", 2.5), ("50%", 50.0))
  expect parse("{tolerance_header}A,1 uF,,2, {label} ").items[0].tolerance
    == Tolerance { label, percent }
}

test "the column counts even if there are no rows" {
  expect parse(tolerance_header).has_tolerance_column and not parse(header).has_tolerance_column
}

test "with the column, every row needs a tolerance, even if none of it is in stock" {
  cell =
    each("", "0.05", "5", "%", "50.1%", "-1%", "-0%", "+5%", "5 %", "5%%", "1e1%", "nan%", "1.2.3%")
  expect refusal("{tolerance_header}A,1 uF,,2,5%\nB,1 uF,,0,{cell}")
    == "3: expected a tolerance from 0% to 50%, as in 2.5%"
}

type Pick = Int where 0 <= it <= 5
type Title = about_tolerance(Pick, Pick) | unrelated(Pick)

// Each has spaces around it, and `column` keeps it from repeating another.
fn Title.written(self, column: Size) -> Text {
  words = match self {
    :about_tolerance(spelling, context) => [
      "_", "_ (%)", "Part _", "%_", "_.", "±_s",
    ][context].replace("_", ["tol", "Tol", "TOL", "tolerence", "Toleranz", "tOlérance"][spelling])
    :unrelated(pick) => ["Shelf", "total", "T.O.L", "to l", "lot", "%"][pick]
  }

  " {words}{"'".repeat(column)} "
}

test "tolerances are read or refused, however their column is titled" (
  extras: [Title; 3],
  real_column: Pick?,
) {
  var titles = List.filled_by(3, column => extras[column].written(column))
  var cells = List.filled(3, "10%")
  if real_column is some(pick) {
    titles.insert(pick % 4, " TOLERANCE")
    cells.insert(pick % 4, "5%")
  }

  text = "id,value,resistance,count,{titles.join(",")}\nA,1 uF,,2,{cells.join(",")}"
  if real_column is not none {
    expect parse(text).items[0].tolerance?.percent == 5.0
  } else if extras.find_where(title => title is :about_tolerance(_, _)) is some(first) {
    expect refusal(text).starts_with("1: rename the column `{titles[first].trim()}`")
  } else {
    expect not parse(text).has_tolerance_column
  }
}

test "a column that needs renaming is refused even if there are no rows" {
  expect refusal("Tol,{header}").starts_with("1: rename the column `Tol`")
}

import ./statement

// Semicolons stand for line breaks.
fn parse(body: Str) -> Layout {
  statements = statement.split("layout trial\n" + body.replace(";", "\n"))
  Layout.parse(statements[0], statements[1..], ["low", "high"])
}

fn refusal(body: Str) -> Text {
  _ = parse(body) catch e { return "{e.line else 0}: {e.message}" }
  "accepted"
}

const direct = "connect low amp ground; connect high amp ground"

test "numbers the nodes, and puts the drivers in the job's order" {
  layout = parse("capacitor C1 amp t; connect high ground t; connect low amp ground")
  expect layout.nodes == ["ground", "amp", "t"]
  expect layout.parts == [Part { name: "C1", kind: :capacitor, ends: Ends { from: amp, to: 2 } }]
  expect layout.drivers == [Ends { from: amp, to: ground }, Ends { from: ground, to: 2 }]
}

test "a series crossover is a layout too" {
  expect refusal("connect high amp m; coil L1 amp m; connect low m ground; capacitor C1 m ground")
    == "accepted"
}

test "every driver is connected once, and every part has its own name" {
  expect refusal("connect low amp ground") == "1: trial doesn't connect high"
  expect refusal("{direct}; connect low amp ground") == "4: low is connected twice"
  expect refusal("connect mid amp ground") == "2: no driver is named mid"
  expect refusal("coil L amp a; resistor L a ground") == "3: two parts are named L"
  expect refusal("coil L amp amp") == "2: both ends are on the same node"
  expect refusal(each("diode D amp a", "coil L amp"))
    == "2: expected coil, capacitor, resistor or connect, and then a name and two nodes"
}

test "a node that carries no current is refused" {
  stray = each(
    "coil L amp x",                                                    // a loose end
    "coil L x y; capacitor C x y",                                     // an island
    "coil L x ground; capacitor C x ground",                           // a loop that's never driven
    "coil L amp x; capacitor C amp x",                                 // a loop with no way back
    "coil L amp a; coil M a ground; resistor R a x; capacitor C x a",  // a loop off the side
  )
  expect refusal("{direct}; {stray}") == "1: in trial, no current can flow through node x"
}

test "a part's line may end with a pin" {
  layout = parse("{direct}; coil L amp a use OLD  # the original; coil M a ground")
  expect layout.parts.map(part => part.pin) == [Pin { id: "OLD", line: 4 }, none]
}

test "a part, a node or a stock id may be named use" {
  layout = parse(
    "coil use amp use; coil L use ground use use; connect low use ground; connect high amp use"
  )
  expect layout.nodes == ["ground", "amp", "use"]
  expect layout.parts.map(part => part.pin) == [none, Pin { id: "use", line: 3 }]
}

test "a pin is the word use and one id, on a part's line" {
  expect refusal("coil L amp a use {each("", "# OLD", "OLD COIL", "A use B")}")
    == "2: expected just one stock id after `use`"
  expect refusal("connect low amp ground use {each("", "OLD", "A B")}")
    == "2: only a part can be pinned, so a connect line can't have `use`"
  expect refusal(
    each("coil L amp a OLD", "coil L amp a USE OLD", "coil L amp use OLD", "diode D amp a use OLD")
  ) == "2: expected coil, capacitor, resistor or connect, and then a name and two nodes"
}

test "a # is only kept in a pin's id" {
  (line, id) = each(
    ("coil L amp ground use A#", "A#"),
    ("coil L amp ground use A#2#3 #4", "A#2#3"),
    ("coil L amp ground use A #2", "A"),
    ("coil L amp ground#1 use A#2", "none"),
    ("coil L amp ground #use A#2", "none"),
    ("coil L amp use#1; coil M use ground#2", "none"),
  )
  expect (parse("{direct}; {line}").parts[0].pin?.id else "none") == id
  expect refusal("coil L amp a {each("use#2", "use #2", "use A# the original")}")
    == "2: expected just one stock id after `use`"
}

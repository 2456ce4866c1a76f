// A candidate layout: which parts and drivers are joined to which, with no values yet.
import ./component { Kind }
import ./statement { Statement }
import ./stock

// A position in a layout's `nodes`. Every layout starts with the amplifier's two terminals.
pub type Node = Size

pub const ground: Node = 0
pub const amp: Node = 1

// With normal polarity, a driver's + terminal is at `from`.
pub data Ends { from: Node, to: Node }

// The stock id that a part has to be, and the line of the job that says so.
pub data Pin { id: Text, line: Int }

pub data Part { name: Text, kind: Kind, ends: Ends, pin: Pin? = none }

pub fn Part.allows(self, id: Str) -> Bool {
  if @pin is some(pin) { pin.id == id } else { true }
}

// `drivers` is in the order that the job declares them.
pub type Layout {
  pub readonly name: Text,
  pub readonly nodes: List<Text> = ["ground", "amp"],
  pub readonly parts: List<Part> = [],
  pub readonly drivers: List<Ends> = [],
}

// If the line pins a part, the layout has a part of that name, and any such is pinned to that id.
pub spec fn Layout.keeps_pin(self, line: Statement) -> Bool {
  if line.words is [_, name, _, _, "use", id] {
    (any part in @parts { part.name == name }) and every part in @parts {
      if part.name == name { part.pin is some(pin) and pin.id == id }
    }
  }
}

const expected_line = "expected coil, capacitor, resistor or connect, and then a name and two nodes"

// `heading` is the line that says `layout NAME`, and `body` is the lines below it.
pub fn Layout.parse(heading: Statement, body: [Statement], driver_names: [Text]) -> Layout {
  // Any other line, such as a misplaced `protect`, is refused and not skipped.
  claim if succeeds {
    every line in body {
      line.words[0] is "connect" | "coil" | "capacitor" | "resistor"
    }
  }

  claim if succeeds { heading.words is [_, written] and result.name == written }
  claim if succeeds {
    every line in body { result.keeps_pin(line) }
  }

  [_, name] =
    heading.words else fail heading.mistake("expected `layout NAME`, with a one-word name")
  var layout = Layout { name }, connected = Map<Text, Ends>()
  for done, statement in body {
    invariant every line in body[..done] { layout.keeps_pin(line) }

    match statement.words {
      ["connect", driver, _, _] => {
        if not driver_names.has(driver) { fail statement.mistake("no driver is named {driver}") }
        if connected.has(driver) { fail statement.mistake("{driver} is connected twice") }
        connected[driver] = layout.add_ends(statement)
      }
      ["connect", _, _, _, "use", ..] =>
        fail statement.mistake("only a part can be pinned, so a connect line can't have `use`")
      [word, part_name, _, _, ..] if Kind.from_name(word) is some(kind) => {
        if layout.parts.any(part => part.name == part_name) {
          fail statement.mistake("two parts are named {part_name}")
        }

        pin = pin_of(statement)
        ends = layout.add_ends(statement)
        layout.parts.push(Part { name: part_name, kind, ends, pin })
      }
      else => fail statement.mistake(expected_line)
    }
  }

  for driver in driver_names {
    ends = connected.get(driver) else fail heading.mistake("{name} doesn't connect {driver}")
    layout.drivers.push(ends)
  }

  if layout.dead_end() is some(node) {
    fail heading.mistake("in {name}, no current can flow through node {layout.nodes[node]}")
  }

  layout
}

// Reads what follows a part's two nodes.
fn pin_of(statement: Statement) -> Pin? {
  match statement.words[4..] {
    [] => none
    ["use", id] => {
      stock.check_id(id, statement.line)
      Pin { id, line: statement.line }
    }
    ["use", ..] => fail statement.mistake("expected just one stock id after `use`")
    else => fail statement.mistake(expected_line)
  }
}

fn Layout.add_ends(edit self, statement: Statement) -> Ends {
  (from, to) = (statement.words[2], statement.words[3])
  if from == to { fail statement.mistake("both ends are on the same node") }
  Ends { from: @node_named(from), to: @node_named(to) }
}

fn Layout.node_named(edit self, name: Str) -> Node {
  if @nodes.find_where(node => node == name) is some(node) { return node }
  @nodes.push(name)
  @nodes.size - 1
}

// Finds a node that isn't on any path from amp to ground, which is usually a misspelled one. All of
// such a node's routes to the amplifier go through one other node, so each is blocked in turn.
fn Layout.dead_end(self) -> Node? {
  branches = @parts.map(part => part.ends) + @drivers
  for blocked in 0..@nodes.size {
    var reached = Set.of([blocked, ground, amp])
    var frontier = [ground, amp].filter(terminal => terminal != blocked)
    while frontier.pop() is some(node) {
      for ends in branches {
        if ends.from != node and ends.to != node { continue }
        other = if ends.from == node { ends.to } else { ends.from }
        if not reached.has(other) {
          reached.add(other)
          frontier.push(other)
        }
      }
    }

    for node in 0..@nodes.size {
      if not reached.has(node) { return node }
    }
  }

  none
}

// Solves a crossover at one frequency at a time, with the amplifier putting out one volt.
//
// The inner nodes are removed one by one, with the star-mesh transform, until a single admittance
// joins amp to ground. That works for any layout. Unlike a nodal matrix, it never subtracts one
// large admittance from another, so a near short beside a large resistor loses no accuracy.
import ./complex { Complex }
import ./component { Component }
import ./layout { Ends, Layout, Node, amp, ground }

pub type Circuit {
  layout: read Layout,
  components: List<Component>,
  links: List<Complex>,  // The admittance between each pair of nodes. See `link`.
  volts: List<Complex>,
}

const first_inner_node = 2

// There's a component for each of the layout's parts, in order.
pub fn Circuit.new(layout: Layout, take components: List<Component>) -> Circuit {
  require components.size == layout.parts.size

  nodes = layout.nodes.size
  var volts = List.filled(nodes, complex.zero)
  volts[amp] = complex.one
  Circuit { layout, components, links: List.filled(link(nodes, 0), complex.zero), volts }
}

// Returns the position in `links` for two nodes, where `higher > lower`.
fn link(higher: Node, lower: Node) -> Int { higher * (higher - 1) / 2 + lower }

// `loads` has each driver's admittance at this frequency.
pub fn Circuit.solve(edit self, hz: F64, loads: [Complex]) {
  @links.fill(complex.zero)
  for index, part in @layout.parts {
    join(edit @links, part.ends, @components[index].admittance(hz))
  }

  for index, ends in @layout.drivers { join(edit @links, ends, loads[index]) }

  for node in reverse first_inner_node..@volts.size { remove_node(edit @links, node) }

  for node in first_inner_node..@volts.size {
    var volts = complex.zero
    for other in amp..node { volts += @links[link(node, other)] * @volts[other] }
    @volts[node] = volts
  }
}

fn join(edit links: [Complex], ends: Ends, admittance: Complex) {
  links[link(max(ends.from, ends.to), min(ends.from, ends.to))] += admittance
}

// Replaces the highest remaining node's links by links among its neighbors. A node's voltage is a
// weighted mean of its neighbors', and the weights are left where its links were.
fn remove_node(edit links: [Complex], node: Node) {
  var total = complex.zero
  for other in 0..node { total += links[link(node, other)] }
  per_total = total.inverse()

  for higher in reverse 0..node {
    if links[link(node, higher)] == complex.zero { continue }
    weight = links[link(node, higher)] * per_total
    for lower in 0..higher {
      links[link(higher, lower)] += weight * links[link(node, lower)]
    }

    links[link(node, higher)] = weight
  }
}

// What the amplifier sees, at the frequency that was last solved.
pub fn Circuit.impedance(self) -> Complex { @links[link(amp, ground)].inverse() }

// The voltage across a driver with normal polarity, at the frequency that was last solved.
pub fn Circuit.drive(self, driver: Size) -> Complex {
  ends = @layout.drivers[driver]
  @volts[ends.from] - @volts[ends.to]
}

import math { tau }
import ./component { Kind }
import ./samples { capacitor, coil, layout_of, resistor }

const eight_ohms = Complex { re: 0.125, im: 0.0 }

fn is_close(a: Complex, b: Complex) -> Bool { (a - b).magnitude() <= 1e-9 * b.magnitude() }

test "a first-order crossover, series or parallel, sums to the input and is a constant load" {
  layout = layout_of(
    each(
      "coil L amp w; connect woofer w ground; capacitor C amp t; connect tweeter t ground",
      "coil L amp m; connect tweeter amp m; capacitor C m ground; connect woofer m ground",
    )
  )
  var circuit = Circuit(layout, [coil(8.0 / (tau * 2000.0)), capacitor(1.0 / (8.0 * tau * 2000.0))])
  for hz in [20.0, 700.0, 15000.0, 2000.0] {
    circuit.solve(hz, [eight_ohms, eight_ohms])
    expect is_close(circuit.impedance(), Complex { re: 8.0, im: 0.0 })
    expect is_close(circuit.drive(0) + circuit.drive(1), complex.one)
  }

  expect is_close(circuit.drive(0), Complex { re: 0.5, im: -0.5 })
  expect is_close(circuit.drive(1), Complex { re: 0.5, im: 0.5 })
}

test "a near short loses no accuracy" {
  layout = layout_of("resistor A amp a; resistor B a b; connect woofer b ground", ["woofer"])
  var circuit = Circuit(layout, [resistor(each(1e-18, 2.0)), resistor(1e-18)])
  circuit.solve(100.0, [eight_ohms])
  expect is_close(circuit.impedance(), Complex { re: 8.0 + circuit.components[0].value, im: 0.0 })
}

type Spot = Int where 0 <= it <= 5
data Branch { from: Spot, to: Spot, kind: Kind, size: u8 }

// Only one set of voltages obeys Kirchhoff's current law, so this checks the whole solution.
test "any mesh obeys Kirchhoff's current law" (branches: List<Branch>, pitch: u8) {
  names = ["amp", "a", "b", "c", "d", "ground"]
  chain = List.filled_by(4, i => Branch { from: i, to: i + 1, kind: :resistor, size: 90 })
  var body = "connect woofer d ground", components = List<Component>()
  for index, branch in chain + branches.filter(branch => branch.from != branch.to) {
    body.add("; {branch.kind.name} P{index} {names[branch.from]} {names[branch.to]}")
    scale = match branch.kind {
      :coil => 2e-5
      :capacitor => 2e-7
      :resistor => 0.1
    }

    components.push(Component {
      kind: branch.kind,
      value: scale * (F64(branch.size) + 1.0),
      resistance: 0.1,
    })
  }

  layout = layout_of(body, ["woofer"])
  hz = 20.0 * (F64(pitch) / 25.0).exp2()
  load = Complex.polar(0.1, -40.0)
  var circuit = Circuit(layout, components)
  circuit.solve(hz, [load])

  var admittances = [(layout.drivers[0], load)].list()
  for index, part in layout.parts {
    admittances.push((part.ends, components[index].admittance(hz)))
  }

  var leaving = List.filled(layout.nodes.size, complex.zero)
  for (ends, admittance) in admittances {
    current = (circuit.volts[ends.from] - circuit.volts[ends.to]) * admittance
    leaving[ends.from] += current
    leaving[ends.to] -= current
  }

  expect circuit.volts[ground] == complex.zero and circuit.volts[amp] == complex.one
  expect leaving[2..].all(current => current.magnitude() < 1e-11)
  expect is_close(circuit.impedance(), leaving[amp].inverse())
}

// Coils, capacitors and resistors, as a circuit sees them.
import math { tau }
import ./complex { Complex }

pub type Kind = coil | capacitor | resistor

// `value` is in henries, farads or ohms. `resistance` is in series with it: a coil's wire, or a
// capacitor's ESR.
pub data Component { kind: Kind, value: F64, resistance: F64 = 0.0 }

// In siemens.
pub fn Component.admittance(self, hz: F64) -> Complex {
  impedance = match @kind {
    :coil => Complex { re: @resistance, im: tau * hz * @value }
    :capacitor => Complex { re: @resistance, im: -1.0 / (tau * hz * @value) }
    :resistor => Complex { re: @resistance + @value, im: 0.0 }
  }

  impedance.inverse()
}

test "each kind has its textbook impedance at 1 kHz" {
  coil = Component { kind: :coil, value: 1e-3, resistance: 0.4 }.admittance(1000.0).inverse()
  expect coil.re.is_near(0.4, 1e-9) and coil.im.is_near(6.2832, 1e-4)
  capacitor =
    Component { kind: :capacitor, value: 1e-5, resistance: 0.1 }.admittance(1000.0).inverse()
  expect capacitor.re.is_near(0.1, 1e-9) and capacitor.im.is_near(-15.9155, 1e-4)
  expect Component { kind: :resistor, value: 4.0 }.admittance(1000.0)
    == Complex { re: 0.25, im: 0.0 }
}

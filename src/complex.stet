// Complex numbers, for voltages, admittances and sound pressures that have a phase.

pub data Complex { re: F64, im: F64 }

pub Complex is vector

pub const zero = Complex { re: 0.0, im: 0.0 }
pub const one = Complex { re: 1.0, im: 0.0 }

pub fn Complex.polar(magnitude: F64, degrees: F64) -> Complex {
  angle = degrees.to_radians()
  Complex { re: magnitude * angle.cos(), im: magnitude * angle.sin() }
}

pub fn Complex.times(self, other: Complex) -> Complex {
  Complex { re: @re * other.re - @im * other.im, im: @re * other.im + @im * other.re }
}

pub fn Complex.inverse(self) -> Complex {
  Complex { re: @re, im: -@im } * (1.0 / @squared_magnitude())
}

pub fn Complex.magnitude(self) -> F64 { @squared_magnitude().sqrt() }

// The magnitude as a level, where 1 is 0 dB and 10 is 20 dB.
pub fn Complex.decibels(self) -> F64 { 10.0 * @squared_magnitude().log10() }

fn Complex.squared_magnitude(self) -> F64 { @re * @re + @im * @im }

test "arithmetic" {
  z = Complex { re: 3.0, im: 4.0 }
  expect z * Complex { re: 1.0, im: -2.0 } == Complex { re: 11.0, im: -2.0 }
  expect z.magnitude() == 5.0
  expect (z * z.inverse() - one).magnitude() < 1e-15
  expect (z * 2.0).decibels().is_near(20.0, 1e-12)
  expect (Complex.polar(2.0, 90.0) - Complex { re: 0.0, im: 2.0 }).magnitude() < 1e-15
}

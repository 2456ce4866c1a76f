// Inputs that several modules' tests share.
import ./bench { Bench, Driver }
import ./component { Component }
import ./curve { Curve }
import ./job { Job }
import ./layout { Layout }
import ./statement
import ./stock { Item }

// Small numbers, from which tests draw a job's figures.
pub type Step = Int where 1 <= it <= 12
pub type Count = Int where 1 <= it <= 4

// Semicolons stand for line breaks.
pub fn layout_of(
  body: Str,
  drivers: [Text] = ["woofer", "tweeter"],
  name: Str = "trial",
) -> Layout {
  statements = statement.split("layout {name}\n" + body.replace(";", "\n"))
  Layout.parse(statements[0], statements[1..], drivers)
}

// The texts are those of an FRD and a ZMA file, with semicolons for line breaks.
pub fn driver_of(name: Str, loudness: Str, impedance: Str) -> Driver {
  Driver {
    name,
    loudness: Curve.parse(loudness.replace(";", "\n"), :loudness),
    impedance: Curve.parse(impedance.replace(";", "\n"), :impedance),
  }
}

// A driver that's 90 dB loud and a plain 8 ohms, from 20 Hz to 20 kHz.
pub fn ideal(name: Str) -> Driver { driver_of(name, "20 90 0; 20000 90 0", "20 8 0; 20000 8 0") }

// An ideal woofer, but for one measurement of 2 ohms at 50.02 Hz, which any sweep steps over.
pub fn woofer_with_narrow_dip() -> Driver {
  driver_of("woofer", "20 90 0; 20000 90 0", "20 8 0; 50.01 8 0; 50.02 2 0; 50.03 8 0; 20000 8 0")
}

// `settings` are lines of a job file, with semicolons for line breaks. The woofer is unprotected.
pub fn bench_of(
  settings: Str,
  woofer: Driver = ideal("woofer"),
  tweeter: Driver = ideal("tweeter"),
) -> Bench {
  text = "driver woofer - woofer.zma; driver tweeter - tweeter.zma; "
    + "unprotected woofer; {settings}; "
    + "layout bare; connect woofer amp ground; connect tweeter amp ground"
  Bench(Job.parse(text.replace(";", "\n")), [woofer, tweeter])
}

pub fn coil(henries: F64, resistance: F64 = 0.0) -> Component {
  Component { kind: :coil, value: henries, resistance }
}

pub fn capacitor(farads: F64) -> Component { Component { kind: :capacitor, value: farads } }
pub fn resistor(ohms: F64) -> Component { Component { kind: :resistor, value: ohms } }

pub const first_order =
  "coil L1 amp w; connect woofer w ground; capacitor C1 amp t; connect tweeter t ground"

pub const second_order = "coil L1 amp w; capacitor C1 w ground; connect woofer w ground; "
  + "capacitor C2 amp t; coil L2 t ground; connect tweeter t ground"

// The rows have an id, a value, a resistance and a count, with semicolons for line breaks.
pub fn stock_of(rows: Str) -> List<Item> {
  stock.parse("id,value,resistance,count\n" + rows.replace(";", "\n")).items
}

// The same, with a tolerance at the end of each row.
pub fn stock_with_tolerances(rows: Str) -> List<Item> {
  stock.parse("id,value,resistance,count,tolerance\n" + rows.replace(";", "\n")).items
}

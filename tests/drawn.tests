// Steel and fields for the tests that generate their inputs.
import wireguide { Config }
import wireguide/simulator { Steel }

pub data AnyStrip {
  y: Int where -300 <= it <= 300,
  length: Int where 50 <= it <= 10_000,
  eddy_percent: Int where 0 <= it <= 100,
  magnetic_percent: Int where -100 <= it <= 100,
}

pub fn AnyStrip.at(self, x: F64) -> Steel {
  Steel {
    x,
    y: F64(@y),
    length: F64(@length),
    eddy_share: F64(@eddy_percent) / 100.0,
    magnetic_share: F64(@magnetic_percent) / 100.0,
  }
}

pub data AnyField {
  known: u32 where 500 <= it <= 10_000,
  percent: Int where 50 <= it <= 200,  // The real strength, against the known one.
}

pub fn AnyField.config(self) -> Config { Config { wire_strength: @known } }

// So many percent of the known strength.
pub fn AnyField.strength(self, percent: Int) -> F64 { F64(@known) * F64(percent) / 100.0 }

// Geometry is worked out in floats, in millimeters. Whatever is judged is first rounded to whole
// nanometers, so that a verdict never hangs on a float's last bit.

// A length as drawings and reports write it.
pub type Millimeters = Decimal(4)

pub type Tolerance = Millimeters where it > 0, "must be above 0"

// Within 100 meters of the origin, a float resolves far less than a nanometer.
pub type Coordinate = F64 where -100_000.0 <= it <= 100_000.0, "must be from -100000 to 100000"

pub const nanometer = 1e-6

// The nanometers in the last decimal place of a Millimeters.
pub const last_place = 100

pub fn nanometers(millimeters: F64) -> Int {
  // It's the nearest one, for any length up to a kilometer.
  claim if millimeters.abs() <= 1e6 { (F64(result) - millimeters * 1e6).abs() <= 0.501 }

  (millimeters * 1e6).round().to_int() else panic("lengths are bounded by the coordinates' range")
}

// Compares to the nearest nanometer, so that a length that's right on its limit isn't under it.
pub fn is_under(millimeters: F64, limit: F64) -> Bool { limit - millimeters > nanometer / 2.0 }

// For a deviation or a largest diameter, which a report must never understate.
pub fn rounded_up(nanometers: Int) -> Millimeters {
  claim nanometers <= result.units * 100 < nanometers + 100

  Millimeters.units(nanometers.ceil_div(last_place))
}

// For a smallest diameter, which a report must never overstate.
pub fn rounded_down(nanometers: Int) -> Millimeters {
  claim nanometers - 100 < result.units * 100 <= nanometers

  Millimeters.units(nanometers.floor_div(last_place))
}

// For a figure that isn't judged, such as a least-squares diameter.
pub fn rounded(millimeters: F64) -> Millimeters {
  Millimeters.from_float(millimeters, :half_even)
    else panic("lengths are bounded by the coordinates' range")
}

test rounded_up {
  0      => 0
  1      => 0.0001
  50_000 => 0.05
  50_001 => 0.0501
}

test rounded_down {
  -1     => -0.0001
  99     => 0
  50_000 => 0.05
  49_999 => 0.0499
}

expect nanometers(0.1 + 0.2) == 300_000
expect nanometers(-0.0000014) == -1
expect not is_under(1.4 - 0.4, 1.0)
expect is_under(0.999999, 1.0)
expect rounded(-0.00004).text() == "0.0000"
expect rounded(11.99996).text() == "12.0000"

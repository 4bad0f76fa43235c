// Rounds and writes lengths for a report. Nothing is judged on these figures. Each length is given
// in units of 0.0001 mm, since a tolerance with its bonus can be too large for a Millimeters.

pub type Decimals = Int where 3 <= it <= 4, "must be 3 or 4"

// Returns the length in units of the last place that's shown.
pub fn rounded(units: i128, decimals: Decimals) -> i128 {
  claim if decimals == 4 { result == units }

  // It's the nearest, and a half goes away from zero.
  claim if decimals == 3 {
    if units >= 0 { -5 < result * 10 - units <= 5 } else { -5 <= result * 10 - units < 5 }
  }

  if decimals == 4 { return units }
  units.div_round(10, :half_up) else panic("a tenth always fits")
}

// Whether `high` is over `low`, but would read the same.
pub fn hides_excess(high: i128, low: i128, decimals: Decimals) -> Bool {
  high > low and rounded(high, decimals) == rounded(low, decimals)
}

pub fn text(units: i128, decimals: Decimals) -> Text {
  shown = rounded(units, decimals)
  (sign, per_millimeter) = (if shown < 0 { "-" } else { "" }, (10).pow(decimals))
  "{sign}{shown.abs() / per_millimeter}.{Int(shown.abs() % per_millimeter).zero_pad(decimals)}"
}

// For an offset, which has a sign unless it reads as nothing.
pub fn signed_text(units: i128, decimals: Decimals) -> Text {
  if rounded(units, decimals) > 0 { "+{text(units, decimals)}" } else { text(units, decimals) }
}

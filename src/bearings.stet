// Finds the gaps and the bunches among points around a center. Angles are whole billionths of a
// degree, so that the search is exact.
import vectors { Vec2, vec2 }

const degree = 1_000_000_000
const quarter_turn = 90 * degree
const full_turn = 360 * degree

// A direction from the center, counterclockwise from the x axis.
pub type Bearing = Int where 0 <= it < full_turn

// How far it is from one bearing on to another. It's a full turn back to the same one.
spec fn turn(from: Int, to: Int) -> Int {
  if to > from { to - from } else { to - from + full_turn }
}

// From each bearing, another comes within this many degrees, to the nearest degree.
pub spec fn has_no_gap_over(bearings: [Bearing], degrees: Int) -> Bool {
  bearings.size > 0 and every from in bearings {
    any to in bearings { turn(from, to) < degrees * degree + degree / 2 }
  }
}

// Four equal sectors, a quarter turn apart, hold every bearing. One begins at `start`, and each is
// at most this many degrees wide, to the nearest degree.
spec fn sectors_hold(bearings: [Bearing], start: Int, degrees: Int) -> Bool {
  every each in bearings {
    (each - start).floor_mod(quarter_turn) < degrees * degree + degree / 2
  }
}

pub spec fn fit_four_sectors(bearings: [Bearing], degrees: Int) -> Bool {
  any start: Int { sectors_hold(bearings, start, degrees) }
}

// Wherever four bearings are, they leave too wide a gap or else they're bunched. So no number of
// touches at them gets past both rules.
pub proof fn four_are_never_enough(bearings: [Bearing], four: [Bearing; 4]) {
  require every each in bearings {
    each == four[0] or each == four[1] or each == four[2] or each == four[3]
  }

  claim not has_no_gap_over(bearings, 90) or fit_four_sectors(bearings, 20)

  prove if has_no_gap_over(bearings, 90) { sectors_hold(bearings, bearings[0] - 10 * degree, 20) }
}

pub fn of(position: Vec2<F64>) -> Bearing {
  angle = position.y.atan2(position.x).to_degrees() * F64(degree)
  (angle.round().to_int() else panic("an angle is finite")).floor_mod(full_turn)
}

// The widest angle that has no bearing in it, to the nearest degree.
pub fn widest_gap(bearings: [Bearing]) -> Int {
  // No gap is missed, and none is overstated.
  claim if bearings.is_empty() { result == 360 } else { has_no_gap_over(bearings, result) }
  claim not has_no_gap_over(bearings, result - 1)

  sorted = bearings.sorted()
  (some(first), some(last)) = (sorted.first(), sorted.last()) else return 360
  var widest = first + full_turn - last
  for i in 1..sorted.size {
    invariant first + full_turn - last <= widest <= full_turn
    invariant every from in sorted[..i] {
      from == sorted[i - 1] or any to in sorted { from < to <= from + widest }
    }

    invariant any from in sorted {
      every to in sorted { turn(from, to) >= widest }
    }

    widest = max(widest, sorted[i] - sorted[i - 1])
  }

  (widest + degree / 2) / degree
}

pub fn are_bunched(bearings: [Bearing], degrees: Int) -> Bool {
  require 0 <= degrees < 45
  claim result == fit_four_sectors(bearings, degrees)

  // Whole quarter turns bring each bearing as near to the first as they can.
  first = bearings.first() else return true
  offsets = bearings.map(each => (each - first + quarter_turn / 2).floor_mod(quarter_turn))
  (some(low), some(high)) = (offsets.min(), offsets.max()) else panic("there are bearings")

  // The narrowest sectors start at the lowest of these.
  spec start = first + low - quarter_turn / 2
  prove if high - low < degrees * degree + degree / 2 { sectors_hold(bearings, start, degrees) }
  high - low < degrees * degree + degree / 2
}

test of {
  vec2(2.0, 0.0)   => 0
  vec2(3.0, 3.0)   => 45_000_000_000
  vec2(-1.0, 0.0)  => 180_000_000_000
  vec2(-1.0, -0.0) => 180_000_000_000
  vec2(0.0, -5.0)  => 270_000_000_000
}

expect of(vec2(1.0, -1e-15)) == 0
expect widest_gap([]) == 360
expect widest_gap([7, 7]) == 360
expect widest_gap([200 * degree, 10 * degree, 100 * degree]) == 170
expect are_bunched([350 * degree, 100 * degree + degree / 2 - 1, 180 * degree], 20)
expect not are_bunched([350 * degree, 100 * degree + degree / 2, 180 * degree], 20)

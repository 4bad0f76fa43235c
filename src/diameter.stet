// Measures a hole's or a boss's diameter at each of its points.
import ./axis { Axis }
import ./band { Contacts }
import ./drawing { Limits, Material, Side }
import ./length { Millimeters }
import ./probe { Point }
import ./round { Round }

// These are rounded outward, as a report shows them.
pub data Diameters { smallest: Millimeters, largest: Millimeters, contacts: Contacts }

// The diameter that one point gives, in nanometers.
pub fn at(point: Point, around: Axis, side: Side, probe_radius: F64) -> Int {
  length.nanometers(2.0 * (around.distance(point.center) - probe_radius * side.outward))
}

pub fn measure(fitted: Round, side: Side, probe_radius: F64) -> Diameters {
  // Rounding hides no point, and adds less than a last place.
  claim every point in fitted.band.points {
    result.smallest.units * 100
      <= at(point, fitted.axis, side, probe_radius)
      <= result.largest.units * 100
  }

  claim any point in fitted.band.points {
    at(point, fitted.axis, side, probe_radius) < result.smallest.units * 100 + 100
  }

  claim any point in fitted.band.points {
    at(point, fitted.axis, side, probe_radius) > result.largest.units * 100 - 100
  }

  claim band.around(fitted.axis, fitted.band.points).is_set_by(result.contacts)

  points = fitted.band.points
  sizes = points.map(point => at(point, fitted.axis, side, probe_radius))
  (some(least), some(greatest)) = (sizes.min(), sizes.max()) else panic("there are points")

  // The feature's own band has another axis, so its contacts may be other points.
  contacts = band.around(fitted.axis, points).contacts()
  Diameters { smallest: length.rounded_down(least), largest: length.rounded_up(greatest), contacts }
}

pub fn Diameters.are_within(self, limits: Limits) -> Bool {
  limits.min <= @smallest and @largest <= limits.max
}

// What a position's tolerance grows by. A hole has the most material around it when it's smallest,
// and a boss when it's largest.
pub fn Diameters.bonus(self, limits: Limits, material: Material, side: Side) -> Millimeters {
  spec earned = if (material == :maximum) == (side == :hole) {
    @smallest.units - limits.min.units
  } else {
    limits.max.units - @largest.units
  }

  claim result.units == max(0, min(earned, limits.max.units - limits.min.units))

  (low, high): (Millimeters, Millimeters) = (limits.min, limits.max)
  match (material, side) {
    (:maximum, :hole) | (:least, :boss) => @smallest.clamp(low, high) - low
    (:maximum, :boss) | (:least, :hole) => high - @largest.clamp(low, high)
  }
}

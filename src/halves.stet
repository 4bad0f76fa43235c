// Splits a cylinder's points into the two halves of its depth.
import ./axis { Axis }
import ./bearings
import ./geometry { Basis, Vector }
import ./length
import ./probe { Point }
import ./thresholds
import ./weighing { Touch }

// The points near the middle are in both halves. `depth` is how far they all extend along the axis.
pub type Halves {
  pub readonly lower: List<Point>,
  pub readonly upper: List<Point>,
  pub readonly depth: F64,
  middle: Middle,
}

// The slab that's near the middle. It reaches `overlap` to each side of `height` along the axis.
pub type Middle { axis: Axis, height: F64, overlap: F64 }

type Level = below | near | above

fn Middle.level_of(self, position: Vector) -> Level {
  height = @axis.locate(position).z
  if height < @height - @overlap { return :below }
  if height > @height + @overlap { :above } else { :near }
}

pub fn split(around: Axis, points: [Point]) -> Halves {
  heights = points.map(point => around.locate(point.center).z)
  (some(low), some(high)) = (heights.min(), heights.max()) else panic("there are points")

  // Evenly spaced rings can lie right on the overlap's edges, and rounding mustn't shut them out.
  overlap = (high - low) * thresholds.shared_depth + length.nanometer
  middle = Middle { axis: around, height: (low + high) / 2.0, overlap }
  Halves {
    lower: points.filter(point => middle.level_of(point.center) != :above),
    upper: points.filter(point => middle.level_of(point.center) != :below),
    depth: high - low,
    middle,
  }
}

// Where to look for a ring that fills both halves alone. That's square to the fitted axis, but the
// fit may have leaned already, to make an oval ring look round. So it's also in the ring's own
// least-squares plane.
pub fn Halves.ring_places(self, touches: [Touch]) -> List<Middle> {
  as_fitted = @middle.turned(@middle.axis.basis)
  shared = touches.filter(touch => as_fitted.level_of(touch.center) == :near)
  if shared.is_empty() { return [] }

  upright = @middle.turned(weighing.principal_axes(shared))
  if upright.axis.is_plausible(touches) { [as_fitted, upright] } else { [as_fitted] }
}

// A slab with the same center, around an axis that runs along `basis.w`.
fn Middle.turned(self, basis: Basis) -> Middle {
  origin = @axis.origin + @axis.basis.w * @height
  Middle { ..self, axis: Axis { ..@axis, origin, basis }, height: 0.0 }
}

// If the slab holds just one ring, it's up to the other points to keep the axis upright.
pub fn Middle.lets_axis_lean(self, points: [Point]) -> Bool {
  shared = points.filter(point => @level_of(point.center) == :near)
  heights = shared.map(point => @axis.locate(point.center).z)
  (some(bottom), some(top)) = (heights.min(), heights.max()) else return false
  is_one_ring = length.is_under(top - bottom, max(thresholds.min_spread, @overlap))
  is_one_ring and is_in_one_plane(@axis, points.filter(point => @level_of(point.center) != :near))
}

// Whether the points lie near one plane through the axis, on either side of the axis.
fn is_in_one_plane(around: Axis, points: [Point]) -> Bool {
  across = points.map(point => around.locate(point.center).xy())
  gap = bearings.widest_gap((across + across.map(each => -each)).map(bearings.of))
  gap >= 180 - 2 * thresholds.one_plane_degrees
}

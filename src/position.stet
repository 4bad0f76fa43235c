// Measures how far an axis is from where the drawing puts it.
import ./axis { Axis }
import ./drawing { Position }
import ./frame { Frame }
import ./geometry { Vector }
import ./length
import ./problem { Problem }
import ./thresholds

// A circle only has a center. A cylinder is judged at whichever end is farther off.
pub type Place = center | from_end | to_end

// The offset is in the drawing's coordinates, and square to the drawing's axis.
pub data Displacement { place: Place, offset: Vector }

// A position tolerance is the diameter of a zone around the drawing's axis.
pub fn Displacement.nanometers(self) -> Int { length.nanometers(2.0 * @offset.length()) }

// Fails with a `Problem` if the axis can't be the one that the drawing means.
pub fn measure(fitted: Axis, position: Position, frame: Frame) -> Displacement {
  (from, to) = position.ends()
  intended = geometry.unit(to - from)
  center = frame.locate(fitted.origin)
  direction = frame.turn(fitted.basis.w)

  angle = geometry.whole_degrees(geometry.degrees_between(direction, intended))
  lean = min(angle, 180 - angle)
  if lean > thresholds.max_lean_degrees { fail Problem.leaning(lean) }

  depth = (center - from).dot(intended)
  if length.is_under(depth, 0.0) or length.is_under((to - from).length(), depth) {
    fail Problem.beyond_ends
  }

  offset = center - from - intended * depth
  if fitted.is_circle() { return Displacement { place: :center, offset } }

  // The axis is followed out to the drawing's ends, since a fastener has to pass all the way.
  drift = direction / direction.dot(intended) - intended
  at_from = Displacement { place: :from_end, offset: offset - drift * depth }
  at_to = Displacement { place: :to_end, offset: at_from.offset + drift * (to - from).length() }
  if at_to.nanometers() > at_from.nanometers() { at_to } else { at_from }
}

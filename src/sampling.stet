// The rules on whether a feature's points are good enough to judge it by.
import math { pi }
import ./geometry { Basis, Vector }
import ./length
import ./probe { Point }
import ./weighing { Touch }

pub type Problem =
  | too_few_points(found: Int, needed: Int)
  | along_a_line
  | gap(degrees: Int)
  | at_one_depth
  | gap_in_one_half(degrees: Int)
  | free_to_lean
  | bunched
  | bunched_in_one_half
  | two_axes
  | too_shallow
  | wrong_direction(lines: List<Int>)
  | ball_too_large
  | out_of_square(degrees: Int)
  | leaning(degrees: Int)
  | beyond_ends

// Twice what the shape would fit exactly, so that an error of form has room to show.
pub const points_for_plane = 6
pub const points_for_circle = 6
pub const points_for_cylinder = 10

pub const max_gap_degrees = 90

// Points in four sectors this narrow, a quarter turn apart, can't tell three lobes from a shift.
pub const bunch_degrees = 20

// A point within this fraction of a cylinder's probed depth of its middle counts in both halves.
pub const shared_depth = 1.0 / 20.0

// Points this near one plane through an axis barely resist its leaning out of that plane.
pub const one_plane_degrees = 10

// No machined face is this far off, so its points or its datum are mislabeled.
pub const max_out_of_square_degrees = 5

// Past this, an axis runs more across the drawing's axis than along it.
pub const max_lean_degrees = 45

// The least that points have to spread across a plane, or along a cylinder.
pub const min_spread = 1.0

// A face's least breadth is found to within this, which is a report's last place.
const breadth_precision = 0.0001

// No surface is over 55° from the nearest axis of the machine, so a direction may be that rough.
const max_direction_degrees = 60.0

pub fn check_count(touches: [Touch], needed: Int) {
  claim if succeeds { touches.size >= needed }

  found = weighing.count(touches)
  if found < needed { fail Problem.too_few_points(found, needed) }
}

// A plane could turn freely about a line of points, until any bow in the line was hidden.
pub fn check_breadth(centers: [Vector], principal: Basis) {
  longest = geometry.span(centers, principal.u)
  needed = max(min_spread, longest / 100.0)

  // A square grid's principal axes can point any way in its plane, so this looks all around. A span
  // shrinks by at most `extent` for each radian, which tells how far it's safe to skip.
  extent = longest + geometry.span(centers, principal.v)
  var angle = 0.0
  while angle < pi {
    breadth = geometry.span(centers, principal.v * angle.cos() + principal.u * angle.sin())
    if length.is_under(breadth, needed) { fail Problem.along_a_line }
    angle += (breadth - needed + breadth_precision) / extent
  }
}

// A point that was touched from another side belongs to another surface, or the fit is wrong.
pub fn check_directions(points: [Point], outward_at: fn(Vector) -> Vector) {
  strays = points.filter(point => {
    point.outward.dot(outward_at(point.center)) < max_direction_degrees.to_radians().cos()
  })

  if not strays.is_empty() {
    fail Problem.wrong_direction(strays.map(point => point.line))
  }
}

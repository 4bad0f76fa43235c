// Checks that a feature has enough points, and that they spread out and face the right way.
// round.stet has the checks that need an axis.
import math { pi }
import ./geometry { Basis, Vector }
import ./length
import ./probe { Point }
import ./problem { Problem }
import ./thresholds
import ./weighing { Touch }

// A face's least breadth is found to within this, which is a report's last place.
const breadth_precision = 0.0001

pub fn check_count(touches: [Touch], needed: Int) {
  claim if succeeds { touches.size >= needed }

  found = weighing.count(touches)
  if found < needed { fail Problem.too_few_points(found, needed) }
}

// A plane could turn freely about a line of points, until any bow in the line was hidden.
pub fn check_breadth(centers: [Vector], principal: Basis) {
  longest = geometry.span(centers, principal.u)
  needed = max(thresholds.min_spread, longest / thresholds.max_length_per_breadth)

  // A square grid's principal axes can point any way in its plane, so this looks all around. A span
  // shrinks by at most `extent` for each radian, which tells how far it's safe to skip.
  extent = longest + geometry.span(centers, principal.v)
  var angle = 0.0
  while angle < pi {
    breadth = geometry.span(centers, principal.v * angle.cos() + principal.u * angle.sin())
    if length.is_under(breadth, needed) { fail Problem.along_a_line }
    angle += (breadth - needed + breadth_precision) / extent
  }
}

// A point that was touched from another side belongs to another surface, or the fit is wrong.
pub fn check_directions(points: [Point], outward_at: fn(Vector) -> Vector) {
  strays = points.filter(point => {
    point.outward.dot(outward_at(point.center)) < thresholds.min_direction_cosine
  })

  if not strays.is_empty() {
    fail Problem.wrong_direction(strays.map(point => point.line))
  }
}

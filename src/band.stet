import ./geometry { Vector }
import ./length
import ./minimax { Row, Step }
import ./probe { Point }

// A plane or an axis, from which points are measured.
pub trait Shape: Plain {
  distance(self, position: Vector) -> F64

  // How fast `distance` changes with each part of a step.
  slope(self, position: Vector) -> Step

  moved(self, step: Step) -> Self
}

// The space between two distances from a shape: two parallel planes, or two circles or cylinders
// around one axis. It's measured at the ball's centers. Correcting for the ball moves both limits
// by its radius, which leaves the width as it is.
pub type Band<S: Shape> {
  // This is private because many shapes may give an equally narrow band. Which one is found depends
  // on how the part sits, so nothing may take a direction or a place from it.
  shape: S,

  pub readonly points: List<Point>,
  pub readonly low: F64,
  pub readonly high: F64,
}
  claim every point in @points { @low <= @shape.distance(point.center) <= @high }

  // There's no slack: a point lies on each limit.
  claim @low.is_finite() and any point in @points { @shape.distance(point.center) == @low }
  claim @high.is_finite() and any point in @points { @shape.distance(point.center) == @high }

// The lines of the points that touch each limit of a band, and so set its width.
pub data Contacts { low: List<Int>, high: List<Int> }

const negligible_gain = 1e-9
const max_steps = 200

pub fn around<S: Shape>(shape: S, points: [Point]) -> Band<S> {
  require points.size > 0
  claim identical(result.points, points)

  var low = F64.infinity(), high = -F64.infinity()
  for at, point in points {
    invariant if at == 0 {
      low == F64.infinity()
    } else {
      any seen in points[..at] { shape.distance(seen.center) == low }
    }

    invariant if at == 0 {
      high == -F64.infinity()
    } else {
      any seen in points[..at] { shape.distance(seen.center) == high }
    }

    distance = shape.distance(point.center)
    if not distance.is_finite() { panic("shapes and points are finite") }
    if distance < low { low = distance }
    if distance > high { high = distance }
  }

  Band { shape, points: copy points, low, high }
}

// Moves the shape until no small move makes the band narrower. The search only proposes shapes.
// Each is measured against every point, so a poor proposal can't make a band too narrow.
pub fn narrowest<S: Shape>(start: S, points: [Point]) -> Band<S> {
  require points.size > 0
  claim identical(result.points, points)

  var best = around(start, points)
  var limit = 10.0 * best.width()
  for _ in 0..max_steps {
    if limit < negligible_gain { break }
    proposal = minimax.narrowest(rows(best.shape, points), limit) else {
      limit /= 4.0
      continue
    }

    promised = best.width() - proposal.width
    if promised < negligible_gain { break }
    tried = around(best.shape.moved(proposal.step), points)
    gained = best.width() - tried.width()
    if gained > 0.0 { best = tried }

    // Distances are only linear for small steps, so shorten those that fall short of their promise.
    if gained < promised / 4.0 { limit /= 4.0 }
  }

  best
}

fn rows<S: Shape>(shape: S, points: [Point]) -> List<Row> {
  points.map(point => Row {
    distance: shape.distance(point.center),
    slope: shape.slope(point.center),
  })
}

pub fn Band.width(self) -> F64 { @high - @low }

pub fn Band.nanometers(self) -> Int { length.nanometers(@width()) }

spec fn Band.touches(self, point: Point, limit: F64) -> Bool {
  (@shape.distance(point.center) - limit).abs() <= 1e-6
}

// The lines are those of just the points within a nanometer of the limit, and there's at least one.
spec fn Band.are_lines_at(self, lines: [Int], limit: F64) -> Bool {
  lines.size > 0
    and (every point in @points {
      if @touches(point, limit) { lines.has(point.line) }
    })
    and every line in lines {
      any point in @points { point.line == line and @touches(point, limit) }
    }
}

pub spec fn Band.is_set_by(self, contacts: Contacts) -> Bool {
  @are_lines_at(contacts.low, @low) and @are_lines_at(contacts.high, @high)
}

pub fn Band.contacts(self) -> Contacts {
  claim @is_set_by(result)

  Contacts { low: @lines_at(@low), high: @lines_at(@high) }
}

fn Band.lines_at(self, limit: F64) -> List<Int> {
  @points
    .filter(point => @shape.distance(point.center).is_near(limit, length.nanometer))
    .map(point => point.line)
}

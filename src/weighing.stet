// Gives each touch its weight in a least-squares fit, so that touching a spot again gives it no
// more say. A touch weighs 1/n if n touches are close to it, including itself.
import ./geometry { Basis, Vector }
import ./neighbors
import ./probe { Point }
import ./thresholds

// Fits take these in place of points. Only this module can make one, so none goes unweighted.
pub type Touch { pub readonly center: Vector, pub readonly outward: Vector, sharers: Sharers }

type Sharers = Int where it >= 1

pub fn weigh(points: [Point]) -> List<Touch> { weigh_at(points, center => center) }

// Depth doesn't separate the touches of a circle. The direction has a length of 1.
pub fn weigh_along(direction: Vector, points: [Point]) -> List<Touch> {
  weigh_at(points, center => center - direction * center.dot(direction))
}

fn weigh_at(points: [Point], place_of: fn(Vector) -> Vector) -> List<Touch> {
  distinct = without_repeats(points)
  counts = neighbors.counts(distinct.map(point => place_of(point.center)), thresholds.min_spacing)
  List.filled_by(distinct.size, i => {
    Touch { center: distinct[i].center, outward: distinct[i].outward, sharers: counts[i] }
  })
}

// A row that repeats another is the same touch. Otherwise it would take weight from those near it.
fn without_repeats(points: [Point]) -> List<Point> {
  var seen = Set<([u64; 3], [u64; 3])>()
  points.filter(point => seen.add((key(point.center), key(point.outward))))
}

// Adding 0 makes -0 the same as 0.
fn key(vector: Vector) -> [u64; 3] {
  [(vector.x + 0.0).bits(), (vector.y + 0.0).bits(), (vector.z + 0.0).bits()]
}

pub fn Touch.weight(self) -> F64 { 1.0 / F64(@sharers) }

// How many separate points the touches make, which is their total weight, rounded down. It's added
// up in whole billionths, so that three thirds make one in any order.
pub fn count(touches: [Touch]) -> Int {
  billion = 1_000_000_000
  touches.sum(touch => billion.ceil_div(touch.sharers)) / billion
}

pub fn mean(touches: [Touch], value: fn(Touch) -> F64) -> F64 {
  require touches.size > 0

  var total = 0.0, weight = 0.0
  for touch in touches {
    total += value(touch) * touch.weight()
    weight += touch.weight()
  }

  total / weight
}

pub fn centroid(touches: [Touch]) -> Vector {
  Vector {
    x: mean(touches, touch => touch.center.x),
    y: mean(touches, touch => touch.center.y),
    z: mean(touches, touch => touch.center.z),
  }
}

// The touches spread most along `u` and least along `w`, so `w` is the normal of their
// least-squares plane.
pub fn principal_axes(touches: [Touch]) -> Basis {
  middle = centroid(touches)

  // The offsets are squared, which gives each its whole weight.
  geometry.principal_axes(touches.map(touch => (touch.center - middle) * touch.weight().sqrt()))
}

pub fn centers(touches: [Touch]) -> List<Vector> { touches.map(touch => touch.center) }

import random
import vectors { vec3 }
import ./samples { Spot, in_hole, lobed, on_wall, oval_rings, ring }

const up = vec3(0.0, 0.0, 1.0)

fn circle(spots: [Spot]) -> Diameters {
  measure(round.fit_circle(in_hole(spots), up, :hole, 1.0), :hole, 1.0)
}

// Lines 1 and 5 are at the first radius, 3 and 7 at the second, and the rest halfway between.
fn oval(along_x: F64, along_y: F64, height: F64 = 0.0) -> List<Spot> {
  oval_rings((along_x + along_y) / 2.0, along_x - along_y, [height])
}

test "each point is corrected for the ball, however the part sits" (seed: u32, side: Side) {
  var rng = random.new(seed)
  pose = samples.any_pose(edit rng)
  spots = oval(10.007, 10.003) + oval(10.005, 10.001, height: 20.0)
  points = pose.place(on_wall(side, spots))
  found = measure(round.fit_cylinder(points, side, 1.5), side, 1.5)
  expect found.smallest == if side == :hole { 23.002 } else { 17.002 }
  expect found.largest == if side == :hole { 23.014 } else { 17.014 }
  expect found.contacts == Contacts { low: [11, 15], high: [1, 5] }
}

test "diameters are taken to the nearest nanometer, and then rounded outward" {
  on_limits = circle(oval(9.0050002, 8.9999998))
  expect on_limits.smallest == 20 and on_limits.largest == 20.01
  past_limits = circle(oval(9.0050003, 8.9999997))
  expect past_limits.smallest == 19.9999 and past_limits.largest == 20.0101
}

test "the lines are those within a nanometer of the least distance, and of the greatest" {
  expect circle(oval(9.0000018, 9.0)).contacts
    == Contacts { low: [2, 3, 4, 6, 7, 8], high: [1, 2, 4, 5, 6, 8] }
  expect circle(oval(9.0000022, 9.0)).contacts == Contacts { low: [3, 7], high: [1, 5] }
}

// One point of eight draws the least-squares axis toward it by a quarter of its height. The
// narrowest band's axis moves by half.
test "a dent is measured from the least-squares axis" {
  var spots = ring(8, 9.0, 0.0)
  spots[2].1 -= 0.0081
  expect circle(spots) == Diameters {
    smallest: 19.9878,
    largest: 20.0029,
    contacts: Contacts { low: [3], high: [2, 4] },
  }
}

test "three lobes show, though they're the same width all around" {
  found = circle(lobed(ring(12, 9.0, 0.0), 3, 0.02))
  expect found.smallest == 19.98 and found.largest == 20.02
}

fn bonus_at(
  smallest: Millimeters,
  largest: Millimeters,
  material: Material,
  side: Side,
) -> Millimeters {
  Diameters { smallest, largest, contacts: Contacts { low: [], high: [] } }.bonus(
    Limits { min: 8, max: 8.1 },
    material,
    side,
  )
}

test bonus_at {
  8.01, 8.07, :maximum, :hole => 0.01
  8.01, 8.07, :least, :hole   => 0.03
  8.01, 8.07, :maximum, :boss => 0.03
  8.01, 8.07, :least, :boss   => 0.01
  7.9, 8.2, :maximum, :hole   => 0
  7.9, 8.2, :least, :hole     => 0
  8.2, 8.3, :maximum, :hole   => 0.1
  7.8, 7.9, :maximum, :boss   => 0.1
}

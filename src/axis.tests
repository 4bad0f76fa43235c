import random
import ./probe { Point }
import ./samples { in_hole, oval_rings, ring }
import ./weighing { weigh }

fn fit(touches: [Touch]) -> Axis { fit_freely(touches) else panic("they aren't in a line") }

// The bore's own axis is the rival of one that's been moved off it.
test "a second axis counts if it's 0.001 mm away at either end, and no nearer" {
  touches = weigh(in_hole(ring(8, 10.0, -20.0) + ring(8, 10.0, 20.0)))
  own = fit(touches)
  lever = (own.reach else panic("it's a cylinder")) / 20.0
  (shift, lean) = each((1.0, 0.0), (0.0, 1.0), (0.5, 0.5), (0.5, -0.5))
  step = vec4(shift, 0.0, lean * lever, 0.0)
  expect own.moved(step * 0.001001).has_rival(touches)
  expect not own.moved(step * 0.000999).has_rival(touches)
}

// Two rings of eight points, 1.5 mm apart, in a 200 mm bore that's 0.06 out of round. The upper
// ring is moved along the oval by `shear`.
fn shallow_bore(shear: F64) -> List<Point> {
  points = in_hole(oval_rings(100.0, 0.06, [0.0, 1.5]))
  points[..8] + samples.moved(points[8..], vec3(shear, 0.0, 0.0))
}

// The shear favors one of two leans. The other's scatter is worse by 0.000093 mm, or by 0.000105.
test "a second axis counts if it fits as well to 0.0001 mm, however the part sits" (seed: u32) {
  var rng = random.new(seed)
  pose = samples.any_pose(edit rng)
  near = weigh(pose.place(shallow_bore(0.00015)))
  far = weigh(pose.place(shallow_bore(0.00017)))
  expect fit(near).has_rival(near)
  expect not fit(far).has_rival(far)
}

import random
import vectors { vec3 }
import ./samples { from_above }

fn weights(touches: [Touch]) -> List<F64> { touches.map(touch => touch.weight()) }

fn in_line(places: [F64]) -> List<Touch> { weigh(from_above(places.map(x => vec3(x, 0.0, 0.0)))) }

test "a group of close touches shares one point's weight equally, however it sits" (seed: u32) {
  var rng = random.new(seed), places = List<(Vector, F64)>()
  groups = rng.between(1, 12)
  for group in 0..groups {
    size = rng.between(1, 30)
    for _ in 0..size {
      aside = samples.any_vector(edit rng).normalize_or_zero() * 0.0499
      places.push((vec3(F64(group) * 0.2, 0.0, 0.0) + aside, 1.0 / F64(size)))
    }
  }

  rng.shuffle(edit places)
  touches = weigh(samples.any_pose(edit rng).place(from_above(places.map(place => place.0))))
  expect weights(touches) == places.map(place => place.1)
  expect count(touches) == groups
}

test "touches that are 0.1 mm apart each have a whole weight" {
  expect weights(in_line([0.0, 0.1])) == [1.0, 1.0]
  expect weights(in_line([0.0, 0.099999])) == [0.5, 0.5]
}

test "in a chain, each touch shares with those that are close to it" {
  expect weights(in_line([0.0, 0.06, 0.12])) == [0.5, 1.0 / 3.0, 0.5]
  expect count(in_line([0.0, 0.06, 0.12])) == 1
}

test "a dense scan counts about one point for each 0.2 mm" {
  expect count(in_line(List.filled_by(2000, i => F64(i) * 0.001))) == 10
}

test "a repeated row takes no weight from a touch near it" {
  expect weights(in_line([0.0, 0.05, each(0.0, -0.0)])) == [0.5, 0.5]
}

test "depth separates touches, except in a circle" {
  points = from_above([vec3(0.0, 0.0, 0.0), vec3(0.0, 0.0, 5.0), vec3(0.05, 0.0, 9.0)])
  expect weights(weigh(points)) == [1.0, 1.0, 1.0]
  expect weights(weigh_along(vec3(0.0, 0.0, 1.0), points)) == [1.0 / 3.0; 3]
}

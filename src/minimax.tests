import random

fn width_after(rows: [Row], step: Step) -> F64 {
  distances = rows.map(row => row.distance + row.slope.dot(step))
  (distances.max() else panic("no rows")) - (distances.min() else panic("no rows"))
}

fn on_a_line(x: F64, distance: F64) -> Row { Row { distance, slope: vec4(x, 0.0, 0.0, 0.0) } }

test "a slope is taken out, and a bump is left" {
  rows = [on_a_line(-1.0, -0.5), on_a_line(0.0, 0.25), on_a_line(1.0, 0.5)]
  solution = narrowest(rows, 10.0) else panic("no solution")
  expect solution.step.x.is_near(-0.5, 1e-9) and solution.width.is_near(0.25, 1e-9)
}

test "a step stays within its limit" {
  solution = narrowest([on_a_line(-1.0, 0.5), on_a_line(1.0, -0.5)], 0.1) else panic("no solution")
  expect solution.step.x.is_near(0.1, 1e-9) and solution.width.is_near(0.8, 1e-9)
}

// Values of -1, 0 and 1 make as many ties and repeated rows as there can be.
fn unit(edit rng: random.Rng) -> F64 { F64(rng.between(-1, 1)) }

fn unit_step(edit rng: random.Rng) -> Step {
  vec4(unit(edit rng), unit(edit rng), unit(edit rng), unit(edit rng))
}

test "rows full of ties have a solution, and no step nearby beats it" (seed: u32) {
  var rng = random.new(seed), rows = List<Row>()
  for _ in 0..rng.between(1, 40) {
    rows.push(Row { distance: unit(edit rng), slope: unit_step(edit rng) })
  }

  solution = narrowest(rows, 100.0) else panic("no solution")
  expect width_after(rows, solution.step).is_near(solution.width, 1e-9)
  for _ in 0..200 {
    nearby = solution.step + unit_step(edit rng) * 0.01
    if nearby.max_abs_component() <= 100.0 {
      expect width_after(rows, nearby) >= solution.width - 1e-7
    }
  }
}

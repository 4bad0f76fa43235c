// Finds the step that makes a set of distances span the least, when each distance is linear in the
// step. That's a linear program in six unknowns: the step's four parts, the lowest distance and the
// highest. It's solved by the dual simplex method, which keeps six constraints tight and swaps in
// the one that's broken worst until none is.
import vectors { Vec4, vec4 }
import ./linear

// A small move of a shape, in millimeters. A shape with fewer than four ways to move gives the
// other parts a slope of 0.
pub type Step = Vec4<F64>

// After a step, the distance is `distance + slope.dot(step)`.
pub data Row { distance: F64, slope: Step }

pub data Solution { step: Step, width: F64 }

type Unknowns = [F64; 6]

// Holds when `normal · unknowns <= bound`.
data Constraint { normal: Unknowns, bound: F64 }

// The cost is highest - lowest. Points on a regular grid tie in many ways, which could make the
// swaps go round in a cycle, so the step has tiny, unrelated costs that break the ties.
const cost: Unknowns = [1.0e-10, 1.4142e-10, 1.7321e-10, 2.2361e-10, -1.0, 1.0]

const negligible_excess = 1e-10
const smallest_pivot = 1e-9

// A solution takes a few dozen swaps, even for a dense scan.
const max_swaps = 1000

// No part of the step is larger than `limit`. Returns none if rounding errors defeat the search.
pub fn narrowest(rows: [Row], limit: F64) -> Solution? {
  require rows.size > 0

  var tight = first_constraints(rows[0], limit)
  for _ in 0..max_swaps {
    unknowns = try corner(tight)
    entering = most_broken(rows, limit, unknowns)
      else return Solution { step: step_of(unknowns), width: unknowns[5] - unknowns[4] }

    leaving = try find_leaving(tight, entering)
    tight[leaving] = entering
  }

  none
}

// Where all six constraints are just met.
fn corner(tight: [Constraint; 6]) -> Unknowns? {
  var normals = [[0.0; 6]; 6], bounds = [0.0; 6]
  for i, constraint in tight {
    normals[i] = constraint.normal
    bounds[i] = constraint.bound
  }

  linear.solve(normals, bounds)
}

fn step_of(unknowns: Unknowns) -> Step { vec4(unknowns[0], unknowns[1], unknowns[2], unknowns[3]) }

fn Row.below_highest(self) -> Constraint {
  Constraint { normal: [@slope.x, @slope.y, @slope.z, @slope.w, 0.0, -1.0], bound: -@distance }
}

fn Row.above_lowest(self) -> Constraint {
  Constraint { normal: [-@slope.x, -@slope.y, -@slope.z, -@slope.w, 1.0, 0.0], bound: @distance }
}

fn within_limit(part: Int, sign: F64, limit: F64) -> Constraint {
  var normal = [0.0; 6]
  normal[part] = sign
  Constraint { normal, bound: limit }
}

// With only one row, the best step is the corner of the limits that the tiny costs favor.
fn first_constraints(row: Row, limit: F64) -> [Constraint; 6] {
  [
    within_limit(0, -1.0, limit),
    within_limit(1, -1.0, limit),
    within_limit(2, -1.0, limit),
    within_limit(3, -1.0, limit),
    row.above_lowest(),
    row.below_highest(),
  ]
}

fn most_broken(rows: [Row], limit: F64, unknowns: Unknowns) -> Constraint? {
  var worst: Constraint? = none, worst_excess = negligible_excess
  for part in 0..4 {
    excess = unknowns[part].abs() - limit
    if excess > worst_excess {
      worst = within_limit(part, unknowns[part].sign(), limit)
      worst_excess = excess
    }
  }

  step = step_of(unknowns)
  for row in rows {
    distance = row.distance + row.slope.dot(step)
    below = unknowns[4] - distance
    above = distance - unknowns[5]
    if max(below, above) > worst_excess {
      worst = if below > above { row.above_lowest() } else { row.below_highest() }
      worst_excess = max(below, above)
    }
  }

  worst
}

// The tight constraints balance the cost with weights that are never negative. As the entering one
// takes on weight, the first of them whose weight falls to 0 has to leave.
fn find_leaving(tight: [Constraint; 6], entering: Constraint) -> Int? {
  var columns = [[0.0; 6]; 6]
  for i, constraint in tight {
    for k in 0..6 { columns[k][i] = constraint.normal[k] }
  }

  var weights = try linear.solve(columns, cost)
  for edit weight in weights { weight = -weight }
  rates = try linear.solve(columns, entering.normal)
  var leaving: Int? = none, soonest = F64.infinity()
  for i, rate in rates {
    if rate > smallest_pivot and weights[i] / rate < soonest {
      leaving = i
      soonest = weights[i] / rate
    }
  }

  leaving
}

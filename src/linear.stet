// Solves `rows · x = right` by Gaussian elimination with partial pivoting. Returns none if the rows
// are singular.
pub fn solve<n>(take rows: [[F64; n]; n], take right: [F64; n]) -> [F64; n]? {
  for column in 0..n {
    var pivot = column
    for row in column + 1..n {
      if rows[row][column].abs() > rows[pivot][column].abs() { pivot = row }
    }

    rows.swap(column, pivot)
    right.swap(column, pivot)
    for row in column + 1..n {
      factor = rows[row][column] / rows[column][column]
      for k in column..n { rows[row][k] -= factor * rows[column][k] }
      right[row] -= factor * right[column]
    }
  }

  for row in reverse 0..n {
    for k in row + 1..n { right[row] -= rows[row][k] * right[k] }
    right[row] /= rows[row][row]
  }

  if right.all(x => x.is_finite()) { right } else { none }
}

// The normal equations of a linear least-squares problem in n unknowns.
pub data LeastSquares<n> { rows: [[F64; n]; n] = [[0.0; n]; n], right: [F64; n] = [0.0; n] }

pub fn LeastSquares.add(edit self, factors: [F64; n], wanted: F64, weight: F64) {
  for i in 0..n {
    for j in 0..n { @rows[i][j] += weight * factors[i] * factors[j] }
    @right[i] += weight * factors[i] * wanted
  }
}

// An unknown that no equation uses comes out as 0.
pub fn LeastSquares.solve(self) -> [F64; n]? {
  var rows = @rows
  for i in 0..n {
    if rows[i][i] == 0.0 { rows[i][i] = 1.0 }
  }

  solve(rows, @right)
}

test "least squares takes the weighted mean, and leaves an unused unknown at 0" {
  var equations = LeastSquares<2> {}
  for (wanted, weight) in [(1.0, 0.5), (3.0, 0.5), (4.0, 1.0)] {
    equations.add([1.0, 0.0], wanted, weight)
  }

  expect equations.solve() == some([3.0, 0.0])
}

expect solve([[0.0, 2.0], [4.0, 1.0]], [6.0, 11.0]) == some([2.0, 3.0])
expect solve([[1.0, 2.0], [2.0, 4.0]], [1.0, 3.0]) is none

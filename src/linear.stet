// Solves `rows · x = right` by Gaussian elimination with partial pivoting. Returns none if the rows
// are singular.
pub fn solve<n>(take rows: [[F64; n]; n], take right: [F64; n]) -> [F64; n]? {
  for column in 0..n {
    var pivot = column
    for row in column + 1..n {
      if rows[row][column].abs() > rows[pivot][column].abs() { pivot = row }
    }

    rows.swap(column, pivot)
    right.swap(column, pivot)
    for row in column + 1..n {
      factor = rows[row][column] / rows[column][column]
      for k in column..n { rows[row][k] -= factor * rows[column][k] }
      right[row] -= factor * right[column]
    }
  }

  for row in reverse 0..n {
    for k in row + 1..n { right[row] -= rows[row][k] * right[k] }
    right[row] /= rows[row][row]
  }

  if right.all(x => x.is_finite()) { right } else { none }
}

expect solve([[0.0, 2.0], [4.0, 1.0]], [6.0, 11.0]) == some([2.0, 3.0])
expect solve([[1.0, 2.0], [2.0, 4.0]], [1.0, 3.0]) is none

// The proof behind `is_ruled_out`. At any solution, the total of the multiplied rows is at least
// `least_total` and at most `greatest_total`, so there's no solution if those two cross.

part of problem

spec fn Limits.least_product(self, factor: Int) -> Int {
  factor * if factor < 0 { @high } else { @low }
}

spec fn Limits.greatest_product(self, factor: Int) -> Int {
  factor * if factor < 0 { @low } else { @high }
}

// What one unknown is multiplied by, in the total of the first `rows` rows.
spec fn combined_factor(problem: Problem, multipliers: [big.Integer], rows: Int, at: Int) -> Int {
  if rows <= 0 or rows > problem.rows.size or rows > multipliers.size { return 0 }
  combined_factor(problem, multipliers, rows - 1, at)
    + multipliers[rows - 1].value() * (problem.rows[rows - 1].get(at) else 0)
}

// The total of the first `rows` rows, over the first `count` unknowns.
spec fn total(
  problem: Problem,
  multipliers: [big.Integer],
  rows: Int,
  point: [Int],
  count: Int,
) -> Int {
  if count <= 0 or count > point.size { return 0 }
  total(problem, multipliers, rows, point, count - 1)
    + combined_factor(problem, multipliers, rows, count - 1) * point[count - 1]
}

spec fn least_total(
  problem: Problem,
  region: [Limits],
  multipliers: [big.Integer],
  rows: Int,
) -> Int {
  if rows <= 0 or rows > multipliers.size or problem.unknown_count + rows > region.size { return 0 }
  least_total(problem, region, multipliers, rows - 1)
    + region[problem.unknown_count + rows - 1].least_product(multipliers[rows - 1].value())
}

spec fn greatest_total(factors: [big.Integer], region: [Limits], count: Int) -> Int {
  if count <= 0 or count > factors.size or count > region.size { return 0 }
  greatest_total(factors, region, count - 1)
    + region[count - 1].greatest_product(factors[count - 1].value())
}

proof fn one_more_row(
  problem: Problem,
  multipliers: [big.Integer],
  row: Int,
  point: [Int],
  count: Int,
) {
  require 0 <= row < problem.rows.size, multipliers.size == problem.rows.size
  require 0 <= count <= point.size, point.size == problem.unknown_count
  claim total(problem, multipliers, row + 1, point, count)
    == total(problem, multipliers, row, point, count)
      + multipliers[row].value() * dot(problem.rows[row], point, count)

  if count > 0 { one_more_row(problem, multipliers, row, point, count - 1) }
}

proof fn rows_give_at_least(
  problem: Problem,
  region: [Limits],
  multipliers: [big.Integer],
  point: [Int],
  rows: Int,
) {
  require problem.is_solved_by(region, point), multipliers.size == problem.rows.size
  require 0 <= rows <= problem.rows.size
  claim least_total(problem, region, multipliers, rows)
    <= total(problem, multipliers, rows, point, point.size)

  if rows > 0 {
    row = rows - 1
    rows_give_at_least(problem, region, multipliers, point, row)
    one_more_row(problem, multipliers, row, point, point.size)
  }
}

proof fn unknowns_give_at_most(
  problem: Problem,
  region: [Limits],
  multipliers: [big.Integer],
  factors: [big.Integer],
  point: [Int],
  count: Int,
) {
  require problem.is_solved_by(region, point), factors.size == point.size, 0 <= count <= point.size
  require every at in 0..factors.size {
    factors[at].value() == combined_factor(problem, multipliers, problem.rows.size, at)
  }

  claim total(problem, multipliers, problem.rows.size, point, count)
    <= greatest_total(factors, region, count)

  if count > 0 {
    unknowns_give_at_most(problem, region, multipliers, factors, point, count - 1)
  }
}

// A search for whole numbers that keep some weighted sums within limits, and the two exact checks
// that decide it. Nothing in this folder knows about metal.

part farkas

import big

// The *quantities* of a problem are its unknowns, followed by the sum that each row makes of them.
// A list of Limits, one for each quantity, marks out a *region* in which to look for a solution.
pub data Problem { unknown_count: Size, rows: List<List<i128>> }
  where every row in rows { row.size == unknown_count }

// Both ends are allowed.
pub data Limits { low: i128, high: i128 }

pub fn Problem.quantity_count(self) -> Int { @unknown_count + @rows.size }

// The row's sum over the first `count` unknowns.
pub spec fn dot(row: [i128], point: [Int], count: Int) -> Int {
  if count <= 0 or count > row.size or count > point.size { return 0 }
  dot(row, point, count - 1) + row[count - 1] * point[count - 1]
}

pub spec fn Limits.allows(self, value: Int) -> Bool { @low <= value <= @high }

pub spec fn Problem.is_solved_by(self, region: [Limits], point: [Int]) -> Bool {
  point.size == @unknown_count
    and region.size == @unknown_count + @rows.size
    and (every index in 0..@unknown_count { region[index].allows(point[index]) })
    and every index in 0..@rows.size {
      region[@unknown_count + index].allows(dot(@rows[index], point, @unknown_count))
    }
}

pub spec fn Problem.has_no_solution(self, region: [Limits]) -> Bool {
  every point: List<Int> { not @is_solved_by(region, point) }
}

// Returns true if every quantity is within its limits at this point. The region's limits on the
// unknowns have to be small enough that no row's sum can overflow.
pub fn Problem.is_solution(self, region: [Limits], point: [Int]) -> Bool {
  require region.size == @quantity_count() and point.size == @unknown_count
  claim result == @is_solved_by(region, point)

  for index, value in point {
    if not region[index].has(value) { return false }
  }

  for index, row in @rows {
    if not region[@unknown_count + index].has(row_sum(row, point)) { return false }
  }

  true
}

fn Limits.has(self, value: i128) -> Bool { @low <= value <= @high }

// Returns true if there are values both up to `at` and above it.
pub fn Limits.can_split(self, at: i128) -> Bool { @low <= at < @high }

pub fn Limits.middle(self) -> i128 { @low + (@high - @low) / 2 }

fn row_sum(row: [i128], point: [Int]) -> i128 {
  require row.size == point.size
  claim result == dot(row, point, row.size)

  var sum: i128 = 0
  for index, factor in row { sum += factor * point[index] }

  sum
}

// Returns true if these multipliers show that the region has no solution (Farkas' lemma). Each row
// is multiplied by its own, and the rows are added up. The rows' limits say how small that total
// may be, and the unknowns' limits say how large it can get. Wrong multipliers only make this
// return false, so they can come from anywhere.
pub fn Problem.is_ruled_out(self, region: [Limits], multipliers: [big.Integer]) -> Bool {
  require region.size == @quantity_count() and multipliers.size == @rows.size
  claim if result { @has_no_solution(region) }

  var combined = List.filled(@unknown_count, big.Integer.from_int(0))
  var least_allowed = big.Integer.from_int(0)
  for index, multiplier in multipliers {
    invariant every at in 0..combined.size {
      combined[at].value() == combined_factor(self, multipliers, index, at)
    }

    invariant least_allowed.value() == least_total(self, region, multipliers, index)

    if multiplier.is_zero() { continue }
    add_multiple(edit combined, multiplier, @rows[index])
    least_allowed = least_allowed.add(region[@unknown_count + index].least_times(multiplier))
  }

  prove every point: List<Int> {
    if @is_solved_by(region, point) {
      least_allowed.value() <= greatest_total(combined, region, combined.size)
    }
  } by {
    rows_give_at_least(self, region, multipliers, point, @rows.size)
    unknowns_give_at_most(self, region, multipliers, combined, point, combined.size)
  }

  greatest_sum(combined, region).compare(least_allowed) < 0
}

fn add_multiple(edit combined: List<big.Integer>, multiplier: big.Integer, row: [i128]) {
  require combined.size == row.size
  claim combined.size == row.size
  claim every at in 0..row.size {
    combined[at].value() == (old combined)[at].value() + multiplier.value() * row[at]
  }

  for index, factor in row {
    combined[index] = combined[index].add(multiplier.mul(big.Integer.from_i128(factor)))
  }
}

// Returns the most that the unknowns, each times its factor, can add up to in the region.
fn greatest_sum(factors: [big.Integer], region: [Limits]) -> big.Integer {
  require factors.size <= region.size
  claim result.value() == greatest_total(factors, region, factors.size)

  var sum = big.Integer.from_int(0)
  for index, factor in factors { sum = sum.add(region[index].greatest_times(factor)) }

  sum
}

fn Limits.least_times(self, factor: big.Integer) -> big.Integer {
  claim result.value() == @least_product(factor.value())

  factor.mul(big.Integer.from_i128(if factor.negative { @high } else { @low }))
}

fn Limits.greatest_times(self, factor: big.Integer) -> big.Integer {
  claim result.value() == @greatest_product(factor.value())

  factor.mul(big.Integer.from_i128(if factor.negative { @low } else { @high }))
}

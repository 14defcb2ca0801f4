import ./small { Small, SmallProblem, limits }

fn integers(numbers: [Int]) -> List<big.Integer> { numbers.map(n => big.Integer.from_int(n)) }

// The rows are x + y and x - y.
fn sum_and_difference() -> Problem { Problem { unknown_count: 2, rows: [[1, 1], [1, -1]] } }

test "a solution may touch a limit, and may not pass one" {
  region = [limits(0, 5), limits(0, 5), limits(6, 7), limits(0, 9)]
  problem = sum_and_difference()
  expect problem.is_solution(region, [3, 3]) and problem.is_solution(region, [5, 2])
  expect not problem.is_solution(region, [3, 2]) and not problem.is_solution(region, [4, 4])
  expect not problem.is_solution(region, [3, 4]) and not problem.is_solution(region, [6, 1])
}

test "two rows can rule out a region that neither does alone" {
  // Added up, they say that 2x >= 11.
  var region = [limits(0, 5), limits(0, 5), limits(8, 20), limits(3, 20)]
  problem = sum_and_difference()
  expect problem.is_ruled_out(region, integers([1, 1]))
  expect not problem.is_ruled_out(region, integers([1, 0]))
  expect not problem.is_ruled_out(region, integers([0, 0]))

  region[2].low = 7  // Now x = 5 and y = 2 just fit.
  expect not problem.is_ruled_out(region, integers([1, 1]))
}

test "no multipliers rule out a region that has a solution" (
  small: SmallProblem,
  a: Small,
  b: Small,
) {
  if small.problem().is_ruled_out(small.region(), integers([a, b])) {
    expect small.solutions().is_empty()
  }
}

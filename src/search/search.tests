import ./small { SmallProblem, limits }

fn plain_hints(problem: Problem, row_impact: F64 = 0.0) -> Hints {
  Hints {
    sizes: List.filled(problem.unknown_count, 0.1),
    impacts: List.filled(problem.unknown_count, 0.1) + List.filled(problem.rows.size, row_impact),
    margins: List.filled(problem.rows.size, 0.0),
  }
}

fn solve_within(
  problem: Problem,
  region: [Limits],
  max_steps: Size,
  row_impact: F64 = 0.0,
) -> Finding {
  var steps_left = max_steps
  solve(problem, region, plain_hints(problem, row_impact), edit steps_left)
}

test "agrees with trying every point, whether or not it splits rows" (small: SmallProblem) {
  match solve_within(small.problem(), small.region(), 1_000, row_impact: each(0.0, 1.0)) {
    :solution(point) => expect small.solutions().has(point)
    :no_solution => expect small.solutions().is_empty()
    :gave_up => panic("a region of 216 points takes fewer steps than that")
  }
}

test "a search that's cut short never denies a solution" (small: SmallProblem) {
  if solve_within(small.problem(), small.region(), each(0..6)) is :no_solution {
    expect small.solutions().is_empty()
  }
}

test "fractions would do but whole numbers won't, which takes more than one step to show" {
  problem = Problem { unknown_count: 2, rows: [[2, 4]] }
  region = [limits(0, 9), limits(0, 9), limits(15, 15)]
  expect solve_within(problem, region, 1) == :gave_up
  expect solve_within(problem, region, 100) == :no_solution
}

test "a difference that floating point can't see still decides the answer" {
  large: i128 = 1 << 100
  problem = Problem { unknown_count: 2, rows: [[large, large + 1]] }
  unknowns: List<Limits> = [limits(0, 3), limits(0, 3)]
  expect solve_within(problem, unknowns + [limits(3 * large + 2, 3 * large + 2)], 1_000)
    == :solution([1, 2])
  expect solve_within(problem, unknowns + [limits(3 * large + 4, 3 * large + 4)], 1_000)
    == :no_solution
}

test "a long, thin region is searched to its end, if there are steps for it" {
  // The only solution of a * x - b * y = 0 that's in the region is x = b and y = a.
  (a, b) = each((4_001, 3_000), (2_999, 7_001), (6_007, 5_000))
  problem = Problem { unknown_count: 2, rows: [[a, -b]] }
  expect solve_within(problem, [limits(1, b + 9), limits(1, a + 9), limits(0, 0)], 100_000)
    == :solution([b, a])
  expect solve_within(problem, [limits(1, b - 1), limits(1, a + 9), limits(0, 0)], 100_000)
    == :no_solution
}

test "a part that's too deep to explore isn't taken for empty" {
  problem = Problem { unknown_count: 2, rows: [[2, -2]] }
  var region: List<Limits> = [limits(0, 9_000), limits(0, 9_000), limits(1, 1)]
  expect solve_within(problem, region, 200_000) == :no_solution

  var search = Search(problem, plain_hints(problem), seed: 0, steps: 100_000)
  expect search.explore(problem, edit region, depth: max_splits - 5) == :gave_up
  expect search.steps_left > 0
}

import ./small { SmallProblem, limits }

test "the point keeps its margins where it can" {
  // x has to be at least 10 and at most 20, and we'd like it to be 5 from each.
  problem = Problem { unknown_count: 1, rows: [[1], [1]] }
  var simplex = Simplex(problem, Hints { sizes: [0.1], impacts: [], margins: [5.0, -5.0] }, seed: 0)
  for (top, expected) in [(100, 15.0), (12, 12.0), (100, 15.0)] {
    advice = simplex.advise([limits(0, top), limits(10, 100), limits(0, 20)])
    expect advice is :point([x, _, _]) and (x - expected).abs() < 1e-9
  }
}

test "a point is within the limits, and multipliers pass the exact check" (
  small: SmallProblem,
  seed: u8,
  has_margins: Bool,
) {
  problem = small.problem()
  var region = small.region(), margins: List<F64> = [0.0, 0.0]
  if has_margins {
    margins = [1.0, -2.0]
    region[3].high = 1000
    region[4].low = -1000
  }

  var simplex = Simplex(problem, Hints { sizes: [0.1, 1.0, 0.01], impacts: [], margins }, seed)
  match simplex.advise(region) {
    :point(point) => {
      sums = problem.rows.map(row => {
        F64(row[0]) * point[0] + F64(row[1]) * point[1] + F64(row[2]) * point[2]
      })

      for index, value in point[..3].map(x => x) + sums {
        expect F64(region[index].low) - 1e-6 <= value <= F64(region[index].high) + 1e-6
      }
    }
    :empty(multipliers) => expect problem.is_ruled_out(region, multipliers)
    :stalled => panic("the simplex stalled")
  }
}

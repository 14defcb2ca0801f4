// Problems that are small enough to solve by trying every point.
import ./problem { Limits, Problem }

pub type Small = Int where -6 <= it <= 6
pub type Width = Int where 0 <= it <= 5
pub data SmallRow { factors: [Small; 3], low: Small, width: Width }
pub data SmallProblem { lows: [Small; 3], widths: [Width; 3], rows: [SmallRow; 2] }

pub fn limits(low: i128, high: i128) -> Limits { Limits { low, high } }

pub fn SmallProblem.problem(self) -> Problem {
  Problem { unknown_count: 3, rows: @rows.map(row => row.factors.map(factor => i128(factor))) }
}

pub fn SmallProblem.region(self) -> List<Limits> {
  List.filled_by(3, at => limits(@lows[at], @lows[at] + @widths[at]))
    + @rows.map(row => limits(row.low, row.low + row.width))
}

pub fn SmallProblem.solutions(self) -> List<List<Int>> {
  var found = List<List<Int>>()
  for x in @lows[0]..=@lows[0] + @widths[0] {
    for y in @lows[1]..=@lows[1] + @widths[1] {
      for z in @lows[2]..=@lows[2] + @widths[2] {
        fits = @rows.all(row => {
          sum = row.factors[0] * x + row.factors[1] * y + row.factors[2] * z
          row.low <= sum <= row.low + row.width
        })

        if fits { found.push([x, y, z]) }
      }
    }
  }

  found
}

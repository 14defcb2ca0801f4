// Guides the search, by solving a problem as if its unknowns could be fractions. This is the dual
// simplex method with bounded variables. It works in floating point, so its answers are only
// advice, and the search checks them exactly before it relies on them.

import big
import random
import ./problem { Limits, Problem }

// How far a scaled variable may stray past a limit, and the smallest entry that's safe to pivot on.
const tolerance = 1e-10
const smallest_pivot = 1e-9

// Rounding errors build up in the tableau, so it's made afresh after about this many pivots.
const pivots_between_resets = 500

// What the caller knows about a problem's shape. This affects which solution is found, and how
// soon.
pub data Hints {
  // For each unknown, the part of a typical solution that 1 of it makes up.
  sizes: List<F64>,
  // For each quantity, how much a change of 1 matters. Those that matter most are split first. A
  // row's impact is 0 unless it's worth splitting, and then it can't have a margin.
  impacts: List<F64>,
  // For each row, how far we'd like its sum to stay above its low limit, or if this is negative,
  // below its high one. A point with room around it is still a solution once it's rounded.
  // A margin shifts both limits, so it only suits a row whose other limit is out of reach.
  margins: List<F64>,
}

pub type Advice =
  | point(List<F64>)          // values of the quantities that seem to be within all the limits
  | empty(List<big.Integer>)  // multipliers that seem to rule out the region
  | stalled

// The variables are the problem's quantities, each divided by its scale, and last the *slack*: the
// part of every margin that's kept, from 0 to 1, which is maximized.
pub type Simplex { scales: List<F64>, start: Tableau, tableau: Tableau }

// Each basic variable is the sum of the nonbasic ones times its row of entries.
type Tableau {
  basic: List<Size>,
  nonbasic: List<Size>,
  entries: List<List<F64>>,
  costs: List<F64>,        // for each nonbasic variable
  is_at_high: List<Bool>,  // which of its limits each nonbasic variable rests at
  pivot_count: Int = 0,
}

type Span { low: F64, high: F64 }

// The basic variable of this row has to rise by `shortfall`, or to fall if that's negative.
type Violation { row: Size, shortfall: F64 }

// Different seeds lead to different points, where several have the same slack.
pub fn Simplex.new(problem: Problem, hints: Hints, seed: Int) -> Simplex {
  count = problem.unknown_count
  var scales = hints.sizes.map(size => 1.0 / size), entries = List<List<F64>>()
  for index, row in problem.rows {
    factors = List.filled_by(count, at => F64(row[at]) * scales[at]) + [-hints.margins[index]]
    var largest = 0.0
    for factor in factors { largest = max(largest, factor.abs()) }
    scale = if largest > 0.0 { largest } else { 1.0 }
    scales.push(scale)
    entries.push(factors.map(factor => factor / scale))
  }

  // Small, unequal costs break ties, on which the method could go round in circles.
  var rng = random.new(seed)
  start = Tableau {
    basic: List.filled_by(entries.size, row => count + row),
    nonbasic: List.filled_by(count, at => at) + [scales.size],
    entries,
    costs: List.filled_by(count, _ => 1e-4 * (1.0 + rng.float())) + [-1.0],
    is_at_high: List.filled(count + 1, false),
  }

  Simplex { scales, start, tableau: start }
}

// Starts from the last call's answer, so a region that's close to the last one takes few pivots.
pub fn Simplex.advise(edit self, region: [Limits]) -> Advice {
  if @tableau.pivot_count > pivots_between_resets { @tableau = @start }
  var spans = List.filled_by(region.size, at => {
    Span { low: F64(region[at].low) / @scales[at], high: F64(region[at].high) / @scales[at] }
  })

  spans.push(Span { low: 0.0, high: 1.0 })

  @tableau.rest_at_cheaper_limits()
  for _ in 0..pivots_between_resets + 10 * @tableau.basic.size {
    values = @tableau.values(spans)
    violation = @tableau.worst_violation(values, spans)
      else return :point(List.filled_by(region.size, at => values[at] * @scales[at]))

    if not @tableau.mend(violation, spans) { return @refutation(violation) }
  }

  :stalled
}

fn Simplex.unknown_count(self) -> Size { @scales.size - @tableau.basic.size }

// A row of the tableau that can't be mended is a sum of multiples of the problem's rows. This reads
// off the multiples, and makes them whole numbers without losing any of their digits.
fn Simplex.refutation(self, violation: Violation) -> Advice {
  direction = if violation.shortfall > 0.0 { 1.0 } else { -1.0 }
  var weights = List.filled(@scales.size + 1, 0.0)
  weights[@tableau.basic[violation.row]] = direction
  for column, entry in @tableau.entries[violation.row] {
    if entry.abs() > smallest_pivot { weights[@tableau.nonbasic[column]] = -direction * entry }
  }

  first = @unknown_count()
  multiples =
    List.filled_by(@tableau.basic.size, row => weights[first + row] / @scales[first + row])
  smallest = multiples.filter(multiple => multiple != 0.0).min_by(multiple => multiple.abs())
    else return :stalled

  var multipliers = List<big.Integer>()
  for multiple in multiples {
    multipliers.push(big.Integer.from_float(multiple / smallest.abs() * 1e16) else return :stalled)
  }

  :empty(multipliers)
}

fn Tableau.rest_at_cheaper_limits(edit self) {
  for column, cost in @costs {
    if cost.abs() > tolerance { @is_at_high[column] = cost < 0.0 }
  }
}

// Returns the value of every variable.
fn Tableau.values(self, spans: [Span]) -> List<F64> {
  var values = List.filled(spans.size, 0.0)
  for column, variable in @nonbasic {
    value = if @is_at_high[column] { spans[variable].high } else { spans[variable].low }
    values[variable] = value
    if value == 0.0 { continue }
    for row, basic in @basic { values[basic] += @entries[row][column] * value }
  }

  values
}

fn Tableau.worst_violation(self, values: [F64], spans: [Span]) -> Violation? {
  var worst: Violation? = none, distance = tolerance
  for row, variable in @basic {
    value = values[variable]
    shortfall = max(spans[variable].low - value, 0.0) - max(value - spans[variable].high, 0.0)
    if shortfall.abs() > distance {
      distance = shortfall.abs()
      worst = Violation { row, shortfall }
    }
  }

  worst
}

// Moves nonbasic variables, cheapest first, to bring a basic one back to its limit. Those that move
// all the way switch limits, and the last becomes basic. Returns false if they aren't enough.
fn Tableau.mend(edit self, violation: Violation, spans: [Span]) -> Bool {
  var remaining = violation.shortfall.abs()
  columns = @helpful_columns(violation, spans)
  for index, column in columns {
    span = spans[@nonbasic[column]]
    remaining -= @entries[violation.row][column].abs() * (span.high - span.low)
    if remaining > tolerance { continue }

    for moved in columns[..index] { @is_at_high[moved] = not @is_at_high[moved] }
    @pivot(violation.row, column)
    @is_at_high[column] = violation.shortfall < 0.0
    return true
  }

  false
}

// Returns the columns whose variables can move in a direction that helps, cheapest first.
fn Tableau.helpful_columns(self, violation: Violation, spans: [Span]) -> List<Size> {
  var priced = List<(F64, Size)>()
  for column, entry in @entries[violation.row] {
    span = spans[@nonbasic[column]]
    if span.low == span.high or entry.abs() <= smallest_pivot { continue }
    has_to_rise = (entry > 0.0) == (violation.shortfall > 0.0)
    if has_to_rise == @is_at_high[column] { continue }

    // The small extra cost favors a large entry, which is safer to pivot on.
    priced.push(((@costs[column].abs() + 1e-13) / entry.abs(), column))
  }

  priced.sort_by(((price, _)) => price)
  priced.map(((_, column)) => column)
}

// Exchanges this row's basic variable with this column's nonbasic one.
fn Tableau.pivot(edit self, row: Size, column: Size) {
  divisor = @entries[row][column]
  var solved = @entries[row].map(entry => -entry / divisor)
  solved[column] = 1.0 / divisor

  for edit entries in @entries { substitute(edit entries, column, solved) }
  substitute(edit @costs, column, solved)
  @entries[row] = solved
  swap(edit @basic[row], edit @nonbasic[column])
  @pivot_count += 1
}

fn substitute(edit entries: [F64], column: Size, solved: [F64]) {
  factor = replace(edit entries[column], 0.0)
  if factor == 0.0 { return }
  for at in 0..entries.size { entries[at] += factor * solved[at] }
}

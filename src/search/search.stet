// Branch and bound: splits a region until each part holds a solution or is ruled out.

import ./problem { Limits, Problem }
import ./simplex { Hints, Simplex }

// A part that's been split this often is left unexplored, so that the stack can't overflow.
const max_splits = 5_000

// Splitting beside the advised point can just move the point along by 1, time after time. So a
// quantity that's been split this often on the way to a part is halved from then on.
const max_close_splits = 16

const short_searches = 10

// A value that's this close to a whole number is taken for one.
const whole_enough = 1e-6

pub type Finding = solution(List<Int>) | no_solution | gave_up

pub spec fn Finding.is_true_of(self, problem: Problem, region: [Limits]) -> Bool {
  match self {
    :solution(point) => problem.is_solved_by(region, point)
    :no_solution => problem.has_no_solution(region)
    :gave_up => true
  }
}

// Each region that the search looks at is one step.
pub type Search {
  simplex: Simplex,
  impacts: List<F64>,
  times_split: List<Int>,  // for each quantity, on the way to the current part
  steps_left: Size,
}

fn Search.new(problem: Problem, hints: Hints, seed: Int, steps: Size) -> Search {
  Search {
    simplex: Simplex(problem, hints, seed),
    impacts: hints.impacts,
    times_split: List.filled(problem.quantity_count(), 0),
    steps_left: steps,
  }
}

// One part has the quantity's values up to `at`, and the other has the rest.
type Split { quantity: Size, at: i128, is_lower_first: Bool }

type Verdict = settled(Finding) | split(Split)

spec fn Split.divides(self, region: [Limits]) -> Bool {
  @quantity < region.size and region[@quantity].low <= @at < region[@quantity].high
}

spec fn Verdict.is_true_of(self, problem: Problem, region: [Limits]) -> Bool {
  match self {
    :settled(finding) => finding.is_true_of(problem, region)
    :split(split) => split.divides(region)
  }
}

// Looks for a solution in the region, and takes the steps that it uses from `steps_left`. The
// limits of the unknowns have to fit in an Int.
pub fn solve(problem: Problem, region: [Limits], hints: Hints, edit steps_left: Size) -> Finding {
  claim result.is_true_of(problem, region)

  var narrowed = copy region

  // An unlucky early split can cost any number of steps, so a few short searches come first, each
  // with its own seed. The last gets all that's left, which it may need to rule the region out.
  short_steps: Size = steps_left / (2 * short_searches)
  for seed in 0..=short_searches {
    allowed = if seed < short_searches { min(short_steps, steps_left) } else { steps_left }
    var search = Search(problem, hints, seed, allowed)
    finding = search.explore(problem, edit narrowed, 0)
    steps_left -= allowed - search.steps_left
    if finding is not :gave_up { return finding }
  }

  :gave_up
}

// Narrows the region to each of its parts in turn, and leaves it as it was.
fn Search.explore(edit self, problem: Problem, edit region: List<Limits>, depth: Int) -> Finding {
  claim region == old region
  claim terminates
  claim result.is_true_of(problem, old region)

  if @steps_left == 0 or depth > max_splits { return :gave_up }
  @steps_left -= 1
  split = match @examine(problem, region) {
    :settled(finding) => return finding
    :split(chosen) => chosen
  }

  both = region[split.quantity]
  lower = Limits { low: both.low, high: split.at }
  upper = Limits { low: split.at + 1, high: both.high }

  @times_split[split.quantity] += 1
  region[split.quantity] = if split.is_lower_first { lower } else { upper }

  // allow(deep-input): `max_splits` limits the depth.
  first = @explore(problem, edit region, depth + 1)
  region[split.quantity] = both
  if first is :solution(_) { return first }

  region[split.quantity] = if split.is_lower_first { upper } else { lower }
  second = @explore(problem, edit region, depth + 1)
  region[split.quantity] = both
  @times_split[split.quantity] -= 1
  if second is :no_solution { first } else { second }
}

// Only an exact check settles a region. If the advice doesn't pass one, the region is halved, so
// bad advice costs steps and never changes an answer.
fn Search.examine(edit self, problem: Problem, region: [Limits]) -> Verdict {
  claim result.is_true_of(problem, region)

  match @simplex.advise(region) {
    :point(point) => {
      rounded = List.filled_by(problem.unknown_count, at => nearest(point[at], region[at]))
      if problem.is_solution(region, rounded) { return :settled(:solution(rounded)) }
      if @split_at_fraction(point, region) is some(split) { return :split(split) }
    }
    :empty(multipliers) => if problem.is_ruled_out(region, multipliers) {
      return :settled(:no_solution)
    }
    :stalled => {}
  }

  @halve(problem, region)
}

fn nearest(value: F64, limits: Limits) -> Int {
  value.round().to_int_clamped(Int(limits.low), Int(limits.high))
}

// Splits where rounding would matter most, and tries the nearer side first.
fn Search.split_at_fraction(self, point: [F64], region: [Limits]) -> Split? {
  claim if result is some(split) { split.divides(region) }

  var best: Split? = none, largest_impact = 0.0
  for quantity, value in point {
    distance = (value - value.round()).abs()
    if distance < whole_enough or distance * @impacts[quantity] <= largest_impact { continue }
    at = value.floor().to_int() else continue
    if not region[quantity].can_split(at) { continue }

    largest_impact = distance * @impacts[quantity]
    middle = region[quantity].middle()
    best = if @times_split[quantity] < max_close_splits or at == middle {
      Split { quantity, at, is_lower_first: value.round() < value }
    } else {
      Split { quantity, at: middle, is_lower_first: at < middle }
    }
  }

  best
}

// Halves the widest unknown, or settles a region that's down to one point.
fn Search.halve(self, problem: Problem, region: [Limits]) -> Verdict {
  claim result.is_true_of(problem, region)

  unknowns = region[..problem.unknown_count]
  open = List.filled_by(unknowns.size, at => at).filter(at => unknowns[at].low < unknowns[at].high)
  widest = open.max_by(at => F64(unknowns[at].high - unknowns[at].low) * @impacts[at]) else {
    point = unknowns.map(limits => Int(limits.low))
    return :settled(
      if problem.is_solution(region, point) { :solution(point) } else { :no_solution }
    )
  }

  :split(Split { quantity: widest, at: unknowns[widest].middle(), is_lower_first: true })
}

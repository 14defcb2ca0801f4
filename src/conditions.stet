// Turns a job into a problem for the search. The unknowns are how many pieces of each item to load,
// and each condition on the charge is a row.

part proofs/conditions

import ./alike
import ./job { Element, Item, Job, Percent, Weight, whole }
import ./melt { alloy_yield, element_yield, whole_squared }
import ./rules {
  alloy_mass, element_mass, has_no_plan, has_no_plan_within, is_workable, load, makes_at_most,
  surviving_part,
}
import ./search/problem { Limits, Problem, dot }
import ./search/search { Finding }
import ./search/simplex { Hints }

type Condition =
  | fits_crucible
  | makes_enough
  | makes_no_more
  | at_least(Element)
  | at_most(Element)
  | count_like(Item)  // always holds, and is only there for the search to split

pub spec fn weights_of(job: Job, pieces: [Int]) -> [Int] {
  range_list(0, min(pieces.size, job.stock.size))
    .map(at => pieces[at] * job.piece(job.stock[at]).units)
}

pub spec fn weighs(job: Job, pieces: [Int], charge: [Int]) -> Bool {
  pieces.size == job.stock.size and charge.size == job.stock.size and every at in 0..charge.size {
    pieces[at] >= 0 and charge[at] == pieces[at] * job.piece(job.stock[at]).units
  }
}

// Looks for a workable charge that makes no more than `most_alloy`, as a count of each item's
// pieces.
pub fn find_charge(job: Job, most_alloy: Weight, edit steps_left: Size) -> Finding {
  proved require job.has_whole_compositions()
  claim if result is :solution(pieces) {
    weighs(job, pieces, weights_of(job, pieces)) and is_workable(job, weights_of(job, pieces))
  }

  claim if result is :solution(pieces) { makes_at_most(job, weights_of(job, pieces), most_alloy) }
  claim if result is :no_solution { has_no_plan_within(job, most_alloy) }
  claim if result is :no_solution and most_alloy == job.crucible_capacity { has_no_plan(job) }

  all = conditions(job)
  problem = problem_for(job, all)
  region = region_for(job, all, most_alloy)
  finding = search.solve(problem, region, hints_for(job, all, most_alloy), edit steps_left)
  if finding is :solution(pieces) {
    proof solution_is_workable(job, all, most_alloy, problem, region, pieces)
  }

  prove every charge: List<Int> {
    if is_workable(job, charge) and makes_at_most(job, charge, most_alloy) {
      not problem.has_no_solution(region)
    }
  } by {
    workable_is_solution(job, all, most_alloy, problem, region, charge)
  }

  prove every charge: List<Int> {
    if is_workable(job, charge) { makes_at_most(job, charge, job.crucible_capacity) }
  } by {
    rules.masses_are_bounded(job, charge, job.stock.size)
  }

  finding
}

// The crucible comes first. A charge that fits in it can't overflow the other rows' sums.
fn conditions(job: Job) -> List<Condition> {
  claim is_complete(job, result)

  [Condition.fits_crucible, :makes_enough, :makes_no_more]
    + job.elements.map(element => Condition.at_least(element))
    + job.elements.map(element => Condition.at_most(element))
    + alike.examples(job).map(example => Condition.count_like(example))
}

// Returns what each piece of the item adds to the condition's sum. A percentage is a ratio of two
// sums, so it's multiplied out: element / alloy >= min becomes element - min * alloy >= 0.
fn Condition.factor(self, job: Job, item: Item) -> i128 {
  claim @has_factor(job, item, result)

  piece = i128(job.piece(item).units)
  match self {
    :fits_crucible => piece
    :makes_enough | :makes_no_more => piece * alloy_yield(job, item)
    :at_least(element) => piece * excess(job, item, element, element.min_percent)
    :at_most(element) => -piece * excess(job, item, element, element.max_percent)
    :count_like(example) => if alike.are_alike(job, example, item) { 1 } else { 0 }
  }
}

// Returns how much more of the element the item yields than this percentage of its alloy.
fn excess(job: Job, item: Item, element: Element, percent: Percent) -> Int {
  whole * element_yield(item, element) - percent.units * alloy_yield(job, item)
}

// Every condition has one limit that matters. No charge that fits the crucible can pass the other.
fn Condition.limits(self, job: Job, most_alloy: Weight) -> Limits {
  capacity = i128(job.crucible_capacity.units)
  match self {
    :fits_crucible | :count_like(_) => Limits { low: 0, high: capacity }
    :makes_enough => Limits {
      low: i128(job.alloy_wanted.units) * whole_squared,
      high: i128(max(job.crucible_capacity.units, job.alloy_wanted.units)) * whole_squared,
    }
    :makes_no_more => Limits { low: 0, high: i128(most_alloy.units) * whole_squared }
    :at_least(_) | :at_most(_) => Limits { low: 0, high: capacity * whole_squared * whole }
  }
}

// Aims each element at the middle of its range, and leaves up to a scale step for rounding.
fn Condition.margin(self, job: Job, most_alloy: Weight) -> F64 {
  room =
    min(F64(job.scale_step.units), F64(max(most_alloy.units - job.alloy_wanted.units, 0)) / 2.0)
  match self {
    :fits_crucible => -room
    :makes_enough => room * F64(whole_squared)
    :makes_no_more => -room * F64(whole_squared)
    :at_least(element) => if element.min_percent == 0 { 0.0 } else { half_range(job, element) }
    :at_most(element) => if element.max_percent == 100 { 0.0 } else { half_range(job, element) }
    :count_like(_) => 0.0
  }
}

fn half_range(job: Job, element: Element) -> F64 {
  width = element.max_percent.units - element.min_percent.units
  F64(width) / 2.0 * F64(job.alloy_wanted.units) * F64(whole_squared)
}

fn problem_for(job: Job, all: [Condition]) -> Problem {
  claim is_problem_for(job, all, result)

  Problem {
    unknown_count: job.stock.size,
    rows: all.map(condition => job.stock.map(item => condition.factor(job, item))),
  }
}

fn region_for(job: Job, all: [Condition], most_alloy: Weight) -> List<Limits> {
  claim is_region_for(job, all, most_alloy, result)

  job.stock.map(item => Limits { low: 0, high: most_pieces(job, item) })
    + all.map(condition => condition.limits(job, most_alloy))
}

fn most_pieces(job: Job, item: Item) -> Int {
  min(job.pieces_in_stock(item), job.crucible_capacity.units / job.piece(item).units)
}

fn hints_for(job: Job, all: [Condition], most_alloy: Weight) -> Hints {
  Hints {
    sizes: job.stock.map(item => size(job, item)),
    impacts: job.stock.map(item => impact(job, item)) + all.map(condition => condition.impact(job)),
    margins: all.map(condition => condition.margin(job, most_alloy)),
  }
}

fn size(job: Job, item: Item) -> F64 { F64(job.piece(item)) / F64(job.alloy_wanted) }

// Returns roughly how many widths of their ranges one piece of the item moves the elements by. A
// light piece of a strong additive can matter more than a heavy ingot of the base metal.
fn impact(job: Job, item: Item) -> F64 {
  var squares = 1.0  // Any piece adds weight.
  for element in job.elements {
    width = element.max_percent.units - element.min_percent.units + 1
    shift = F64(excess(job, item, element, element.max_percent)) / F64(whole_squared) / F64(width)
    squares += shift * shift
  }

  size(job, item) * squares.sqrt()
}

// A count is made to matter much more than its ingots, so that it's split before they are.
fn Condition.impact(self, job: Job) -> F64 {
  if self is :count_like(example) { 100.0 * impact(job, example) } else { 0.0 }
}

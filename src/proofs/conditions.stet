// The proof that a job's problem has just the job's workable charges as its solutions.

part of conditions

// The sum that a condition limits, over the first `count` items of a charge.
spec fn Condition.sum(self, job: Job, charge: [Int], count: Int) -> Int {
  alloy = alloy_mass(job, charge, count)
  match self {
    :fits_crucible | :count_like(_) => load(charge, count)
    :makes_enough | :makes_no_more => alloy
    :at_least(element) =>
      whole * element_mass(job, charge, count, element) - element.min_percent.units * alloy
    :at_most(element) =>
      element.max_percent.units * alloy - whole * element_mass(job, charge, count, element)
  }
}

// What each unit of an item's weight adds to that sum.
spec fn Condition.rate(self, job: Job, item: Item) -> Int {
  alloy = rules.total_yield(job, item)
  match self {
    :fits_crucible | :count_like(_) => 1
    :makes_enough | :makes_no_more => alloy
    :at_least(element) => whole * surviving_part(item, element) - element.min_percent.units * alloy
    :at_most(element) => element.max_percent.units * alloy - whole * surviving_part(item, element)
  }
}

spec fn Condition.has_factor(self, job: Job, item: Item, factor: Int) -> Bool {
  if self is :count_like(_) {
    0 <= factor <= 1
  } else {
    factor == job.piece(item).units * @rate(job, item)
  }
}

spec fn Condition.has_row(self, job: Job, row: [i128]) -> Bool {
  row.size == job.stock.size
    and every index in 0..row.size { @has_factor(job, job.stock[index], row[index]) }
}

spec fn Condition.is_about(self, job: Job) -> Bool {
  match self {
    :at_least(element) | :at_most(element) => job.elements.has(element)
    else => true
  }
}

spec fn is_complete(job: Job, all: [Condition]) -> Bool {
  count = job.elements.size
  all.size >= 3 + 2 * count
    and all[0] is :fits_crucible
    and all[1] is :makes_enough
    and all[2] is :makes_no_more
    and (every at in 0..count {
      all[3 + at] == :at_least(job.elements[at])
        and all[3 + count + at] == :at_most(job.elements[at])
    })
    and every condition in all { condition.is_about(job) }
}

spec fn is_problem_for(job: Job, all: [Condition], problem: Problem) -> Bool {
  problem.unknown_count == job.stock.size
    and problem.rows.size == all.size
    and every at in 0..all.size { all[at].has_row(job, problem.rows[at]) }
}

spec fn is_region_for(job: Job, all: [Condition], most_alloy: Weight, region: [Limits]) -> Bool {
  count = job.stock.size
  region.size == count + all.size
    and (every at in 0..count {
      region[at].low == 0 and region[at].high == most_pieces(job, job.stock[at])
    })
    and every at in 0..all.size { region[count + at] == all[at].limits(job, most_alloy) }
}

proof fn row_gives_sum(
  job: Job,
  condition: Condition,
  row: [i128],
  pieces: [Int],
  charge: [Int],
  count: Int,
) {
  require weighs(job, pieces, charge), condition.has_row(job, row), 0 <= count <= job.stock.size
  claim if condition is :count_like(_) {
    0 <= dot(row, pieces, count) <= load(charge, count)
  } else {
    dot(row, pieces, count) == condition.sum(job, charge, count)
  }

  if count > 0 {
    row_gives_sum(job, condition, row, pieces, charge, count - 1)
    rules.one_more_item(job, charge, count, job.elements)
    item = job.stock[count - 1]
    prove condition.sum(job, charge, count)
      == condition.sum(job, charge, count - 1) + charge[count - 1] * condition.rate(job, item)
  }
}

proof fn solution_is_workable(
  job: Job,
  all: [Condition],
  most_alloy: Weight,
  problem: Problem,
  region: [Limits],
  pieces: [Int],
) {
  require is_complete(job, all),
    is_problem_for(job, all, problem),
    is_region_for(job, all, most_alloy, region)
  require problem.is_solved_by(region, pieces)
  claim weighs(job, pieces, weights_of(job, pieces)) and is_workable(job, weights_of(job, pieces))
  claim makes_at_most(job, weights_of(job, pieces), most_alloy)

  charge = weights_of(job, pieces)
  count = job.stock.size

  prove every at in 0..all.size {
    if all[at] is not :count_like(_) {
      all[at].limits(job, most_alloy).allows(all[at].sum(job, charge, count))
    }
  } by {
    row_gives_sum(job, all[at], problem.rows[at], pieces, charge, count)
  }
}

proof fn workable_meets_condition(
  job: Job,
  condition: Condition,
  most_alloy: Weight,
  charge: [Int],
) {
  require job.has_whole_compositions(), is_workable(job, charge), condition.is_about(job)
  require makes_at_most(job, charge, most_alloy)
  claim condition.limits(job, most_alloy).allows(condition.sum(job, charge, job.stock.size))

  rules.masses_are_bounded(job, charge, job.stock.size)
}

proof fn workable_is_solution(
  job: Job,
  all: [Condition],
  most_alloy: Weight,
  problem: Problem,
  region: [Limits],
  charge: [Int],
) {
  require job.has_whole_compositions(), is_complete(job, all), is_problem_for(job, all, problem)
  require is_region_for(job, all, most_alloy, region)
  require is_workable(job, charge), makes_at_most(job, charge, most_alloy)
  claim not problem.has_no_solution(region)

  count = job.stock.size
  pieces = range_list(0, count).map(at => charge[at] / job.piece(job.stock[at]).units)
  rules.load_covers_each(charge, count)

  // A workable charge is a whole number of pieces of each item, within the unknowns' limits.
  prove every at in 0..count {
    0 <= pieces[at] <= most_pieces(job, job.stock[at])
      and charge[at] == pieces[at] * job.piece(job.stock[at]).units
  }

  prove every at in 0..all.size {
    region[count + at].allows(dot(problem.rows[at], pieces, count))
  } by {
    row_gives_sum(job, all[at], problem.rows[at], pieces, charge, count)
    workable_meets_condition(job, all[at], most_alloy, charge)
  }
}

// Plans a charge: which ingots and how much scrap to melt for the alloy that a job asks for.

part proofs/planner

import json { Json }
import ./conditions { find_charge, weighs, weights_of }
import ./job { Count, Item, Job, JobError, Weight }
import ./melt { Alloy }
import ./rules { has_no_plan, is_near_least, is_workable }

// Halving the largest Weight this often leaves the smallest.
const max_trimming_tries = 50

pub type Answer =
  | plan(Plan)
  | none_exists  // no charge from this stock meets the job
  | gave_up      // the search stopped early, so there may or may not be a plan

Answer is Json { tag = :member("answer") }

pub data Plan {
  charge: List<Portion>,  // one for each item of the stock, in order, even if none of it is used
  charge_weight: Weight,
  alloy: Alloy,
  is_trimmed: Bool,  // no charge makes less alloy by more than a step of the scale
}

// How much of an item to load. Scrap has no count of ingots.
pub data Portion { item: Text, ingots: Count?, weight: Weight }

pub spec fn Plan.weights(self) -> [Int] { @charge.map(portion => portion.weight.units) }

// Each line names its item, each count of ingots agrees with its weight, and the totals are right.
pub spec fn Plan.adds_up(self, job: Job) -> Bool {
  @charge.size == job.stock.size
    and (every index, item in job.stock { @charge[index].is_of(item) })
    and @charge_weight.units == @weights().sum()
    and @alloy.is_made_by(job, @weights())
}

pub spec fn Portion.is_of(self, item: Item) -> Bool {
  @item == item.name and match item.supply {
    :ingots(held) => @ingots is some(count) and @weight.units == count * held.weight_each.units
    :scrap(_) => @ingots is none
  }
}

spec fn has_a_search_given_up() -> Bool { find_charge returned :gave_up }

// Of the charges that work, this prefers one with less surplus alloy. The same job and `max_steps`
// always get the same answer.
pub fn plan(job: Job, max_steps: Size) -> Answer fails JobError {
  claim if succeeds and result is :plan(found) {
    is_workable(job, found.weights()) and found.adds_up(job)
  }

  claim if succeeds and result is :none_exists { has_no_plan(job) }
  claim if succeeds and result is :plan(found) {
    (if found.is_trimmed { is_near_least(job, found.alloy.weight) })
      and (found.is_trimmed or has_a_search_given_up())
  }

  claim succeeds == job.is_valid()
  claim terminates

  // The harms, in the figures that a worker reads: a spill, a short pour and a spoiled alloy.
  claim if succeeds and result is :plan(found) {
    found.charge_weight <= job.crucible_capacity
      and found.alloy.weight >= job.alloy_wanted
      and every index, element in job.elements {
        element.min_percent <= found.alloy.composition[index].percent <= element.max_percent
      }
  }

  job.validate()

  // No melt makes more than was loaded, so this first search leaves out no charge.
  var steps_left = max_steps
  match find_charge(job, job.crucible_capacity, edit steps_left) {
    :solution(pieces) => {
      best = trim_surplus(job, plan_of(job, pieces), steps_left)
      proof figures_are_within_limits(job, best)
      :plan(best)
    }
    :no_solution => :none_exists
    :gave_up => :gave_up
  }
}

// Bisects on the alloy's weight, until there's no more than a step of the scale to be saved. A try
// that gives up counts as a miss, but it rules nothing out.
fn trim_surplus(job: Job, take first: Plan, steps: Size) -> Plan {
  proved require job.has_whole_compositions()
  proved require is_workable(job, first.weights()) and first.adds_up(job)
  claim is_workable(job, result.weights()) and result.adds_up(job)
  claim result.alloy.weight <= first.alloy.weight
  claim find_charge.calls.size <= max_trimming_tries
  claim if result.is_trimmed { is_near_least(job, result.alloy.weight) }
  claim result.is_trimmed or has_a_search_given_up()

  var best = first, too_little: Weight = job.alloy_wanted, lower_bound = too_little
  var steps_left = steps
  while best.alloy.weight - too_little > job.scale_step {
    invariant lower_bound == job.alloy_wanted or rules.has_no_plan_within(job, lower_bound)
    invariant lower_bound == too_little or has_a_search_given_up()
    invariant find_charge.calls.size <= max_trimming_tries
      and best.alloy.weight.units - too_little.units
        <= 1 << (max_trimming_tries - find_charge.calls.size)
    decreases best.alloy.weight.units - too_little.units

    most_alloy = Weight.units((too_little.units + best.alloy.weight.units) / 2)
    allowed = steps_for_try(job, best.alloy.weight.units - too_little.units, steps_left)
    var unused = allowed
    finding = find_charge(job, most_alloy, edit unused)
    steps_left -= allowed - unused
    match finding {
      :solution(pieces) => best = plan_of(job, pieces)
      :no_solution => {
        too_little = most_alloy
        lower_bound = most_alloy
      }
      :gave_up => too_little = most_alloy
    }
  }

  Plan { ..best, is_trimmed: best.alloy.weight - lower_bound <= job.scale_step }
}

// A try that gives up forfeits all that it might have saved, so it gets many steps while over 1% of
// the alloy is at stake. The last scraps are the hardest to save, and aren't worth a long wait.
fn steps_for_try(job: Job, units_at_stake: Int, steps_left: Size) -> Size {
  if units_at_stake > job.alloy_wanted.units / 100 { steps_left / 4 } else { steps_left / 50 }
}

fn plan_of(job: Job, pieces: [Int]) -> Plan {
  require pieces.size == job.stock.size
  proved require job.has_whole_compositions()
  proved require weighs(job, pieces, weights_of(job, pieces))
  proved require is_workable(job, weights_of(job, pieces))
  claim never panics
  claim result.weights() == weights_of(job, pieces) and result.adds_up(job)

  proof rules.load_covers_each(weights_of(job, pieces), job.stock.size)
  charge = List.filled_by(job.stock.size, index => {
    item = job.stock[index]
    Portion {
      item: item.name,
      ingots: if item.supply is :ingots(_) { pieces[index] } else { none },
      weight: Weight.units(pieces[index] * job.piece(item).units),
    }
  })

  weights = charge.map(portion => portion.weight)
  prove weights.map(weight => weight.units) == weights_of(job, pieces)
  proof rules.load_is_sum(weights_of(job, pieces), job.stock.size)
  prove weights.sum(weight => weight.units) == weights_of(job, pieces).sum()
  Plan {
    charge,
    charge_weight: Weight.units(weights.sum(weight => weight.units)),
    alloy: melt.predict(job, weights),
    is_trimmed: false,
  }
}

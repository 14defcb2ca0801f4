// Plans a charge: which ingots and how much scrap to melt for the alloy that a job asks for.

pub module

import json { Json }
import ./conditions
import ./job { Count, Job, JobError, Weight }
import ./melt { Alloy }
import ./search/search

pub const default_max_steps = 100_000

pub type Answer =
  | plan(Plan)
  | none_exists  // no charge from this stock meets the job
  | gave_up      // the search stopped early, so there may or may not be a plan

Answer is Json { tag = :member("answer") }

pub data Plan {
  charge: List<Portion>,  // one for each item of the stock, in order, even if none of it is used
  charge_weight: Weight,
  alloy: Alloy,
}

// How much of an item to load. Scrap has no count of ingots.
pub data Portion { item: Text, ingots: Count?, weight: Weight }

// The same job and `max_steps` always get the same answer.
pub fn plan(job: Job, max_steps: Size = default_max_steps) -> Answer fails JobError {
  job.validate()

  var steps_left = max_steps
  finding = search.solve(
    conditions.problem_for(job),
    conditions.region_for(job),
    conditions.hints_for(job),
    edit steps_left,
  )
  match finding {
    :solution(pieces) => :plan(plan_of(job, pieces))
    :no_solution => :none_exists
    :gave_up => :gave_up
  }
}

fn plan_of(job: Job, pieces: [Int]) -> Plan {
  charge = List.filled_by(job.stock.size, index => {
    item = job.stock[index]
    Portion {
      item: item.name,
      ingots: if item.supply is :ingots(_) { pieces[index] } else { none },
      weight: Weight.units(pieces[index] * job.piece(item).units),
    }
  })

  weights = charge.map(portion => portion.weight)
  Plan {
    charge,
    charge_weight: Weight.units(weights.sum(weight => weight.units)),
    alloy: melt.predict(job, weights),
  }
}

// Chooses whole ingots and weighed scrap to make an alloy. This is all that a caller imports.

pub module

import ./src/job
import ./src/melt
import ./src/planner

pub type Job = job.Job
pub type Element = job.Element
pub type Item = job.Item
pub type Supply = job.Supply
pub type Ingots = job.Ingots
pub type Scrap = job.Scrap
pub type JobError = job.JobError

pub type Weight = job.Weight
pub type PositiveWeight = job.PositiveWeight
pub type Percent = job.Percent
pub type Fraction = job.Fraction
pub type Count = job.Count
pub type Total = job.Total

pub type Answer = planner.Answer
pub type Plan = planner.Plan
pub type Portion = planner.Portion
pub type Alloy = melt.Alloy
pub type Share = melt.Share

pub const default_max_steps = 100_000

// Returns a plan, or that none exists, or that the search gave up after `max_steps`. The claims of
// `planner.plan` say what each of those guarantees.
pub fn plan(job: Job, max_steps: Size = default_max_steps) -> Answer fails JobError {
  claim same as planner.plan

  planner.plan(job, max_steps)
}

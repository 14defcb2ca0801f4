// The proof that rounding a workable plan's figures takes none of them past a limit.

part of planner

proof fn figures_are_within_limits(job: Job, found: Plan) {
  require is_workable(job, found.weights()), found.adds_up(job)
  claim found.charge_weight <= job.crucible_capacity and found.alloy.weight >= job.alloy_wanted
  claim every index, element in job.elements {
    element.min_percent <= found.alloy.composition[index].percent <= element.max_percent
  }
}

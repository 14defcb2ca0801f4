// The proof that rounding a workable plan's figures takes none of them past a limit.

part of planner

proof fn figures_are_within_limits(job: Job, found: Plan) {
  require is_workable(job, found.weights()), found.adds_up(job)
  claim found.charge_weight <= job.crucible_capacity and found.alloy.weight >= job.alloy_wanted
  claim every index, element in job.elements {
    element.min_percent <= found.alloy.composition[index].percent <= element.max_percent
  }

  charge = found.weights()
  load_is_sum(charge, charge.size)
  prove every index, element in job.elements {
    element.min_percent <= found.alloy.composition[index].percent <= element.max_percent
  } by {
    nearest_is_in_range(
      element,
      found.alloy.composition[index].percent,
      element_mass(job, charge, charge.size, element),
      alloy_mass(job, charge, charge.size),
    )
  }
}

proof fn load_is_sum(charge: [Int], count: Int) {
  require 0 <= count <= charge.size
  claim load(charge, count) == charge[..count].sum()

  if count > 0 { load_is_sum(charge, count - 1) }
}

proof fn nearest_is_in_range(element: Element, percent: Percent, mass: Int, alloy: Int) {
  require alloy > 0, is_in_range(element, mass, alloy), melt.is_nearest(percent, mass, alloy)
  claim element.min_percent <= percent <= element.max_percent
}

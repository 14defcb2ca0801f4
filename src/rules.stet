// What makes a charge workable, in exact arithmetic. The planner's claims are stated in these
// terms. They call none of its code, so that a slip there can't change them too.
//
// A charge is a list of weights, one for each item of the stock, in millionths of the job's unit.

part proofs/rules

import ./job { Element, Item, Job, Weight }

pub spec fn is_workable(job: Job, charge: [Int]) -> Bool {
  count = job.stock.size
  alloy = alloy_mass(job, charge, count)
  charge.size == count
    and (every index in 0..count { can_load(job, job.stock[index], charge[index]) })
    and load(charge, count) <= job.crucible_capacity.units
    and alloy >= job.alloy_wanted.units * 1_000_000_000_000
    and every element in job.elements {
      is_in_range(element, element_mass(job, charge, count, element), alloy)
    }
}

pub spec fn has_no_plan(job: Job) -> Bool {
  every charge: List<Int> { not is_workable(job, charge) }
}

// The charge makes no more than this weight of alloy, before any rounding.
pub spec fn makes_at_most(job: Job, charge: [Int], most: Weight) -> Bool {
  alloy_mass(job, charge, job.stock.size) <= most.units * 1_000_000_000_000
}

pub spec fn has_no_plan_within(job: Job, most: Weight) -> Bool {
  every charge: List<Int> {
    not (is_workable(job, charge) and makes_at_most(job, charge, most))
  }
}

// No workable charge makes less alloy than this by more than a step of the scale.
pub spec fn is_near_least(job: Job, alloy: Weight) -> Bool {
  every charge: List<Int> {
    if is_workable(job, charge) {
      alloy_mass(job, charge, job.stock.size)
        >= (alloy.units - job.scale_step.units) * 1_000_000_000_000
    }
  }
}

// Ingots go in whole, scrap goes in by steps of the scale, and neither can exceed the stock.
pub spec fn can_load(job: Job, item: Item, weight: Int) -> Bool {
  match item.supply {
    :ingots(ingots) => weight % ingots.weight_each.units == 0
      and 0 <= weight <= ingots.count * ingots.weight_each.units
    :scrap(scrap) => weight % job.scale_step.units == 0 and 0 <= weight <= scrap.weight.units
  }
}

pub spec fn is_in_range(element: Element, mass: Int, alloy: Int) -> Bool {
  element.min_percent.units * alloy <= 1_000_000 * mass <= element.max_percent.units * alloy
}

// The weight of the first `count` items of the charge.
pub spec fn load(charge: [Int], count: Int) -> Int {
  if count <= 0 or count > charge.size { 0 } else { load(charge, count - 1) + charge[count - 1] }
}

// What's left of the first `count` items after melting. A *mass* is a weight times 10^12.
pub spec fn alloy_mass(job: Job, charge: [Int], count: Int) -> Int {
  job.elements.sum(element => element_mass(job, charge, count, element))
}

pub spec fn element_mass(job: Job, charge: [Int], count: Int, element: Element) -> Int {
  if count <= 0 or count > charge.size or count > job.stock.size { return 0 }
  element_mass(job, charge, count - 1, element)
    + charge[count - 1] * surviving_part(job.stock[count - 1], element)
}

// The mass of the element that each unit of the item's weight leaves in the alloy.
pub spec fn surviving_part(item: Item, element: Element) -> Int {
  percent = item.composition.get(element.name) else return 0
  percent.units * (1_000_000 - element.loss_fraction.units)
}

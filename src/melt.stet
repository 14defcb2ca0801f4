// Predicts the alloy that a charge makes. Nothing is rounded until the prediction is written down.

import ./job { Element, Item, Job, Percent, Weight, whole }
import ./rules { alloy_mass, element_mass, load }

// A share times the fraction that's kept is counted in parts of this.
pub const whole_squared = 1_000_000_000_000

pub data Alloy {
  weight: Weight,            // rounded down
  composition: List<Share>,  // one for each of the job's elements, in order
}

// The percentage is rounded to the nearest 0.0001.
pub data Share { element: Text, percent: Percent }

// The alloy is what this charge makes, to the precision of its figures.
pub spec fn Alloy.is_made_by(self, job: Job, charge: [Int]) -> Bool {
  alloy = alloy_mass(job, charge, job.stock.size)
  @weight.units == alloy / 1_000_000_000_000
    and @composition.size == job.elements.size
    and every index, element in job.elements {
      @composition[index].element == element.name
        and is_nearest(
          @composition[index].percent,
          element_mass(job, charge, job.stock.size, element),
          alloy,
        )
    }
}

pub spec fn is_nearest(percent: Percent, mass: Int, alloy: Int) -> Bool {
  -alloy <= 2 * (percent.units * alloy - 1_000_000 * mass) <= alloy
}

// Returns how much of the item's weight ends up in the alloy as this element, out of
// `whole_squared`.
pub fn element_yield(item: Item, element: Element) -> Int {
  item.share(element) * (whole - element.loss_fraction.units)
}

// Returns how much of the item's weight ends up in the alloy, out of `whole_squared`.
pub fn alloy_yield(job: Job, item: Item) -> Int {
  job.elements.sum(element => element_yield(item, element))
}

// These keep every mass within an i128, and the alloy's weight within a Weight.
internal spec fn can_melt(job: Job, charge: [Int]) -> Bool {
  job.has_whole_compositions() and load(charge, job.stock.size) <= 1_000_000_000_000_000
}

// Melts these weights of the stock's items.
internal fn predict(job: Job, weights: [Weight]) -> Alloy {
  require weights.size == job.stock.size
  spec charge = weights.map(weight => weight.units)
  proved require can_melt(job, charge) and alloy_mass(job, charge, job.stock.size) > 0
  claim result.is_made_by(job, charge)
  claim never panics

  proof rules.masses_are_bounded(job, charge, job.stock.size)
  var total: i128 = 0
  for index, element in job.elements {
    invariant total
      == job.elements[..index].sum(each => element_mass(job, charge, weights.size, each))

    total += surviving_mass(job, weights, element)
  }

  composition = job.elements.map(element => Share {
    element: element.name,
    percent: nearest_percent(surviving_mass(job, weights, element), total),
  })

  Alloy { weight: Weight.units(Int(total / whole_squared)), composition }
}

fn nearest_percent(mass: i128, alloy: i128) -> Percent {
  require alloy > 0
  proved require 0 <= mass <= alloy <= 1_000_000_000_000_000 * whole_squared
  claim is_nearest(result, mass, alloy)
  claim never panics

  Percent.units(Int((mass * whole).div_round(alloy, :half_even) else never))
}

// Returns the element's weight in the alloy, in a Weight's units times `whole_squared`.
fn surviving_mass(job: Job, weights: [Weight], element: Element) -> i128 {
  require weights.size == job.stock.size
  spec charge = weights.map(weight => weight.units)
  proved require can_melt(job, charge) and job.elements.has(element)
  claim result == element_mass(job, charge, job.stock.size, element)
  claim never panics

  var mass: i128 = 0
  for index, item in job.stock {
    invariant mass == element_mass(job, charge, index, element)

    proof rules.masses_are_bounded(job, charge, index + 1)
    proof rules.load_grows(charge, index + 1, charge.size)
    mass += i128(weights[index].units) * element_yield(item, element)
  }

  mass
}

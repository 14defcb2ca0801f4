// Predicts the alloy that a charge makes. Nothing is rounded until the prediction is written down.

pub module

import ./job { Element, Item, Job, Percent, Weight, whole }

// A share times the fraction that's kept is counted in parts of this.
pub const whole_squared = 1_000_000_000_000

pub data Alloy {
  weight: Weight,            // rounded down
  composition: List<Share>,  // one for each of the job's elements, in order
}

// The percentage is rounded to the nearest 0.0001.
pub data Share { element: Text, percent: Percent }

// Returns how much of the item's weight ends up in the alloy as this element, out of
// `whole_squared`.
pub fn element_yield(item: Item, element: Element) -> Int {
  item.share(element) * (whole - element.loss_fraction.units)
}

// Returns how much of the item's weight ends up in the alloy, out of `whole_squared`.
pub fn alloy_yield(job: Job, item: Item) -> Int {
  job.elements.sum(element => element_yield(item, element))
}

// Melts these weights of the stock's items. The job has to be valid, the charge can be no heavier
// than the largest Weight, and some of it has to survive.
internal fn predict(job: Job, weights: [Weight]) -> Alloy {
  require weights.size == job.stock.size

  masses = job.elements.map(element => surviving_mass(job, weights, element))
  var total: i128 = 0
  for mass in masses { total += mass }

  var composition = List<Share>()
  for index, element in job.elements {
    share = (masses[index] * whole).div_round(total, :half_even) else panic("no alloy is left")
    composition.push(Share { element: element.name, percent: Percent.units(Int(share)) })
  }

  Alloy { weight: Weight.units(Int(total / whole_squared)), composition }
}

// Returns the element's weight in the alloy, in a Weight's units times `whole_squared`.
fn surviving_mass(job: Job, weights: [Weight], element: Element) -> i128 {
  var mass: i128 = 0
  for index, item in job.stock {
    mass += i128(weights[index].units) * element_yield(item, element)
  }

  mass
}

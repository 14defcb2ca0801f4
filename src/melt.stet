// Predicts the alloy that a charge makes. Nothing is rounded until the prediction is written down.

pub module

import ./job { Element, Item, Job, Percent, Weight, whole }
import ./rules { alloy_mass, element_mass }

// A share times the fraction that's kept is counted in parts of this.
pub const whole_squared = 1_000_000_000_000

pub data Alloy {
  weight: Weight,            // rounded down
  composition: List<Share>,  // one for each of the job's elements, in order
}

// The percentage is rounded to the nearest 0.0001.
pub data Share { element: Text, percent: Percent }

// The alloy is what this charge makes, to the precision of its figures.
pub spec fn Alloy.is_made_by(self, job: Job, charge: [Int]) -> Bool {
  alloy = alloy_mass(job, charge, job.stock.size)
  @weight.units == alloy / 1_000_000_000_000
    and @composition.size == job.elements.size
    and every index, element in job.elements {
      @composition[index].element == element.name
        and is_nearest(
          @composition[index].percent,
          element_mass(job, charge, job.stock.size, element),
          alloy,
        )
    }
}

pub spec fn is_nearest(percent: Percent, mass: Int, alloy: Int) -> Bool {
  -alloy <= 2 * (percent.units * alloy - 1_000_000 * mass) <= alloy
}

// Returns how much of the item's weight ends up in the alloy as this element, out of
// `whole_squared`.
pub fn element_yield(item: Item, element: Element) -> Int {
  item.share(element) * (whole - element.loss_fraction.units)
}

// Returns how much of the item's weight ends up in the alloy, out of `whole_squared`.
pub fn alloy_yield(job: Job, item: Item) -> Int {
  job.elements.sum(element => element_yield(item, element))
}

// Melts these weights of the stock's items. The job has to be valid, the charge can be no heavier
// than the largest Weight, and some of it has to survive.
internal fn predict(job: Job, weights: [Weight]) -> Alloy {
  require weights.size == job.stock.size
  claim result.is_made_by(job, weights.map(weight => weight.units))

  spec charge = weights.map(weight => weight.units)
  var total: i128 = 0
  for index, element in job.elements {
    invariant total
      == job.elements[..index].sum(each => element_mass(job, charge, weights.size, each))

    total += surviving_mass(job, weights, element)
  }

  if total <= 0 { panic("no alloy is left") }
  composition = job.elements.map(element => Share {
    element: element.name,
    percent: nearest_percent(surviving_mass(job, weights, element), total),
  })

  Alloy { weight: Weight.units(Int(total / whole_squared)), composition }
}

fn nearest_percent(mass: i128, alloy: i128) -> Percent {
  require alloy > 0
  claim is_nearest(result, mass, alloy)

  Percent.units(Int((mass * whole).div_round(alloy, :half_even) else never))
}

// Returns the element's weight in the alloy, in a Weight's units times `whole_squared`.
fn surviving_mass(job: Job, weights: [Weight], element: Element) -> i128 {
  require weights.size == job.stock.size
  spec charge = weights.map(weight => weight.units)
  claim result == element_mass(job, charge, job.stock.size, element)

  var mass: i128 = 0
  for index, item in job.stock {
    invariant mass == element_mass(job, charge, index, element)

    mass += i128(weights[index].units) * element_yield(item, element)
  }

  mass
}

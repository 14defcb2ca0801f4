// A slow model of the spec, which shares no arithmetic with the planner. Weights are in millionths.
import ./job { Job }

// Returns each element's weight after melting, times 10^12.
pub fn melted(job: Job, weights: [Int]) -> List<i128> {
  job.elements.map(element => {
    var loaded: i128 = 0
    for index, item in job.stock {
      for name, percent in item.composition {
        if name == element.name { loaded += i128(weights[index]) * percent.units }
      }
    }

    loaded * 1_000_000 - loaded * element.loss_fraction.units
  })
}

pub fn total(masses: [i128]) -> i128 {
  var sum: i128 = 0
  for mass in masses { sum += mass }
  sum
}

pub fn works(job: Job, weights: [Int]) -> Bool {
  for index, item in job.stock {
    weight = weights[index]
    is_loadable = match item.supply {
      :ingots(ingots) =>
        weight % ingots.weight_each.units == 0 and weight / ingots.weight_each.units <= ingots.count
      :scrap(scrap) => weight % job.scale_step.units == 0 and weight <= scrap.weight.units
    }

    if weight < 0 or not is_loadable { return false }
  }

  if weights.sum() > job.crucible_capacity.units { return false }
  masses = melted(job, weights)
  alloy = total(masses)
  for index, element in job.elements {
    if masses[index] * 1_000_000 < alloy * element.min_percent.units { return false }
    if masses[index] * 1_000_000 > alloy * element.max_percent.units { return false }
  }

  alloy >= i128(job.alloy_wanted.units) * 1_000_000_000_000
}

// Tries every way to load the stock.
pub fn workable_charges(job: Job) -> List<List<Int>> {
  var charges: List<List<Int>> = [[]]
  for item in job.stock {
    (step, held) = match item.supply {
      :ingots(ingots) => (ingots.weight_each.units, ingots.weight_each.units * ingots.count)
      :scrap(scrap) => (job.scale_step.units, scrap.weight.units)
    }

    var longer = List<List<Int>>()
    for charge in charges {
      for weight in 0..=held by step { longer.push(charge + [weight]) }
    }

    charges = longer
  }

  charges.filter(charge => works(job, charge))
}

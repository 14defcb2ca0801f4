// Jobs of a real size that are known to have a plan, because they're built around a charge.
import random
import ./job { Fraction, Item, Job, Percent, PositiveWeight, Weight }
import ./model
import ./samples { element, ingots, scrap }

pub data Shape {
  items: Int,
  elements: Int,
  scrap_chance: F64 = 0.4,
  ingot_units: Int = 1_000_000,  // the smallest ingot, in millionths
  scale_step: PositiveWeight = 0.01,
  range_percent: Int = 10,  // the width of an element's range, relative to its share
}

pub fn planted_job(shape: Shape, seed: Int) -> Job {
  var rng = random.new(seed), weights = List<Int>()
  var job = Job {
    alloy_wanted: 1,
    crucible_capacity: 0,
    scale_step: shape.scale_step,
    elements: [],
    stock: [],
  }

  for index in 0..shape.elements {
    job.elements.push(element("E{index}", 0, 100, Fraction.units(2_000 * rng.below(100))))
  }

  for index in 0..shape.items {
    item = random_item(edit rng, shape, "item {index}")
    pieces = if index == 0 or rng.chance(0.4) {
      rng.between(1, job.pieces_in_stock(item))
    } else {
      0
    }

    weights.push(pieces * job.piece(item).units)
    job.stock.push(item)
  }

  masses = model.melted(job, weights)
  total = model.total(masses)
  for index, edit wanted in job.elements {
    share = Int(masses[index] * 1_000_000 / total)
    width = min(share, 200_000) * shape.range_percent / 100
    below = rng.between(0, width)
    wanted.min_percent = Percent.units(share - below)
    wanted.max_percent = Percent.units(min(share + 1 + width - below, 1_000_000))
  }

  job.alloy_wanted = PositiveWeight.units(Int(total / 1_010_000_000_000))
  job.crucible_capacity = Weight.units(weights.sum() + weights.sum() / 50)
  job
}

// Most items are the first element, with a lot of one other and traces of the rest.
fn random_item(edit rng: random.Rng, shape: Shape, name: Str) -> Item {
  var parts = List.filled_by(shape.elements, _ => rng.below(2) * rng.below(3_000))
  parts[rng.below(shape.elements)] += rng.below(900_000)
  parts[0] += 1_000_000 - parts.sum()
  shares = List.filled_by(parts.size, index => ("E{index}", Percent.units(parts[index])))
  weight = shape.ingot_units * rng.between(100, 2_000) / 100
  if rng.chance(shape.scrap_chance) {
    scrap(name, Weight.units(shape.scale_step.units + weight), shares)
  } else {
    ingots(name, rng.between(1, 6), PositiveWeight.units(weight), shares)
  }
}

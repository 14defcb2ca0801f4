// Short ways to write jobs in tests.
import random
import ./job { Count, Element, Fraction, Ingots, Item, Job, Percent, PositiveWeight, Scrap, Weight }

pub fn element(name: Str, min: Percent, max: Percent, loss: Fraction = 0) -> Element {
  Element { name, min_percent: min, max_percent: max, loss_fraction: loss }
}

pub fn ingots(name: Str, count: Count, each: PositiveWeight, shares: [(Text, Percent)]) -> Item {
  Item {
    name,
    supply: :ingots(Ingots { count, weight_each: each }),
    composition: Map.of_pairs(shares),
  }
}

pub fn scrap(name: Str, weight: Weight, shares: [(Text, Percent)]) -> Item {
  Item { name, supply: :scrap(Scrap { weight }), composition: Map.of_pairs(shares) }
}

// 20 kg of brass, from a melt that loses a tenth of its zinc.
pub fn brass() -> Job {
  Job {
    alloy_wanted: 20,
    crucible_capacity: 25,
    scale_step: 0.1,
    elements: [element("Cu", 68, 72), element("Zn", 28, 32, loss: 0.1)],
    stock: [
      ingots("copper", 3, 5, [("Cu", 100)]),
      ingots("zinc", 4, 2, [("Zn", 100)]),
      scrap("turnings", 8.05, [("Cu", 60), ("Zn", 40)]),
    ],
  }
}

// A job of three elements and up to four items, with few enough charges to try them all. Its round
// numbers often put a charge exactly on a limit.
pub fn tiny_job(seed: Int) -> Job {
  var rng = random.new(seed), stock = List<Item>(), elements = List<Element>()
  for index in 0..rng.between(2, 4) {
    a = 10 * rng.below(11)
    b = min(10 * rng.below(8), 100 - a)
    shares: List<(Text, Percent)> = [
      ("A", Percent(a)),
      ("B", Percent(b)),
      ("C", Percent(100 - a - b)),
    ]
    stock.push(
      if rng.chance(0.5) {
        ingots(
          "item {index}",
          rng.below(5),
          PositiveWeight.units(250_000 * rng.between(1, 12)),
          shares,
        )
      } else {
        scrap("item {index}", Weight.units(100_000 * rng.below(35)), shares)
      }
    )
  }

  losses: List<Fraction> = [0, 0, 0, 0.02, 0.125, 0.5, 1]
  for name in ["A", "B", "C"] {
    low = max(5 * rng.between(-6, 7), 0)
    high = min(low + 5 * rng.below(26), 100)
    elements.push(element(name, Percent(low), Percent(high), losses[rng.below(losses.size)]))
  }

  Job {
    alloy_wanted: PositiveWeight.units(500_000 * rng.between(1, 8)),
    crucible_capacity: Weight.units(500_000 * rng.below(20)),
    scale_step: 0.5,
    elements,
    stock,
  }
}

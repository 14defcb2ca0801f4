// Short ways to write jobs in tests.
import ./job { Count, Element, Fraction, Ingots, Item, Job, Percent, PositiveWeight, Scrap, Weight }

pub fn element(name: Str, min: Percent, max: Percent, loss: Fraction = 0) -> Element {
  Element { name, min_percent: min, max_percent: max, loss_fraction: loss }
}

pub fn ingots(name: Str, count: Count, each: PositiveWeight, shares: [(Text, Percent)]) -> Item {
  Item {
    name,
    supply: :ingots(Ingots { count, weight_each: each }),
    composition: Map.of_pairs(shares),
  }
}

pub fn scrap(name: Str, weight: Weight, shares: [(Text, Percent)]) -> Item {
  Item { name, supply: :scrap(Scrap { weight }), composition: Map.of_pairs(shares) }
}

// 20 kg of brass, from a melt that loses a tenth of its zinc.
pub fn brass() -> Job {
  Job {
    alloy_wanted: 20,
    crucible_capacity: 25,
    scale_step: 0.1,
    elements: [element("Cu", 68, 72), element("Zn", 28, 32, loss: 0.1)],
    stock: [
      ingots("copper", 3, 5, [("Cu", 100)]),
      ingots("zinc", 4, 2, [("Zn", 100)]),
      scrap("turnings", 8.05, [("Cu", 60), ("Zn", 40)]),
    ],
  }
}

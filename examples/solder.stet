// Calls the library to plan 5 kg of solder.

import crucible { Element, Ingots, Item, Job, Scrap }

fn main() {
  job = Job {
    alloy_wanted: 5,
    crucible_capacity: 6,
    scale_step: 0.01,
    elements: [
      Element { name: "Sn", min_percent: 59.5, max_percent: 61.5, loss_fraction: 0.01 },
      Element { name: "Pb", min_percent: 38.5, max_percent: 40.5, loss_fraction: 0.02 },
    ],
    stock: [
      Item {
        name: "tin",
        supply: :ingots(Ingots { count: 4, weight_each: 1 }),
        composition: Map.of_pairs([("Sn", 100)]),
      },
      Item {
        name: "pipe",
        supply: :scrap(Scrap { weight: 3.2 }),
        composition: Map.of_pairs([("Pb", 97), ("Sn", 3)]),
      },
    ],
  }

  match crucible.plan(job) {
    :plan(plan) => for portion in plan.charge { Console.print("{portion.item}: {portion.weight}") }
    :none_exists => Console.print("no plan exists")
    :gave_up => Console.print("the search gave up")
  }
}

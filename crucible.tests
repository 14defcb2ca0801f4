import ./src/model
import ./src/planted { Shape, planted_job }
import ./src/samples { brass, element, ingots, scrap, tiny_job }

fn loaded(found: Plan) -> List<Int> { found.charge.map(portion => portion.weight.units) }

// Expects a plan that the model accepts, whose every figure is what the model gives.
fn expect_plan(job: Job, answer: Answer) -> Plan {
  :plan(found) = answer else panic("expected a plan, but got {answer} for {job}")
  expect model.works(job, loaded(found))
  expect found.charge_weight.units == loaded(found).sum()
  for index, item in job.stock {
    portion = found.charge[index]
    expect portion.item == item.name
    match item.supply {
      :ingots(held) => expect portion.ingots == portion.weight.units / held.weight_each.units
      :scrap(_) => expect portion.ingots is none
    }
  }

  masses = model.melted(job, loaded(found))
  total = model.total(masses)
  expect found.alloy.weight.units == total / 1_000_000_000_000
  for index, wanted in job.elements {
    share = found.alloy.composition[index]
    expect share.element == wanted.name
      and wanted.min_percent <= share.percent <= wanted.max_percent
    expect 2 * (total * share.percent.units - masses[index] * 1_000_000).abs() <= total
  }

  found
}

fn planned(job: Job) -> Plan { expect_plan(job, plan(job)) }

test "brass is made from ingots and scrap" { _ = planned(brass()) }

test "there's a plan just when trying every charge finds one" {
  var with_plan = 0
  for seed in 0..3_000 {
    job = tiny_job(seed)
    if model.workable_charges(job).is_empty() {
      expect plan(job) == :none_exists
    } else {
      _ = planned(job)
      with_plan += 1
    }
  }

  expect 300 < with_plan < 2_700  // Both answers have to be common for this to show much.
}

test "no charge has less surplus by more than a step of the scale, unless the plan says so" {
  max_steps = each(default_max_steps, 2)
  for seed in 0..3_000 {
    job = tiny_job(seed)
    :plan(found) = plan(job, max_steps) else continue
    if max_steps == 2 and not found.is_trimmed { continue }
    expect found.is_trimmed
    for charge in model.workable_charges(job) {
      other = model.total(model.melted(job, charge)) / 1_000_000_000_000
      expect found.alloy.weight.units <= other + job.scale_step.units
    }
  }
}

test "two small ingots are preferred to a large one that makes more" {
  job = Job {
    ..brass(),
    alloy_wanted: 11,
    elements: [element("Cu", 100, 100)],
    stock: [ingots("large", 1, 20, [("Cu", 100)]), ingots("small", 3, 6, [("Cu", 100)])],
  }

  expect loaded(planned(job)) == [0, 12_000_000]
}

test "metal that's in range before melting can be out of range after it" {
  job = Job { ..brass(), stock: [scrap("sheet", 30, [("Cu", 71), ("Zn", 29)])] }
  expect plan(job) == :none_exists
  _ = planned(Job { ..job, elements: [element("Cu", 68, 72), element("Zn", 28, 32)] })
}

test "a scale can be too coarse for a small addition" {
  job = Job {
    ..brass(),
    scale_step: 0.5,
    elements: [element("Cu", 99, 100), element("P", 0.1, 0.4)],
    stock: [ingots("copper", 4, 5, [("Cu", 100)]), scrap("phosphorus", 1, [("P", 100)])],
  }

  expect plan(job) == :none_exists
  expect loaded(planned(Job { ..job, scale_step: 0.05 })) == [20_000_000, 50_000]
}

test "the crucible may be exactly full, and has to hold what will be lost too" {
  job = Job {
    ..brass(),
    alloy_wanted: 9,
    crucible_capacity: 10,
    elements: [element("Zn", 100, 100, loss: 0.1)],
    stock: [ingots("zinc", Int.max_value(), 2, [("Zn", 100)])],
  }

  expect planned(job).charge == [Portion { item: "zinc", ingots: 5, weight: 10 }]
  expect plan(Job { ..job, crucible_capacity: 9.999_999 }) == :none_exists
  expect plan(Job { ..job, alloy_wanted: 9.000_001 }) == :none_exists
}

test "nothing comes of no stock, no elements, no crucible or a total loss" {
  expect plan(Job { ..brass(), stock: [] }) == :none_exists
  expect plan(Job { ..brass(), stock: [], elements: [] }) == :none_exists
  expect plan(Job { ..brass(), crucible_capacity: 0 }) == :none_exists
  all_lost = [element("Cu", 0, 100, loss: 1), element("Zn", 0, 100, loss: 1)]
  expect plan(Job { ..brass(), elements: all_lost }) == :none_exists
}

test "a search that runs out of steps says so" { expect plan(brass(), max_steps: 0) == :gave_up }

test "a job with a mistake is refused" {
  expect plan(Job { ..brass(), elements: [element("Cu", 0, 100)] }) fails :unknown_element(
    "zinc",
    "Zn",
  )
}

test "ingots that were weighed one by one aren't tried in every combination" {
  // Any nine are too few, and any ten overload the crucible.
  job = Job {
    ..brass(),
    alloy_wanted: 93,
    crucible_capacity: 98,
    elements: [element("Cu", 100, 100)],
    stock: List.filled_by(40, index => {
      ingots("bar {index}", 1, PositiveWeight.units(9_900_000 + 5_000 * index), [("Cu", 100)])
    }),
  }

  expect plan(job, max_steps: 10) == :none_exists
}

test "an exact alloy is found, though few weights on a fine scale make it" {
  job = Job {
    alloy_wanted: 100,
    crucible_capacity: 200,
    scale_step: 0.01,
    elements: [element("Sn", 63, 63, loss: 0.005), element("Pb", 37, 37, loss: 0.02)],
    stock: [scrap("tin", 200, [("Sn", 100)]), scrap("lead", 200, [("Pb", 100)])],
  }

  expect loaded(planned(job)) == [123_480_000, 73_630_000]
}

test "three heaps of scrap and a fine scale leave no surplus to speak of" {
  job = Job {
    alloy_wanted: 800,
    crucible_capacity: 1_600,
    scale_step: 0.01,
    elements: [
      element("Cu", 50, 53.3, loss: 0.1),
      element("Zn", 45.2, 47, loss: 0.1),
      element("Pb", 0, 0.2),
      element("Fe", 0, 0.12),
      element("Sn", 0, 0.19, loss: 0.02),
    ],
    stock: [
      scrap("zinc", 4_000, [("Cu", 5.6), ("Zn", 94), ("Pb", 0.1), ("Fe", 0.12), ("Sn", 0.18)]),
      scrap("rod", 4_000, [("Cu", 51.38), ("Zn", 48.28), ("Pb", 0.07), ("Sn", 0.27)]),
      scrap("sheet", 4_000, [("Cu", 66.47), ("Zn", 33), ("Pb", 0.28), ("Fe", 0.24), ("Sn", 0.01)]),
    ],
  }

  expect planned(job).alloy.weight <= 800.01
}

fn expect_plans(shape: Shape, count: Int) {
  for seed in 0..count { _ = planned(planted_job(shape, seed)) }
}

test "a plan is found for a foundry's stock" { expect_plans(Shape { items: 30, elements: 8 }, 40) }

test "a plan is found with a coarse scale and narrow ranges" {
  set_time_limit(120s)
  expect_plans(Shape { items: 40, elements: 10, scale_step: 0.5, range_percent: 2 }, 20)
}

test "a plan is found with no scrap at all" {
  expect_plans(Shape { items: 15, elements: 5, scrap_chance: 0.0 }, 20)
}

test "a plan is found at the smallest and the largest weights, with the finest scale" {
  ingot_units = each(100, 1_000_000, 800_000_000_000)
  expect_plans(Shape { items: 10, elements: 5, ingot_units, scale_step: 0.000_001 }, 20)
}

test "scrap that can be weighed finely makes just what's wanted, with room for twice as much" {
  set_time_limit(120s)
  shape = Shape {
    items: each(3, 5),
    elements: 3,
    scrap_chance: 1.0,
    ingot_units: 100_000_000,
    range_percent: each(1, 10),
  }

  for seed in 0..300 {
    // Half of the planted charge works too, give or take a few steps of the scale.
    var job = planted_job(shape, seed)
    job.alloy_wanted = PositiveWeight.units(job.alloy_wanted.units / 2)
    expect planned(job).alloy.weight - job.alloy_wanted <= 1
  }
}

// A hard job: few charges fit such narrow ranges on this scale. The planted one has 1% of surplus,
// but the crucible has room for far more.
fn roomy_job(seed: Int) -> Job {
  shape = Shape { items: 14, elements: 3, scrap_chance: 1.0, scale_step: 1, range_percent: 2 }
  job = planted_job(shape, seed)
  Job { ..job, crucible_capacity: Weight.units(3 * job.crucible_capacity.units) }
}

// Returns true if the plan makes more than the planted charge, by over 1% and a step of the scale.
fn is_wasteful(job: Job, found: Plan) -> Bool {
  found.alloy.weight.units > job.alloy_wanted.units * 102 / 100 + job.scale_step.units
}

test "trimming doesn't settle for a large surplus while it has steps to spare" {
  job = roomy_job(20)
  expect not is_wasteful(job, planned(job))
}

test "a hard job seldom gets a large surplus, and its plan then says so" {
  set_time_limit(120s)
  var wasteful = 0
  for seed in 0..60 {
    job = roomy_job(seed)
    found = planned(job)
    if not is_wasteful(job, found) { continue }
    expect not found.is_trimmed
    wasteful += 1
  }

  expect wasteful <= 1  // No number of steps is enough for every job.
}

// Generated numbers lean toward the ends of their ranges.
test "any weights, ranges and losses get a sound answer" (
  wanted: PositiveWeight,
  capacity: Weight,
  step: PositiveWeight,
  lines: List<(Supply, Percent)>,
  range: (Percent, Percent),
  losses: (Fraction, Fraction),
) {
  job = Job {
    alloy_wanted: wanted,
    crucible_capacity: capacity,
    scale_step: step,
    elements: [
      element("A", min(range.0, range.1), max(range.0, range.1), losses.0),
      element("B", 0, 100, losses.1),
    ],
    stock: List.filled_by(lines.size, index => {
      (supply, share) = lines[index]
      Item {
        name: "{index}",
        supply,
        composition: Map.of_pairs([("A", share), ("B", 100 - share)]),
      }
    }),
  }

  answer = plan(job, max_steps: 500)
  if answer is :plan(_) { _ = expect_plan(job, answer) }
}

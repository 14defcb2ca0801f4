// Facts about loads and masses, for the proofs of the search's conditions and of a plan's figures.

part of rules

internal spec fn total_yield(job: Job, item: Item) -> Int {
  job.elements.sum(element => surviving_part(item, element))
}

internal proof fn one_more_item(job: Job, charge: [Int], count: Int, elements: [Element]) {
  require 0 < count <= job.stock.size, charge.size == job.stock.size
  claim elements.sum(element => element_mass(job, charge, count, element))
    == elements.sum(element => element_mass(job, charge, count - 1, element))
      + charge[count - 1] * elements.sum(element => surviving_part(job.stock[count - 1], element))

  if elements.size > 0 {
    one_more_item(job, charge, count, elements[..elements.size - 1])
  }
}

// Melting makes no metal.
internal proof fn masses_are_bounded(job: Job, charge: [Int], count: Int) {
  require job.has_whole_compositions(), 0 <= count <= job.stock.size, charge.size == job.stock.size
  require every weight in charge { weight >= 0 }
  claim 0 <= alloy_mass(job, charge, count) <= 1_000_000_000_000 * load(charge, count)
  claim every element in job.elements {
    0 <= element_mass(job, charge, count, element) <= alloy_mass(job, charge, count)
  }

  if count > 0 {
    masses_are_bounded(job, charge, count - 1)
    one_more_item(job, charge, count, job.elements)
    yield_is_bounded(job.stock[count - 1], job.elements)
    prove 0 <= total_yield(job, job.stock[count - 1]) <= 1_000_000_000_000
  }
}

proof fn yield_is_bounded(item: Item, elements: [Element]) {
  claim 0
    <= elements.sum(element => surviving_part(item, element))
    <= 1_000_000 * elements.sum(element => item.share(element))

  if elements.size > 0 { yield_is_bounded(item, elements[..elements.size - 1]) }
}

internal proof fn load_covers_each(charge: [Int], count: Int) {
  require 0 <= count <= charge.size, every weight in charge { weight >= 0 }
  claim load(charge, count) >= 0 and every at in 0..count { charge[at] <= load(charge, count) }

  if count > 0 { load_covers_each(charge, count - 1) }
}

internal proof fn load_is_sum(charge: [Int], count: Int) {
  require 0 <= count <= charge.size
  claim load(charge, count) == charge[..count].sum()

  if count > 0 { load_is_sum(charge, count - 1) }
}

internal proof fn load_grows(charge: [Int], fewer: Int, count: Int) {
  require 0 <= fewer <= count <= charge.size, every weight in charge { weight >= 0 }
  claim 0 <= load(charge, fewer) <= load(charge, count)

  if fewer < count { load_grows(charge, fewer, count - 1) }
}

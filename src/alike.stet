// Finds ingots that are nearly interchangeable, such as those of one batch that were weighed one by
// one. Deciding how many of them to take, before which ones, spares the search from trying every
// combination. A poor grouping only slows it down.

import ./job { Item, Job }

// Ingots are alike within this much of the heavier one's weight, and this much of each element.
const weight_tolerance_percent = 15
const share_tolerance = 30_000

pub fn are_alike(job: Job, a: Item, b: Item) -> Bool {
  if a.supply is :scrap(_) or b.supply is :scrap(_) { return false }
  (x, y) = (job.piece(a).units, job.piece(b).units)
  100 * (x - y).abs() <= weight_tolerance_percent * max(x, y)
    and job.elements.all(element => (a.share(element) - b.share(element)).abs() <= share_tolerance)
}

// Returns one item to stand for each group of two or more that are alike.
pub fn examples(job: Job) -> List<Item> {
  var found = List<Item>()
  for item in job.stock {
    if found.any(example => are_alike(job, example, item)) { continue }
    if job.stock.count(other => are_alike(job, item, other)) >= 2 { found.push(item) }
  }

  found
}

import ./samples { brass, element, scrap }

test "a piece is one ingot or one step of the scale, and a part of a step doesn't count" {
  job = brass()
  expect job.stock.map(item => job.piece(item).units) == [5_000_000, 2_000_000, 100_000]
  expect job.stock.map(item => job.pieces_in_stock(item)) == [3, 4, 80]
}

test "a sound job is accepted, even with no stock" {
  brass().validate()
  Job { ..brass(), stock: [] }.validate()
}

test "an element has one range, which runs upward" {
  var job = brass()
  job.elements.push(element("Cu", 0, 100))
  expect job.validate() fails :repeated_element("Cu")
  job.elements[2] = element("Pb", 0.2, 0.1)
  expect job.validate() fails :backward_range("Pb")
}

test "an item has its own name, and all of it is accounted for" {
  var job = brass()
  job.stock.push(scrap("zinc", 1, [("Zn", 100)]))
  expect job.validate() fails :repeated_item("zinc")
  job.stock[3] = scrap("taps", 1, [("Cu", 98), ("Pb", 2)])
  expect job.validate() fails :unknown_element("taps", "Pb")
  job.stock[3] = scrap("taps", 1, [("Cu", 99.9999)])
  expect job.validate() fails :incomplete_composition("taps", 99.9999)
  job.stock[3] = scrap("taps", 1, [("Cu", 70), ("Zn", 31)])
  expect job.validate() fails :incomplete_composition("taps", 101)
}

import ./samples { brass, ingots, scrap }

test "only ingots of about the same weight and metal make a group" {
  job = Job {
    ..brass(),
    stock: [
      ingots("zinc", 9, 10, [("Zn", 100)]),
      ingots("copper", 1, 10, [("Cu", 100)]),
      ingots("small copper", 1, 5, [("Cu", 100)]),
      ingots("more copper", 1, 10.4, [("Cu", 99), ("Zn", 1)]),
      scrap("wire", 10, [("Cu", 100)]),
      scrap("pipe", 10, [("Cu", 100)]),
    ],
  }

  expect examples(job).map(item => item.name) == ["copper"]
}

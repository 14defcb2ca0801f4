import ./samples { brass, element, scrap }

fn Alloy.percents(self) -> List<Percent> { @composition.map(share => share.percent) }

test "what's lost of one element raises the share of the others" {
  // 10 + 3 kg of copper, and nine tenths of 4 + 2 kg of zinc.
  expect predict(brass(), [10, 4, 5]) == Alloy {
    weight: 18.4,
    composition: [
      Share { element: "Cu", percent: 70.6522 },
      Share { element: "Zn", percent: 29.3478 },
    ],
  }
}

test "an element can burn off altogether" {
  job = Job { ..brass(), elements: [element("Cu", 0, 100), element("Zn", 0, 100, loss: 1)] }
  alloy = predict(job, [0, 2, 5])
  expect alloy.weight == 3 and alloy.percents() == [100, 0]
}

test "the alloy's weight is never rounded up" {
  expect predict(brass(), [0, 0, 0.000_01]).weight == 0.000_009
}

test "the largest weight is exact" {
  job = Job { ..brass(), stock: [scrap("heap", 1_000_000_000, [("Cu", 99.9999), ("Zn", 0.0001)])] }
  alloy = predict(job, [1_000_000_000])
  expect alloy.weight == 999_999_900 and alloy.percents() == [99.9999, 0.0001]
}

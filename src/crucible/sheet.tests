import crucible { Alloy, Count, Share }
import ../samples { brass }
import ../worker { Line }

type PlaceCount = Int where 0 <= it <= 6

// The sheet only copies a plan's figures, so these needn't add up.
fn plan_with(take charge: List<Portion>) -> Plan {
  composition: List<Share> = [
    Share { element: "Cu", percent: 70 },
    Share { element: "Zn", percent: 30 },
  ]

  Plan { charge, charge_weight: 21, alloy: Alloy { weight: 20, composition }, is_trimmed: true }
}

fn weight_column(weights: [Weight]) -> List<Text> {
  charge = weights.map(weight => Portion { item: "scrap", ingots: none, weight })
  worker.rows(charge_sheet(brass(), plan_with(charge)), 1).map(row => row[2])
}

fn cut_to(weight: Weight, places: PlaceCount) -> Weight {
  Weight.units(weight.units - weight.units % 10.pow(6 - places))
}

test "weights get as many places as the finest of them needs, from none to six" {
  expect weight_column([100, 20]) == ["100 kg", "20 kg"]
  expect weight_column([100, 0.5]) == ["100.0 kg", "0.5 kg"]
  expect weight_column([0.05, 10.1]) == ["0.05 kg", "10.10 kg"]
  expect weight_column([1, 2.005, 0.5]) == ["1.000 kg", "2.005 kg", "0.500 kg"]
  expect weight_column([9.9999]) == ["9.9999 kg"]
  expect weight_column([0.102_03, 7]) == ["0.10203 kg", "7.00000 kg"]
  expect weight_column([1_000_000_000, 0.000_001]) == ["1000000000.000000 kg", "0.000001 kg"]
  expect weight_column([999_999_999.999_999]) == ["999999999.999999 kg"]
}

test "a sheet lists each used item in order, with exactly its weight and count" (
  lines: List<(Count?, Weight, PlaceCount)>,
) {
  most_places = each(0..=6)
  var charge = List<Portion>(), expected = List<Line>()
  for index, (ingots, drawn, places) in lines {
    weight = cut_to(drawn, min(places, most_places))
    charge.push(Portion { item: "item {index}", ingots, weight })
    if weight != 0 {
      expected.push(Line { item: "item {index}", ingots, weight: weight.units })
    }
  }

  expect worker.lines_to_load(charge_sheet(brass(), plan_with(charge)), "kg") == expected
}

test "the totals, limits and percentages on a sheet are exact, and in their places" (
  weights: [Weight; 4],
  percents: [Percent; 3],
  places: PlaceCount,
) {
  var job = brass(), plan = plan_with([])
  plan.charge_weight = cut_to(weights[0], places)
  job.crucible_capacity = cut_to(weights[1], places)
  plan.alloy.weight = cut_to(weights[2], places)
  job.alloy_wanted = Weight.units(max(cut_to(weights[3], places).units, 1))
  plan.alloy.composition[1].percent = percents[0]
  job.elements[1].min_percent = percents[1]
  job.elements[1].max_percent = percents[2]

  sheet = charge_sheet(job, plan)
  paragraphs = sheet.split_text("\n\n").list()
  totals = "{paragraphs[0]} {paragraphs[2]}".words().filter(word => word[0].is_digit())
  expect totals.map(word => worker.millionths(word))
    == [plan.charge_weight, job.crucible_capacity, plan.alloy.weight, job.alloy_wanted].map(
      weight => weight.units
    )

  zinc = worker.rows(sheet, 3)[1]
  figures = "{zinc[1]} {zinc[2]}".replace("%", "").words().filter(word => word != "to")
  expect zinc[0] == "Zn"
  expect figures.map(word => worker.millionths(word)) == percents.map(each => each.units * 100)
}

// Letters, spaces, characters with no width, and those that a sheet replaces with one mark.
const name_parts: List<Text> = [
  "",
  "a",
  "b",
  " ",
  "\u{a0}",
  "\u{200b}",
  "\u{200e}",
  "\u{feff}",
  "\n",
  "\u{1}",
  "\u{202e}",
  "\u{fffd}",
  "\u{e1}",
  "\u{301}",
]

// Returns what can be seen of the start of a sheet's line, up to the next column.
fn seen_name(line: Str, next_cell: Str) -> Text {
  (cell, _) = line.cut_text(next_cell)
  visible = cell.replace("\u{200b}", "").replace("\u{feff}", "").replace("\u{a0}", " ")
  visible.replace("a\u{301}", "\u{e1}").words().list().join(" ")
}

test "in any job that's accepted, each line of the sheet shows a name of its own" {
  names = name_parts.flat_map(first => name_parts.map(second => first + second))
  var names_seen_as = Map<Text, List<Text>>(), job = brass()
  for name in names {
    job.stock[0].name = name
    _ = crucible.plan(job, max_steps: 0) catch _ { continue }
    sheet = charge_sheet(job, plan_with([Portion { item: name, ingots: 1, weight: 5 }]))
    seen = seen_name(sheet.lines()[3], "1 ingot")
    expect seen != ""

    for other in names_seen_as.get_or_insert(seen, []) {
      var both = copy job
      both.stock[1].name = other
      expect crucible.plan(both, max_steps: 0) fails :repeated_item(_)
    }

    names_seen_as.get_or_insert(seen, []).push(name)
  }

  expect names_seen_as.has("ab") and names_seen_as.has("\u{e1}")
}

test "no name or unit can add a line to the sheet, or hide a weight" (name: Text, unit: Text) {
  charge: List<Portion> = [Portion { item: name, ingots: 1_200, weight: 0.6 }]
  lines = charge_sheet(Job { ..brass(), unit }, plan_with(charge)).lines()
  expect lines.size == 10 and lines[3].contains("  1,200 ingots  ") and lines[3].contains(" 0.6")
}

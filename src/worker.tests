// Reads a printed sheet as a worker would, with none of the code that wrote it.

// A line of the table of items. Weights are in millionths.
pub data Line { item: Text, ingots: Int?, weight: Int }

// Returns the cells of each line of the sheet's paragraph, after its heading.
pub fn rows(sheet: Str, paragraph: Int) -> List<List<Text>> {
  lines = sheet.split_text("\n\n").list()[paragraph].lines()
  lines[1..].map(line => {
    line.split_text("  ").filter(cell => not cell.is_blank()).map(cell => Text(cell.trim()))
  })
}

pub fn lines_to_load(sheet: Str, unit: Str) -> List<Line> {
  rows(sheet, 1).map(row => {
    [item, how, weight] = row else panic("expected three cells, but got {row}")
    number = weight.strip_suffix(" {unit}") else panic("{weight} isn't in {unit}")
    Line { item, ingots: ingots_to_take(how), weight: millionths(number) }
  })
}

fn ingots_to_take(how: Str) -> Int? {
  if how == "weigh out" { return none }
  if how == "1 ingot" { return 1 }
  count = how.strip_suffix(" ingots") else panic("can't tell what to take from {how}")
  digits(count.replace(",", ""))
}

pub fn millionths(number: Str) -> Int {
  (whole_part, fraction) = number.cut('.')
  after_point = fraction else return digits(whole_part) * 1_000_000
  expect 1 <= after_point.size <= 6
  digits(whole_part) * 1_000_000 + digits(after_point.pad_end(6, '0'))
}

fn digits(text: Str) -> Int {
  Int(text.parse_digits(10) else panic("{text} isn't a number"))
}

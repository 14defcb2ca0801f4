// Writes a plan out as a sheet for the person who loads the crucible.

import crucible { Job, Percent, Plan, Portion, Weight }
import printf
import unicode

type Places = Int where 0 <= it <= 6

// Below its heading, the table has one row for each item that's used, in order.
spec fn lists_charge(rows: [List<Text>], plan: Plan, unit: Str) -> Bool {
  used = plan.charge.filter(portion => portion.weight != 0)
  rows.size == 1 + used.size
    and every index, portion in used { is_row_for(rows[1 + index], portion, unit) }
}

spec fn is_row_for(row: [Text], portion: Portion, unit: Str) -> Bool {
  row.size == 3
    and row[0] == portion.item
    and row[1] == instruction_for(portion)
    and any places in 0..=6 {
      fits_in(portion.weight, places) and row[2] == written(portion.weight, places) + " " + unit
    }
}

spec fn instruction_for(portion: Portion) -> [u8] {
  count = portion.ingots else return "weigh out"
  decimal_with_commas(count) + if count == 1 { " ingot" } else { " ingots" }
}

// Writing the weight with this many decimal places leaves off nothing but zeros.
spec fn fits_in(weight: Weight, places: Int) -> Bool { weight.units % pow10(6 - places) == 0 }

spec fn written(weight: Weight, places: Int) -> [u8] {
  fixed_point_text(weight.units / pow10(6 - places), places)
}

pub fn charge_sheet(job: Job, plan: Plan) -> Text {
  unit = printf.replace_control_chars(job.unit)
  "Charge: {short(plan.charge_weight)} {unit}, in a crucible that holds "
    + "{short(job.crucible_capacity)} {unit}\n\n{charge_table(job, plan)}\n"
    + "Alloy: {short(plan.alloy.weight)} {unit} after melt losses, for "
    + "{short(job.alloy_wanted)} {unit} wanted\n{surplus_note(plan)}\n{alloy_table(job, plan)}"
}

fn surplus_note(plan: Plan) -> Str {
  if plan.is_trimmed { return "" }
  "A charge with less surplus may exist. Try a larger --max-steps.\n"
}

fn charge_table(job: Job, plan: Plan) -> Text {
  unicode.format_table(charge_rows(plan, job.unit), [:left, :left, :right])
}

fn charge_rows(plan: Plan, unit: Str) -> List<List<Text>> {
  claim lists_charge(result, plan, unit)
  claim never panics

  var rows: List<List<Text>> = [["Item", "Take", "Weight"]]
  used = plan.charge.filter(portion => portion.weight > 0)

  // All the weights get the same number of places, so that their points line up.
  places = used.map(portion => places_needed(portion.weight)).max() else 0
  for portion in used {
    how = if portion.ingots is some(count) {
      count.with_noun("ingot", "ingots")
    } else {
      "weigh out"
    }

    rows.push([portion.item, how, "{to_places(portion.weight, places)} {unit}"])
  }

  rows
}

fn alloy_table(job: Job, plan: Plan) -> Text {
  var rows: List<List<Text>> = [["Element", "Predicted", "Allowed"]]
  for index, element in job.elements {
    rows.push([
      element.name,
      "{plan.alloy.composition[index].percent}%",
      "{short_percent(element.min_percent)} to {short_percent(element.max_percent)}%",
    ])
  }

  unicode.format_table(rows, [:left, :right, :left])
}

fn short(weight: Weight) -> Text { to_places(weight, places_needed(weight)) }

fn short_percent(percent: Percent) -> Text { percent.text().without_trailing_zeros() }

fn places_needed(weight: Weight) -> Places {
  claim every places in result..=6 { fits_in(weight, places) }

  for places in 0..6 {
    if weight.units % 10.pow(6 - places) == 0 { return places }
  }

  6
}

fn to_places(weight: Weight, places: Places) -> Text {
  proved require fits_in(weight, places)
  claim result == written(weight, places)

  whole_part = weight.units / 1_000_000
  fraction = weight.units % 1_000_000 / 10.pow(6 - places)
  if places == 0 { "{whole_part}" } else { "{whole_part}.{fraction.zero_pad(places)}" }
}

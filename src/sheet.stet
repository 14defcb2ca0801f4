// Writes a plan out as a sheet for the person who loads the crucible.

import printf
import unicode
import ./job { Job, Percent, Weight }
import ./planner { Plan }

pub fn charge_sheet(job: Job, plan: Plan) -> Text {
  unit = printf.replace_control_chars(job.unit)
  "Charge: {short(plan.charge_weight)} {unit}, in a crucible that holds "
    + "{short(job.crucible_capacity)} {unit}\n\n{charge_table(job, plan)}\n"
    + "Alloy: {short(plan.alloy.weight)} {unit} after melt losses, for "
    + "{short(job.alloy_wanted)} {unit} wanted\n\n{alloy_table(job, plan)}"
}

fn charge_table(job: Job, plan: Plan) -> Text {
  var rows: List<List<Text>> = [["Item", "Take", "Weight"]]
  used = plan.charge.filter(portion => portion.weight > 0)

  // The points line up, and only zeros are left off.
  places = used.map(portion => places_needed(portion.weight)).max() else 0
  for portion in used {
    how = if portion.ingots is some(count) {
      count.with_noun("ingot", "ingots")
    } else {
      "weigh out"
    }

    rows.push([portion.item, how, "{to_places(portion.weight, places)} {job.unit}"])
  }

  unicode.format_table(rows, [:left, :left, :right])
}

fn alloy_table(job: Job, plan: Plan) -> Text {
  var rows: List<List<Text>> = [["Element", "Predicted", "Allowed"]]
  for index, element in job.elements {
    rows.push([
      element.name,
      "{plan.alloy.composition[index].percent}%",
      "{short_percent(element.min_percent)} to {short_percent(element.max_percent)}%",
    ])
  }

  unicode.format_table(rows, [:left, :right, :left])
}

fn short(weight: Weight) -> Text { weight.text().without_trailing_zeros() }

fn short_percent(percent: Percent) -> Text { percent.text().without_trailing_zeros() }

fn places_needed(weight: Weight) -> Int { (short(weight).cut('.').1 else "").size }

fn to_places(weight: Weight, places: Int) -> Text {
  text = weight.text()
  (whole_part, some(digits)) = text.cut('.') else panic("a Weight is written with all its places")
  if places == 0 { whole_part } else { "{whole_part}.{digits[..places]}" }
}

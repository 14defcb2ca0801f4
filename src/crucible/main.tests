// These tests run the real main on a simulated machine.
import crucible { PositiveWeight }
import server/scenarios { CommandResult, run_command }
import ../model
import ../planted { Shape, planted_job }
import ../worker { Line }

// Only one charge works: both ingots and 1.25 kg of tin.
const bronze = """
  \{"alloy_wanted": 10, "crucible_capacity": 10.4, "scale_step": 0.25,
   "elements": [
    \{"name": "Cu", "min_percent": 88, "max_percent": 91, "loss_fraction": 0},
    \{"name": "Sn", "min_percent": 9, "max_percent": 12.5, "loss_fraction": 0.2}],
   "stock": [
    \{"name": "copper", "supply": \{"ingots": \{"count": 2, "weight_each": 4.5}}, "composition": \{"Cu": 100}},
    \{"name": "wire", "supply": \{"scrap": \{"weight": 0.2}}, "composition": \{"Cu": 100}},
    \{"name": "tin", "supply": \{"scrap": \{"weight": 3}}, "composition": \{"Sn": 100}}]}
  """

const bronze_sheet = """
  Charge: 10.25 kg, in a crucible that holds 10.4 kg

  Item    Take        Weight
  copper  2 ingots   9.00 kg
  tin     weigh out  1.25 kg

  Alloy: 10 kg after melt losses, for 10 kg wanted

  Element  Predicted  Allowed
  Cu        90.0000%  88 to 91%
  Sn        10.0000%  9 to 12.5%

  """

const readme: Str = embed "../../README.md"
const gunmetal: Str = embed "../../examples/gunmetal.json"

fn with_tool(scene: fn()) {
  scenarios.run(main, autostart: false, files: [("job", bronze)], scene)
}

// Returns the answer's JSON without its white space.
fn compact(result: CommandResult) -> Text { result.stdout.words().list().join("") }

test "a plan is printed as a sheet, from a file or standard input" with scenarios {
  with_tool(() => {
    expect run_command("job") == CommandResult { stdout: bronze_sheet }
    expect run_command(each("", "-"), input: bronze) == CommandResult { stdout: bronze_sheet }
  })
}

// Returns the indented block that README.md says the example prints.
fn sheet_in_readme() -> Text {
  (_, some(rest)) = readme.cut_text("out/crucible examples/gunmetal.json\n\nprints\n\n")
    else panic("README.md no longer shows what the example prints")
  lines = rest.lines()
  end = lines.find_where(line => line != "" and not line.starts_with("    ")) else lines.size
  lines[..end].map(line => line.trim_prefix("    ")).join("\n")
}

test "the example prints the very sheet that README.md shows" with scenarios {
  with_tool(() => {
    expect run_command("", input: gunmetal) == CommandResult { stdout: sheet_in_readme() }
  })
}

test "the job's unit labels every weight" with scenarios {
  with_tool(() => {
    in_pounds = bronze.replace(`"scale_step"`, `"unit": "lb", "scale_step"`)
    expect run_command("", input: in_pounds)
      == CommandResult { stdout: bronze_sheet.replace("kg", "lb") }
  })
}

test "a plan is printed as JSON" with scenarios {
  with_tool(() => {
    expect compact(run_command("--json job"))
      == `{"answer":"plan","charge":[{"item":"copper","ingots":2,"weight":9.000000},`
        + `{"item":"wire","weight":0.000000},{"item":"tin","weight":1.250000}],`
        + `"charge_weight":10.250000,"alloy":{"weight":10.000000,"composition":[`
        + `{"element":"Cu","percent":90.0000},{"element":"Sn","percent":10.0000}]},"is_trimmed":true}`
  })
}

// Returns the lines that a sheet should have, going by the command's JSON.
fn lines_in_json(printed: Str) -> List<Line> {
  :plan(plan) = json.decode_strict<Answer>(printed) else panic("expected a plan, but got {printed}")
  plan.charge.filter(portion => portion.weight != 0).map(portion => {
    Line { item: portion.item, ingots: portion.ingots, weight: portion.weight.units }
  })
}

test "loading just what the sheet says makes the alloy, on any scale" with scenarios {
  step_units = 10.pow(each(0..=6))
  with_tool(() => {
    for seed in 0..5 {
      scale_step = PositiveWeight.units(step_units)
      shape = Shape { items: 8, elements: 3, ingot_units: 100 * step_units, scale_step }
      job = planted_job(shape, seed)
      input = json.encode(job)
      lines = worker.lines_to_load(run_command("", input: input).stdout, job.unit)
      loaded = job.stock.map(item => {
        lines.filter(line => line.item == item.name).sum(line => line.weight)
      })

      expect model.works(job, loaded)
      expect lines == lines_in_json(run_command("--json", input: input).stdout)
      :plan(plan) = crucible.plan(job) else panic("a planted job has a plan")
      expect loaded == plan.charge.map(portion => portion.weight.units)
    }
  })
}

test "no plan and giving up are told apart" with scenarios {
  with_tool(() => {
    small_crucible = bronze.replace("10.4", "10.2")
    expect run_command("", input: small_crucible) == CommandResult {
      exit_code: 1,
      stdout: "No plan exists: no charge from this stock meets the job.\n",
    }

    expect run_command("--max-steps 0 job") == CommandResult {
      exit_code: 3,
      stdout: "The search gave up, so a plan may still exist. Try a larger --max-steps.\n",
    }

    expect compact(run_command("--json", input: small_crucible)) == `{"answer":"none_exists"}`
    expect compact(run_command("--json --max-steps 0 job")) == `{"answer":"gave_up"}`
  })
}

test "a plan says so if its surplus may not be the least" with scenarios {
  with_tool(() => {
    hurried = run_command("--max-steps 3", input: gunmetal)
    expect hurried.exit_code == 0
    expect hurried.stdout.split_text("\n\n").list()[2].lines() == [
      "Alloy: 87.783987 kg after melt losses, for 80 kg wanted",
      "A charge with less surplus may exist. Try a larger --max-steps.",
    ]

    expect compact(run_command("--json --max-steps 3", input: gunmetal))
      .ends_with(`"is_trimmed":false}`)
  })
}

fn expect_refusal(from: Str, to: Str, message: Str) {
  expect run_command("", input: bronze.replace(from, to))
    == CommandResult { exit_code: 2, stderr: "crucible: {message}\n" }
}

test "a mistake in the input is named, and nothing is rounded or assumed" with scenarios {
  with_tool(() => {
    expect run_command("x")
      == CommandResult { exit_code: 2, stderr: "crucible: \"x\": no such file or folder\n" }
    expect_refusal("0.25", "0", `"scale_step": must be more than 0`)
    expect_refusal("0.25", "0.2500001", `"scale_step": must have at most 6 digits after the point`)
    expect_refusal(`n": 0.2`, `n": 20`, `"elements[1].loss_fraction": must be 0 to 1`)
    expect_refusal(`, "loss_fraction": 0.2`, "", `"elements[1].loss_fraction": is needed`)
    expect_refusal(`"Sn": 100`, `"Pb": 100`, `"tin" contains "Pb", which has no range`)
    expect_refusal(`"Sn": 100`, `"Sn": 99.5`, `the composition of "tin" adds up to 99.5%, not 100%`)
    expect_refusal(`"name": "Sn"`, `"name": "Cu"`, `the element "Cu" is listed twice`)
    expect_refusal(`"wire"`, `"tin"`, `the stock lists "tin" twice`)
    expect_refusal("88", "92", `the min_percent of "Cu" is above its max_percent`)
    expect_refusal(`"Sn": 100`, `"sn": 100`, `"tin" contains "sn", which has no range`)
    expect_refusal(
      "12.5",
      "12.50001",
      `"elements[1].max_percent": must have at most 4 digits after the point`,
    )
    expect_refusal(
      `"count": 2`,
      `"count": 2.5`,
      `"stock[0].supply.ingots.count": must be a whole number`,
    )
    expect_refusal(
      `"scale_step"`,
      `"units": "lb", "scale_step"`,
      `line 1: units isn't allowed here. Did you mean unit?`,
    )
    expect_refusal(
      `"Sn": 100`,
      `"Sn": 50, "Sn": 100`,
      `"stock[2].composition.*, line 8": appears twice`,
    )
  })
}

test "names that a worker couldn't tell apart, or couldn't see, are refused" with scenarios {
  with_tool(() => {
    expect_refusal(`"copper"`, `"tin "`, `the stock lists "tin" twice`)
    expect_refusal(`"copper"`, `"t\u200bin"`, `the stock lists "tin" twice`)
    expect_refusal(`"tin"`, `" "`, "item 3 of the stock has no name")
    expect_refusal(`"Sn"`, `"Cu "`, `the element "Cu " is listed twice`)
    expect_refusal(`"Sn"`, `""`, "element 2 has no name")
  })
}

test "a name can't add a line to the sheet" with scenarios {
  with_tool(() => {
    sheet = run_command("", input: bronze.replace(`"tin"`, `"t\nn"`)).stdout
    expect sheet.lines().size == bronze_sheet.lines().size
  })
}

// Changes one byte of a valid job, or cuts it off there.
test "damaged input is refused or planned, with no panic" (position: u16, new_byte: u8?) {
  var input = copy bronze.bytes
  index = Int(position) % input.size
  if new_byte is some(byte) { input[index] = byte } else { input.truncate(index) }
  job = json.decode_strict<Job>(input) catch _ { return }
  _ = crucible.plan(job) catch _ { return }
}

# Crucible charge planner

A library and a small command that choose whole ingots and weighed scrap to make an alloy, allowing
for melt losses and the crucible's capacity. The answer is a plan, or that none exists, or that the
search gave up.

## The command

    stet release
    out/crucible examples/gunmetal.json

prints

    Charge: 81 kg, in a crucible that holds 90 kg

    Item            Take         Weight
    copper          4 ingots   45.60 kg
    tin             3 ingots    3.00 kg
    lead            1 ingot     2.50 kg
    returns         weigh out  19.85 kg
    brass turnings  weigh out  10.05 kg

    Alloy: 80.00247 kg after melt losses, for 80 kg wanted

    Element  Predicted  Allowed
    Cu        85.3717%  84 to 86%
    Sn         4.9369%  4 to 6%
    Pb         4.6269%  4 to 6%
    Zn         4.9396%  4 to 6%
    Fe         0.1250%  0 to 0.3%

With no file it reads standard input. `--json` prints the answer as JSON, and `--max-steps N` sets
how long it searches (100,000 by default). It exits with 0 for a plan, 1 if none exists, 2 for a
mistake in the input, 3 if the search gave up, and 4 if the answer couldn't be written.

## A job

[examples/gunmetal.json](examples/gunmetal.json) shows every field.

| Field | Meaning |
|-|-|
| `unit` | A label for the weights, which are all in one unit. It's optional, and "kg" by default. |
| `alloy_wanted` | The least alloy that has to be left after melt losses. |
| `crucible_capacity` | The most that may be loaded. |
| `scale_step` | Scrap is weighed out in multiples of this. |
| `elements` | For each, a `name`, `min_percent`, `max_percent` and `loss_fraction` (0.12 is 12%). |
| `stock` | For each item, a `name`, a `supply` and a `composition`. |
| `supply` | `{"ingots": {"count": 6, "weight_each": 11.4}}` or `{"scrap": {"weight": 28.3}}`. |
| `composition` | Percentages by weight of the listed elements, which add up to exactly 100. |

Weights have up to 6 decimal places and go up to a billion, percentages have 4 places, and losses
have 6. A finer number is refused, never rounded.

Each item and element needs a name that can be told from the others on the sheet. So a blank one is
refused, and so are two that differ only in extra spaces or unprintable characters, such as "tin" and
"tin ".

## The library

In your project, run `stet add THIS_FOLDER foundry/crucible`, and write `import foundry/crucible`
([crucible.stet](crucible.stet)). Build a `Job` ([src/job.stet](src/job.stet)) and call
`crucible.plan(job)`, as [examples/solder.stet](examples/solder.stet) does. It returns
`:plan(plan)`, `:none_exists` or `:gave_up`, and fails with a `JobError` if the job has a mistake in
it. It does no input or output.

## Which plan you get

Less surplus alloy ranks higher. The planner finds a charge, and then trims the surplus until no more
than one step of the scale could be saved, or those searches run out of steps. In that case the plan
still works, but its `is_trimmed` is false, and the sheet says that a charge with less surplus may
exist. The planner leans toward the middle of each range, but will go to the very edge to save metal,
so narrow a range if you want a safety margin. It doesn't consider cost.

The search is branch and bound. Floating point only steers it: a charge is accepted, or a set of
charges ruled out, by exact arithmetic. In our trials, a stock of 100 items usually took under 0.1 s,
and one of 10,000 took 6 s. A hard job that uses most of its steps takes seconds with 100 items, and
about a minute with 1,000. If those come in a hundred or more batches of alike ingots, each step takes
ten times as long, and even an easy job can take half a minute. Lower `--max-steps` to wait less.

Exact percentages, and very narrow ranges with little scrap, are the likeliest to make it give up. So
is a crucible with less room to spare than the smallest difference that its ingots can make.

## What's proved

These hold for every answer that `crucible.plan` returns. [src/rules.stet](src/rules.stet) defines
the terms.

- Every element is in range after melt losses, worked out exactly from the plan's own weights.
- Ingots are whole, scrap is a multiple of the scale's step, and neither exceeds the stock.
- The charge fits the crucible, and makes at least the alloy that's wanted.
- The plan's counts, total and predicted alloy are those of its weights. The alloy's weight is rounded
  down, and percentages to the nearest 0.0001. The rounded figures are within the limits too.
- If it says that none exists, no charge at all meets the first three rules.
- A job is refused just when it has a blank or repeated name, a range that runs backward, an element
  with no range, or a composition that isn't 100%. Which names look blank or alike is only tested.
- If a plan's `is_trimmed` is true, no workable charge makes less alloy than the plan's figure by more
  than one step of the scale. It's only false if a trimming try gave up.

These are proved too:

- Planning always ends, though that says nothing about how long it takes. A trimming try never makes
  more alloy than it was allowed, and there are at most 50 tries.
- Once the search has found a charge, its weights, total and predicted alloy are worked out with no
  overflow and no panic.
- The rows of the sheet's table of items are the plan's used items, in order, each with its name, its
  count of ingots or "weigh out", and its weight with only zeros left off. That proof stops at the
  table's cells ([src/crucible/sheet.stet](src/crucible/sheet.stet)).

The steering isn't proved. The first three rules, "none exists" and the surplus rest on two exact
checks that run in every search, and those checks are proved. The proofs assume the claims of Stet's
own libraries, and that memory doesn't run out.

## What's only tested

- That the search finds a plan and doesn't give up, and that trimming has enough steps to make the
  surplus small. Both are compared with trying every charge on 3,000 small jobs. Larger ones that are
  known to have a plan have to get one, and nearly always one with little surplus.
- That checking a job, setting up the search, searching and trimming don't panic. There, overflow and
  indexes are checked at run time, and tried with the smallest and largest numbers that a job can hold.
- Laying out and printing the sheet, its totals and percentages, and its note about surplus. Generated
  sheets are read back, with weights of none to six places, and the weights read from the command's
  sheet have to make the alloy. The sheet above is compared with what the command prints.
- Reading the job's JSON, writing the answer's, the messages and the exit codes.
- That another project can add the library and run the example.

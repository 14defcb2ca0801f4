# Notes

## Open questions about the spec

- **How exact is "the amount of alloy they want"?** Whole ingots rarely add up to it. A short pour
  spoils a casting, so it's read as a minimum, after melt losses. Only the crucible limits the
  surplus, and a smaller surplus ranks higher.
- **What about an element that's in the stock but has no range, or a composition that doesn't add up
  to 100%?** The job is refused, since a guess could hide a contaminant. List the remainder as an
  element such as "other", with its own range and loss.
- **Does the capacity apply before or after melt losses?** Before: it limits what is loaded.
- **How alike may two names be?** Those that differ only in extra spaces or unprintable characters
  are refused. "Tin" and "tin" are accepted as two items, and so are names that differ in a letter
  from another alphabet that looks the same, such as a Cyrillic "С" for "C".
- **How long may a worker be kept waiting?** The search is limited by steps and not by time, so that a
  job always gets the same answer. A hard one with 1,000 ingots in many batches can take some ten
  minutes. Tracking only the 30 largest batches was seven times as fast there, but left more surplus
  on ordinary jobs.

## Rules that must always hold

1. Every element of the alloy lands in its range, after melt losses, from the very weights that I'm
   told to load.
2. I'm never told to cut an ingot, or to weigh scrap more finely than my scale can.
3. The crucible is never overloaded.
4. I'm never told to use more than I have in stock.
5. I get at least the alloy that I asked for, and the prediction is what that charge makes.
6. If I'm told that no plan exists, none does. A search that stopped early says that it gave up.
7. The sheet gives me every item that the plan uses, with exactly the plan's weight and count.
8. Each line of the sheet has a name, and I can tell it from the others.
9. If a plan might melt more than it needs to, by over a step of the scale, I'm told.

## Other rules

- The ends of a range are allowed, and so is a crucible that's exactly full.
- An ingot's listed weight is taken as exact, and needn't be a multiple of the scale's step.
- Scrap that's left over below one step of the scale can't be weighed out, so it's never used.
- A composition has to spell an element exactly as its range does, so "cu" isn't "Cu".
- An unknown field in a job is refused, and a loss has to be given even if it's 0.
- The sheet lists only the items that are used. The JSON and the library list every item, in order.
- The sheet gives each item's weight as many decimal places as the finest of them needs.
- More steps usually give less surplus, but not always, since the search takes another path.
- The same job and number of steps always get the same answer.

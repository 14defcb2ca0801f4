// What a foundry worker supplies: the stock, the crucible, the scale and the alloy that's wanted.

import json { Json }
import ./names

// Every weight in a job is in the same unit. The limit keeps the exact arithmetic within an i128.
pub type Weight = Decimal(6) where 0 <= it <= 1_000_000_000
pub type PositiveWeight = Weight where it > 0, "must be more than 0"
pub type Percent = Decimal(4) where 0 <= it <= 100
pub type Fraction = Decimal(6) where 0 <= it <= 1
pub type Count = Int where it >= 0

// The `units` of 100% and of the Fraction 1. Both count parts per million.
pub const whole = 1_000_000

pub data Job {
  unit: Text = "kg",             // only a label for the weights
  alloy_wanted: PositiveWeight,  // the least that has to be left after melt losses
  crucible_capacity: Weight,     // the most that may be loaded
  scale_step: PositiveWeight,    // scrap is weighed out in multiples of this
  elements: List<Element>,
  stock: List<Item>,
}

// An element's allowed share of the alloy, and how much of it is lost in melting.
pub data Element { name: Text, min_percent: Percent, max_percent: Percent, loss_fraction: Fraction }

// A line of the stock list. An element that its composition leaves out is 0%.
pub data Item { name: Text, supply: Supply, composition: Map<Text, Percent> }

pub type Supply = ingots(Ingots) | scrap(Scrap)
pub data Ingots { count: Count, weight_each: PositiveWeight }
pub data Scrap { weight: Weight }

Job is Json

// A mistake in a job, which says nothing about whether a plan exists.
pub type JobError =
  | unnamed_element(index: Size)
  | unnamed_item(index: Size)
  | repeated_element(Text)
  | repeated_item(Text)
  | backward_range(Text)
  | unknown_element(item: Text, element: Text)
  | incomplete_composition(item: Text, total: Total)

pub type Total = Decimal(4)

JobError is Shown {
  fn text(self) -> Text {
    match self {
      :unnamed_element(index) => "element {index + 1} has no name"
      :unnamed_item(index) => "item {index + 1} of the stock has no name"
      :repeated_element(name) => "the element \"{name}\" is listed twice"
      :repeated_item(name) => "the stock lists \"{name}\" twice"
      :backward_range(name) => "the min_percent of \"{name}\" is above its max_percent"
      :unknown_element(item, element) => "\"{item}\" contains \"{element}\", which has no range"
      :incomplete_composition(item, total) => "the composition of \"{item}\" adds up to {total.text().without_trailing_zeros()}%, not 100%"
    }
  }
}

// Returns the element's share of this item, in parts per million.
pub fn Item.share(self, element: Element) -> Int {
  if @composition.get(element.name) is some(percent) { percent.units } else { 0 }
}

// Returns the smallest amount of the item that can be loaded: one ingot, or one step of the scale.
pub fn Job.piece(self, item: Item) -> PositiveWeight {
  match item.supply {
    :ingots(ingots) => ingots.weight_each
    :scrap(_) => @scale_step
  }
}

// Returns how many of the item's pieces are in stock.
pub fn Job.pieces_in_stock(self, item: Item) -> Count {
  match item.supply {
    :ingots(ingots) => ingots.count
    :scrap(scrap) => scrap.weight.units / @scale_step.units
  }
}

pub spec fn Job.has_whole_compositions(self) -> Bool {
  every item in @stock { @elements.sum(element => item.share(element)) == whole }
}

pub spec fn Job.is_valid(self) -> Bool {
  names.are_clear(@elements.map(element => element.name))
    and names.are_clear(@stock.map(item => item.name))
    and (every element in @elements { element.min_percent <= element.max_percent })
    and (every item in @stock {
      every name, _ in item.composition {
        any element in @elements { element.name == name }
      }
    })
    and @has_whole_compositions()
}

// Fails with one of the job's mistakes, if it has any.
pub fn Job.validate(self) fails JobError {
  claim succeeds == @is_valid()

  match names.find_unclear(@elements.map(element => element.name)) {
    some(:blank(index)) => fail :unnamed_element(index)
    some(:repeated(index)) => fail :repeated_element(@elements[index].name)
    none => {}
  }

  match names.find_unclear(@stock.map(item => item.name)) {
    some(:blank(index)) => fail :unnamed_item(index)
    some(:repeated(index)) => fail :repeated_item(@stock[index].name)
    none => {}
  }

  var element_names = Set<Text>()
  for index, element in @elements {
    invariant every i in 0..index { element_names.has(@elements[i].name) }
    invariant every name in element_names {
      any i in 0..index { @elements[i].name == name }
    }

    if element.min_percent > element.max_percent { fail :backward_range(element.name) }
    element_names.add(element.name)
  }

  for index, item in @stock {
    invariant every i in 0..index {
      every name, _ in @stock[i].composition { element_names.has(name) }
    }

    for name, _ in item.composition {
      if not element_names.has(name) { fail :unknown_element(item.name, name) }
    }

    total = @elements.sum(element => item.share(element))
    if total != whole { fail :incomplete_composition(item.name, Total.units(total)) }
  }
}

// Saves reports straight into a State, for the tests that need no server.
import time { YearMonth }
import ./baselines
import ./entries { Entry, Report }
import ./group_screening
import ./prices { Cents, Price }
import ./products { Product }
import ./state { Group, State }

pub type Shelf = regular | on_sale | slip | missing | not_collected

// A price as a percentage of an earlier one, from a halving to a doubling.
pub type Percent = Int where 50 <= it <= 200

pub fn nth_month(number: Int) -> YearMonth {
  YearMonth { year: 2026, month: 1 }.plus_months(number) else panic("it's a near month")
}

// Every month of it will follow today's rules.
pub fn new_state() -> State {
  State { regular_linking_from: nth_month(0), move_rules_from: nth_month(0) }
}

pub fn add_group(edit state: State, group: Str) {
  state.groups.put(group, Group { name: "Drinks", unit: :g })
}

// Adds its group too.
pub fn add_product(edit state: State, id: Str, group: Str) {
  add_group(edit state, group)
  state.products.put(id, Product { shop: "shop", group, descriptions: ["Drink"] })
}

pub fn move_product(edit state: State, id: Str, group: Str) {
  last_closed = state.last_closed_month()
  expect state.products.update(id, product => product.move_to(group, last_closed))
}

pub fn replace_product(edit state: State, id: Str) {
  expect state.products.update(id, product => product.descriptions.push("Other"))
}

// Opens the next month's round, does `work` in it, and closes it.
pub fn run_round(edit state: State, work: fn(edit State, YearMonth)) {
  month = nth_month(state.rounds.size())
  state.rounds.put(month, :open)
  work(edit state, month)
  state.rounds.put(month, :closed)
}

// Runs a round in which each of these products is visited, and has the regular price `cents`.
pub fn visit_all(edit state: State, cents: Int, found: [(Text, Shelf)]) {
  run_round(edit state, (open, month) => {
    for (product, shelf) in found { visit(edit open, month, product, shelf, cents) }
  })
}

// Saves what's found of a product whose regular price is `cents`. A second collector confirms any
// price but a slip.
pub fn visit(edit state: State, month: YearMonth, product: Str, shelf: Shelf, cents: Int) {
  price: Price? = match shelf {
    :regular => Price { cents: Cents(cents), size: 500 }
    :on_sale => Price { cents: Cents(cents / 2), size: 500, on_sale: true }
    :slip => Price { cents: Cents(cents * 10), size: 500 }
    :missing => none
    :not_collected => return
  }

  first = Report { collector: "ann", at: Moment.epoch(), price }
  second = Report { ..first, collector: "bob", price: if shelf is :slip { none } else { price } }
  tracked = state.known_product(product)
  version = tracked.version()
  baseline = baselines.find(state, month, product, version, tracked.group)
  var entry = Entry { shop: "shop", group: tracked.group, version, baseline, first }
  entry.finish_recheck(second)
  group_screening.save(edit state, month, product, entry)
}

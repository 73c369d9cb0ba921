// Data that earlier releases saved. These build its rows by hand, and don't run those releases.
import json
import ./entries { Report }
import ./fieldwork {
  add_group, add_product, move_product, nth_month, replace_product, run_round, Shelf, visit,
  visit_all,
}
import ./figures { figures }
import ./group_screening
import ./indexes { group_figures, overall_figures }
import ./prices { Price }
import ./series { add_month, add_tea, beans_series, first_month }
import ./state { Basket, GroupChange, Weight }

// ## Releases 1 and 2

// The beans were 400, then 200 on sale, and then missing.
fn before_release_3() -> State {
  var state = first_month(400)
  state.regular_linking_from = none
  add_month(edit state, :on_sale)
  for _ in 0..3 { add_month(edit state, :missing) }
  state
}

test "months from before release 3 read as they did, and later ones go on from them" {
  (opening, published, august) = each(
    (Shelf.regular, "100 50 50e 50e 50e 50e 50", "55"),
    (Shelf.on_sale, "100 50 50e 50e 50e 50e 100", "110"),
  )
  var state = before_release_3()
  replace_product(edit state, "beans")
  add_month(edit state, opening, 600)
  add_month(edit state, :regular, 600)
  expect figures(beans_series(state)) == published

  state.regular_linking_from = nth_month(7)
  add_month(edit state, :regular, 660)
  expect figures(beans_series(state)) == "{published} {august}"
}

test "release 3's first estimate goes back to a regular price, by the saved means" {
  var state = before_release_3()
  saved = GroupChange { mean: Change { after: 4, before: 5 }, products: 3 }
  state.group_changes.put((nth_month(3), "coffee"), saved)
  replace_product(edit state, "beans")
  add_month(edit state, :on_sale, 600)

  state.regular_linking_from = nth_month(6)
  add_month(edit state, :regular, 600)
  expect figures(beans_series(state)) == "100 50 50e 40e 40e 40e 80e"
}

test "a report from before release 3 counts in the mean if last month's price was regular" {
  (is_monthly, on_sale, products) = each((true, false, 1), (true, true, 0), (false, false, 0))
  baseline = Baseline { price: Price { cents: 400, size: 500, on_sale }, is_monthly }
  first = Report { collector: "ann", at: Moment.epoch(), price: Price { cents: 440, size: 500 } }
  month = YearMonth { year: 2026, month: 1 }
  var state = State {}
  group_screening.save(edit state, month, "a", Entry {
    shop: "shop",
    group: "coffee",
    version: 0,
    baseline,
    first,
  })

  expect state.group_changes.get((month, "coffee"))?.products == products
}

// Closes a month as releases 1 and 2 did. Their entries had no regular price, and their mean was of
// the change since the month before, whether or not either price was on sale.
fn add_early_month(edit state: State, beans: Shelf, mean: GroupChange) {
  run_round(edit state, (open, month) => {
    visit(edit open, month, "beans", beans, 400)
    expect open.entries.update((month, "beans"), entry => {
      entry.baseline = entry.baseline.map(saved => Baseline { ..saved, regular: none })
    })

    open.group_changes.put((month, "coffee"), mean)
  })
}

test "a month from before release 3 still goes by the last regular price, with sales" {
  var state = State {}
  add_product(edit state, "beans", "coffee")
  add_early_month(edit state, :regular, GroupChange {})
  for (beans, after, before) in [(Shelf.on_sale, 1, 2), (:on_sale, 1, 1), (:regular, 2, 1)] {
    mean = Change { after: prices.Term(after), before: prices.Term(before) }
    add_early_month(edit state, beans, GroupChange { mean, products: 1 })
  }

  // The upgrade to release 3 is still to come, or came in the last of those months, or came after
  // them.
  state.regular_linking_from = each(none, some(nth_month(3)), some(nth_month(4)))
  for regular in [false, true] {
    expect group_figures(state, "coffee", regular) == "100 50 50 100"
  }
}

// ## Releases 1 to 5

test "a disputed sale that was confirmed before release 6 stays confirmed" {
  var state = first_month(400)
  add_month(edit state, :regular, 160)
  expect state.entries.update((nth_month(1), "beans"), entry => {
    entry.first.price = Price { cents: 160, size: 500, on_sale: true }
  })

  for _ in 0..3 { add_month(edit state, :missing) }
  replace_product(edit state, "beans")
  for _ in 0..2 { add_month(edit state, :regular, 600) }
  expect state.entries.get((nth_month(1), "beans"))?.is_outlier == true
  expect not json.parse(beans_series(state)).at("points").item(1).at("unconfirmed").bool()
  expect figures(beans_series(state)) == "100 40 40e 40e 40e 40e 40"
}

test "estimates from before release 6 keep the groups that they followed" {
  (upgrade, series) = each(
    (none, "100 120e 144e 144e 144e 144"),
    (some(nth_month(6)), "100 120e 144e 144e 144e 144"),
    (some(nth_month(3)), "100 120e 144e 144e 144e 144"),
    (some(nth_month(2)), "100 120e 120e 120e 120e 120"),
  )
  var state = State { ..first_month(400), move_rules_from: upgrade }
  add_tea(edit state, 400)

  // The tea is missing in February, and the beans are moved to Tea after that.
  for number in 1..6 {
    if number == 4 { replace_product(edit state, "beans") }
    tea: Shelf = if number == 1 { :missing } else { :regular }
    beans: Shelf = if number < 4 { :missing } else { :regular }
    visit_all(edit state, 480, [("0", :regular), ("leaves", tea), ("beans", beans)])
    if number == 1 { move_product(edit state, "beans", "tea") }
  }

  expect figures(beans_series(state)) == series
}

// Closes a month in which the coffee is 400, and both teas cost `cents`.
fn add_split_month(edit state: State, cents: Int) {
  run_round(edit state, (open, month) => {
    visit(edit open, month, "beans", :regular, 400)
    for id in ["chai", "mate"] { visit(edit open, month, id, :regular, cents) }
  })
}

test "a group with a price from before release 6 keeps its start, and any other needn't" {
  var state = State { regular_linking_from: nth_month(0) }
  for id in ["beans", "chai", "mate"] { add_product(edit state, id, "coffee") }
  add_group(edit state, "tea")
  weights: Map<Text, Weight> = Map.of_pairs([("coffee", 600), ("tea", 400)])
  state.baskets.put(nth_month(0), Basket { weights })
  add_split_month(edit state, 400)
  for id in ["chai", "mate"] { move_product(edit state, id, "tea") }

  (upgrade, tea, overall) = each(
    (none, "100 83.3333 91.6667", "100 100e 93.3333 96.6667"),
    (some(nth_month(3)), "100 83.3333 91.6667", "100 100e 93.3333 96.6667"),
    (some(nth_month(2)), "100 83.3333 91.6667", "100 100e 93.3333 96.6667"),
    (some(nth_month(1)), "100 120 100 110", "100 108 100 104"),
  )
  state.move_rules_from = upgrade
  for cents in [480, 400, 440] { add_split_month(edit state, cents) }
  for regular in [false, true] {
    expect group_figures(state, "tea", regular) == tea
    expect overall_figures(state, regular) == overall
  }
}

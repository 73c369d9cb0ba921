// These break each rule in `State.rules` on purpose. The routes never do, so nothing else would
// notice if a rule were weakened.
import ./entries { Baseline, Report }
import ./prices { Cents, Price }

const december = YearMonth { year: 2025, month: 12 }
const january = YearMonth { year: 2026, month: 1 }
const february = YearMonth { year: 2026, month: 2 }
const march = YearMonth { year: 2026, month: 3 }

fn report(collector: Str, cents: Cents = 500) -> Report {
  Report { collector, at: Moment.epoch(), price: Price { cents, size: 1 } }
}

fn entry(collector: Str) -> Entry {
  Entry { shop: "shop", group: "group", version: 0, baseline: none, first: report(collector) }
}

fn listed(descriptions: List<Label>) -> Product {
  Product { shop: "shop", group: "group", descriptions }
}

fn hold(collector: Str) -> Hold { Hold { collector, until: Moment.epoch() + 48h } }

// January is closed. In February, Ann holds the list, Bob holds the recheck of her report on the
// beans, and he has rechecked the tea. The rice and the retired salt have no report, and nor has
// the milk, which replaced the cream and needs a replacement itself.
fn sample() -> State {
  var state = State {}
  state.groups.put("group", Group { name: "Food", unit: :g })
  state.groups.put("snacks", Group { name: "Snacks", unit: :g })
  state.groups.put("drinks", Group { name: "Drinks", unit: :ml })
  state.products.put("beans", listed(["Beans"]))
  state.products.put("rice", listed(["Rice"]))
  state.products.put("milk", Product { ..listed(["Cream", "Milk"]), absences: 3 })
  state.products.put("salt", Product { ..listed(["Salt"]), retired_from: february })
  state.rounds.put(january, :closed)
  state.rounds.put(february, :open)
  state.list_holds.put((february, "shop"), hold("ann"))
  state.entries.put((january, "beans"), entry("ann"))
  state.entries.put((february, "beans"), Entry { ..entry("ann"), recheck_hold: hold("bob") })
  state.entries.put((february, "tea"), Entry { ..entry("ann"), second: report("bob") })
  state
}

// Ada is the only analyst.
fn is_allowed(person: Str, make_edit: fn(edit State)) -> Bool {
  is_allowed_in(sample(), person, make_edit)
}

fn is_allowed_in(before: State, person: Str, make_edit: fn(edit State)) -> Bool {
  var after = copy before
  var tx = saved_state.fake_tx(person, Moment.epoch(), if person == "ada" { 1 } else { 0 })
  make_edit(edit after)
  saved_state.run_rules(before, after, edit tx)
  tx.broken_rule is none
}

fn may_edit_entry(person: Str, key: (YearMonth, Text), make_edit: fn(edit Entry)) -> Bool {
  is_allowed(person, state => { expect state.entries.update(key, make_edit) })
}

fn may_edit_product(person: Str, id: Str, make_edit: fn(edit Product)) -> Bool {
  is_allowed(person, state => { expect state.products.update(id, make_edit) })
}

// ## Products, and their shops and groups

test "only an analyst changes the catalog" {
  (person, may) = each(("ada", true), ("ann", false))
  expect is_allowed(person, state => state.shops.put("new", Shop { name: "a", address: "b" }))
    == may
  expect is_allowed(person, state => state.groups.put("new", Group { name: "a", unit: :g })) == may
  expect is_allowed(person, state => state.products.put("new", state.known_product("beans"))) == may
  expect may_edit_product(person, "rice", product => { product.retired_from = february }) == may
  expect may_edit_product(person, "rice", product => product.move_to("snacks", january)) == may
  expect may_edit_product(person, "rice", product => product.move_to("group", january)) == may
}

test "a product is replaced only after repeated absences" {
  (id, may) = each(("milk", true), ("beans", false))
  expect may_edit_product("ann", id, product => product.descriptions.push("New")) == may
  expect not may_edit_product("ada", id, product => product.descriptions.push("New"))
}

fn may_replace_milk(before: State, person: Str) -> Bool {
  is_allowed_in(before, person, state => {
    expect state.products.update("milk", product => product.descriptions.push("New"))
  })
}

test "a replacement is named by whoever holds the product's list in the open round" {
  var before = sample()
  before.list_holds.put((january, "shop"), hold("bob"))
  before.list_holds.put((february, "market"), hold("cat"))
  expect may_replace_milk(before, "ann")
  expect not may_replace_milk(before, each("bob", "cat", "ada"))

  expect before.products.update("milk", product => { product.retired_from = february })
  expect not may_replace_milk(before, "ann")
}

test "a product keeps its shop and its earlier descriptions" {
  descriptions: List<Label> = each(["Oats", "Milk"], ["Cream", "Oats"], ["Cream"], ["A", "B", "C"])
  for person in ["ann", "ada"] {
    expect not may_edit_product(person, "milk", product => { product.descriptions = descriptions })
  }

  expect not may_edit_product("ada", "milk", product => { product.shop = "other" })
  expect not is_allowed("ada", state => state.products.remove("milk"))
}

test "a product keeps the group that it had in each closed month" {
  expect not may_edit_product("ada", "milk", product => { product.group = each("snacks", "other") })
  expect not may_edit_product("ada", "milk", product => product.move_to("snacks", december))

  var moved = sample()
  expect moved.products.update("milk", product => product.move_to("snacks", january))
  expect not is_allowed_in(moved, "ada", state => {
    expect state.products.update("milk", product => product.earlier_groups.clear())
  })
}

test "a product is moved only within its unit, and not once it's retired or in this month's reports" {
  (id, group, may) = each(
    ("rice", "snacks", true),
    ("rice", "drinks", false),
    ("rice", "other", false),
    ("salt", "snacks", false),
    ("beans", "snacks", false),
  )
  expect may_edit_product("ada", id, product => product.move_to(group, january)) == may
}

test "a group keeps its unit" {
  (unit, may) = each((Unit.g, true), (Unit.ml, false))
  expect is_allowed("ada", state => state.groups.put("group", Group { name: "New", unit })) == may
  expect not is_allowed("ada", state => state.groups.remove("group"))
}

test "a product is retired once, from a month that isn't closed and has no report on it" {
  for month in [december, january] {
    expect not may_edit_product("ada", "rice", product => { product.retired_from = month })
  }

  expect not may_edit_product("ada", "beans", product => { product.retired_from = february })
  expect not may_edit_product("ada", "salt", product => { product.retired_from = march })
  expect not may_edit_product("ada", "salt", product => { product.retired_from = none })
}

// ## Rounds

test "an analyst opens a round, and then closes it for good" {
  expect is_allowed("ada", state => state.rounds.put(february, :closed))
  expect not is_allowed("ann", state => state.rounds.put(february, :closed))
  expect not is_allowed("ada", state => state.rounds.put(january, :open))
  expect not is_allowed("ada", state => state.rounds.remove(january))
}

test "a round opens after the latest, once that's closed" {
  expect not is_allowed("ada", state => state.rounds.put(march, :open))

  var all_closed = sample()
  all_closed.rounds.put(february, :closed)
  expect is_allowed_in(all_closed, "ada", state => state.rounds.put(march, :open))
  expect not is_allowed_in(all_closed, "ann", state => state.rounds.put(march, :open))
  expect not is_allowed_in(all_closed, "ada", state => state.rounds.put(december, :open))
}

test "only an open round's figures change" {
  (month, may) = each((february, true), (january, false))
  expect may_edit_entry("ada", (month, "beans"), saved => { saved.is_outlier = true }) == may
  expect is_allowed("ada", state => state.group_changes.put((month, "group"), GroupChange {}))
    == may
}

fn record(edit state: State, release: Int, month: YearMonth?) {
  if release == 3 { state.regular_linking_from = month } else { state.move_rules_from = month }
}

test "a release's first month is recorded once, while its round is open" {
  release = each(3, 6)
  (month, may) = each((february, true), (january, false), (december, false))
  expect is_allowed("ada", state => record(edit state, release, month)) == may

  var begun = sample()
  record(edit begun, release, january)
  expect not is_allowed_in(begun, "ada", state => record(edit state, release, february))
  expect not is_allowed_in(begun, "ada", state => record(edit state, release, none))
}

// ## Baskets

fn basket(weight: Weight) -> Basket { Basket { weights: Map.of_pairs([("group", weight)]) } }

test "only an analyst changes a basket" {
  (person, may) = each(("ada", true), ("ann", false))
  expect is_allowed(person, state => state.baskets.put(january, basket(1))) == may
}

test "once the overall index has a point, closed months keep their baskets" {
  var before = sample()
  before.baskets.put(february, basket(1))
  expect is_allowed_in(before, "ada", state => state.baskets.put(december, basket(1)))

  before.baskets.put(january, basket(1))
  (month, may) = each((december, false), (january, false), (february, true), (march, true))
  expect is_allowed_in(before, "ada", state => state.baskets.put(month, basket(2))) == may
  expect not is_allowed_in(before, "ada", state => state.baskets.remove(january))
}

// ## Claims on lists and rechecks

test "only an analyst can take work from the collector who holds it" {
  (person, may) = each(("ada", true), ("cat", false))
  expect is_allowed(person, state => state.list_holds.put((february, "shop"), hold(person))) == may
  expect may_edit_entry(person, (february, "beans"), saved => { saved.recheck_hold = none }) == may
}

test "a claim is for whoever makes it, and lasts 48 hours" {
  (collector, time, may) = each(
    ("ada", 48h, true),
    ("ada", 48h - 1s, false),
    ("ada", 48h + 1s, false),
    ("cat", 48h, false),
  )
  taken = Hold { collector, until: Moment.epoch() + time }
  expect is_allowed("ada", state => state.list_holds.put((february, "shop"), taken)) == may
  expect may_edit_entry("ada", (february, "beans"), saved => { saved.recheck_hold = taken }) == may
}

test "nobody claims the recheck of their own report" {
  var unclaimed = sample()
  unclaimed.entries.put((february, "beans"), entry("ann"))
  (holder, may) = each(("cat", true), ("ann", false))
  claimed = Entry { ..entry("ann"), recheck_hold: hold(holder) }
  expect is_allowed_in(unclaimed, holder, state => state.entries.put((february, "beans"), claimed))
    == may
  expect not may_add_entry("rice", claimed)
}

// ## Reports

test "a report is never changed or removed" {
  person = each("ann", "bob", "ada")
  expect not may_edit_entry(person, (february, "beans"), saved => {
    saved.first = report("ann", 501)
  })

  expect not may_edit_entry(person, (february, "tea"), saved => {
    saved.second = report("bob", 501)
  })

  expect not may_edit_entry(person, (february, "tea"), saved => { saved.second = none })
  expect not is_allowed(person, state => state.entries.remove((february, "beans")))
}

fn may_add_entry(id: Str, added: Entry) -> Bool {
  is_allowed("ann", state => state.entries.put((february, id), added))
}

test "a new entry is about the version that's on the list" {
  expect may_add_entry("milk", Entry { ..entry("ann"), version: 1 })
  expect not may_add_entry("milk", Entry { ..entry("ann"), version: each(0, 2) })
  expect not may_add_entry("rice", Entry { ..entry("ann"), group: "other" })
  expect not may_add_entry(each("salt", "nothing"), entry("ann"))
}

test "what an entry is about never changes" {
  person = each("bob", "ada")
  key = (february, "beans")
  expect not may_edit_entry(person, key, saved => { saved.version = 1 })
  expect not may_edit_entry(person, key, saved => { saved.shop = "other" })
  expect not may_edit_entry(person, key, saved => { saved.group = "other" })
  expect not may_edit_entry(person, key, saved => {
    saved.baseline = Baseline { price: Price { cents: 1, size: 1 }, is_monthly: true }
  })
}

test "a report comes from the collector who holds the work, under their own name" {
  expect is_allowed("ann", state => state.entries.put((february, "rice"), entry("ann")))
  expect not is_allowed("ann", state => state.entries.put((february, "rice"), entry("bob")))
  expect not is_allowed("bob", state => state.entries.put((february, "rice"), entry("bob")))

  expect may_edit_entry("bob", (february, "beans"), saved => { saved.second = report("bob") })
  expect not may_edit_entry("bob", (february, "beans"), saved => { saved.second = report("cat") })
  expect not may_edit_entry("cat", (february, "beans"), saved => { saved.second = report("cat") })
}

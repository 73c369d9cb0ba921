import tasks
import server/scenarios
import ./fieldwork {
  add_group, add_product, move_product, nth_month, Percent, replace_product, run_round, Shelf,
  visit,
}
import ./figures { figures }
import ./helpers { Team, missing, priced, priced_alike, with_server }
import ./market { Market }
import ./state { Basket, Weight }

// These two are for legacy.tests, which has no server to ask.
pub fn group_figures(state: State, group: Str, regular: Bool) -> Text {
  figures(json.encode(group_index(state, group, Kind { regular })))
}

pub fn overall_figures(state: State, regular: Bool) -> Text {
  figures(json.encode(overall_index(state, Kind { regular })))
}

// ## A group's index

// Four coffees are 400, and in February the beans are 200 on sale.
fn set_up_sale() -> Market {
  var market = Market()
  market.run(priced(400))
  market.run(priced(200, on_sale: true))
  market
}

test "a group's index counts a sale, and its regular index doesn't" with scenarios {
  with_server(() => {
    var market = set_up_sale()
    market.run_confirmed(priced(440), coffees: priced_alike(3, 440))

    (team, path) = (market.team, market.coffee_path())
    expect team.figures(path) == "100 84.0896 110"
    expect team.column(path, "products") == [0, 4, 4]
    expect team.figures("{path}?regular=true") == "100 100 110"
    expect team.column("{path}?regular=true", "products") == [0, 3, 4]
    expect team.boss.get(path).json_at("points.0")
      == `{"month":"2026-01","index":100.0000,"products":0,"estimated":false}`
  })
}

test "a retired product's last sale doesn't stay in its group's index" with scenarios {
  with_server(() => {
    Market { team, beans, coffees, .. } = set_up_sale()
    expect team.boss.post("/products/{beans}/retire", "").status() == 200
    team.run_round("2026-03", coffees, priced_alike(3, 400))
    expect team.figures(team.index_path()) == "100 84.0896 100"
  })
}

test "a group's index counts a smaller package, and a rise across an empty month" with scenarios {
  with_server(() => {
    team = Team()
    products = [team.track("Beans"), team.track("Decaf")]
    team.run_round("2026-01", products, [priced(400), priced(400)])
    team.run_round("2026-02", products, [priced(400, size: 450), priced(400)])
    team.begin("2026-03")
    team.force_close("2026-03")
    team.collect("2026-04", products, [priced(440, size: 450), priced(440)])
    expect team.figures(team.index_path()) == "100 105.4093 105.4093e"

    expect team.close("2026-04").status() == 200
    expect team.figures(team.index_path()) == "100 105.4093 105.4093e 115.9502"
  })
}

test "a slip, a switch and an opening sale don't move a group's index" with scenarios {
  with_server(() => {
    team = Team()
    (steady, slipped, lost) = (team.track("Steady"), team.track("Slipped"), team.track("Lost"))
    team.run_round("2026-01", [steady, slipped, lost], priced_alike(3, 400))

    products = [steady, slipped, lost, team.track("Added")]
    february = [priced(400), priced(4_000), missing, priced(200, on_sale: true)]
    team.collect("2026-02", products, february)
    team.recheck("2026-02", slipped, missing)
    team.confirm_and_close("2026-02", products, february)

    for (month, report) in [
      ("2026-03", missing),
      ("2026-04", missing),
      ("2026-05", priced(300, on_sale: true)),
      ("2026-06", priced(600)),
    ] {
      reports = [priced(400), priced(400), report, priced(400)]
      team.collect(month, products, reports)
      if month == "2026-04" { expect team.replace(month, lost, "Decaf").status() == 201 }
      team.confirm_and_close(month, products, reports)
    }

    for path in [team.index_path(), "{team.index_path()}?regular=true"] {
      expect team.figures(path) == "100 100 100 100 100 100"
      expect team.column(path, "products") == [0, 1, 2, 3, 3, 3]
    }
  })
}

test "a sale price stays out of a group's index if it's unconfirmed" with scenarios {
  with_server(() => {
    var market = Market()
    market.run(priced(400))
    market.run_rechecked(priced(40, on_sale: true), missing)
    expect market.figures(market.coffee_path()) == "100 100"
    expect market.column(market.coffee_path(), "products") == [0, 3]
  })
}

test "a group's index starts at its first price, and is for analysts" with scenarios {
  with_server(() => {
    team = Team()
    path = team.index_path()
    beans = team.track("Beans")
    team.run_round("2026-01", [beans], [missing])
    expect team.boss.get(path).body == `{"points":[]}`

    team.run_round("2026-02", [beans], [priced(200, on_sale: true)])
    team.collect("2026-03", [beans], [priced(400)])
    team.confirm_and_close("2026-03", [beans], [priced(400)])
    expect team.boss.get(path).text_at("points.0.month") == "2026-02"
    expect team.figures(path) == "100 100e"

    expect team.ann.get(path).status() == 403
    expect team.boss.get("/groups/nothing/index").status() == 404
    expect team.boss.get("{path}?regular=perhaps").status() == 400
  })
}

// ## The overall index

// Coffee has only the beans, and Tea has one product.
fn set_up_drinks() -> Market { Market(coffees: 0, teas: 1) }

test "the overall index is a weighted mean, and a new basket is linked to it" with scenarios {
  with_server(() => {
    var market = set_up_drinks()
    expect market.weigh("2026-01", 600, 400).status() == 201
    for cents in [400, 440] { market.run(priced(cents)) }
    (basket, march) = each(("2026-01", "112.6"), ("2026-03", "108.12"))
    if basket == "2026-03" { expect market.weigh(basket, 200, 800).status() == 201 }
    market.run(priced(484))

    expect market.figures(each("/index", "/index?regular=true")) == "100 106 {march}"
    reply = market.read("/index")
    expect reply.text_at("points.2.basket") == basket
    expect reply.json_at("points.1")
      == `{"month":"2026-02","index":106.0000,"basket":"2026-01","estimated_weight":0,"estimated":false}`
    expect market.team.ann.get("/index").status() == 403
  })
}

test "a sale in a link month doesn't stay in the overall index" with scenarios {
  with_server(() => {
    var market = set_up_drinks()
    expect market.weigh("2026-01", 600, 400).status() == 201
    expect market.weigh("2026-03", 200, 800).status() == 201
    for beans in [priced(400), priced(200, on_sale: true), priced(400)] { market.run(beans) }
    expect market.figures("/index") == "100 70 100"
    expect market.figures("/index?regular=true") == "100 100e 100"
    expect market.column("/index?regular=true", "estimated_weight") == [0, 600, 0]
  })
}

test "a sale in the first month shows in its point, which is never an estimate" with scenarios {
  with_server(() => {
    var market = set_up_drinks()
    expect market.weigh("2026-02", 600, 400).status() == 201
    market.run(priced(400))
    market.run(priced(200, on_sale: true), teas: [priced(440)])
    market.run(priced(400), teas: [priced(440)])
    expect market.figures("/index") == "70 100"
    expect market.figures("/index?regular=true") == "100 100"
  })
}

test "a group counts as 100 before its start, and its weight as estimated" with scenarios {
  with_server(() => {
    var market = Market(coffees: 0)
    expect market.weigh("2026-01", 600, 400).status() == 201
    for cents in [400, 440] { market.run(priced(cents)) }
    expect market.figures(market.tea_path()) == ""
    market.add_tea()
    for cents in [400, 480] { market.run(priced(440), teas: [priced(cents)]) }

    expect market.figures("/index") == "100 106e 106e 114"
    expect market.column("/index", "estimated_weight") == [0, 400, 400, 0]
    expect market.figures(market.tea_path()) == "100 120"
  })
}

test "a first basket may cover the past, which is then fixed" with scenarios {
  with_server(() => {
    var market = set_up_drinks()
    for cents in [400, 440, 484] { market.run(priced(cents)) }
    expect market.figures(market.coffee_path()) == "100 110 121"
    expect market.figures("/index") == ""

    expect market.weigh("2026-02", 600, 400).status() == 201
    for month in ["2026-01", "2026-02", "2026-03"] {
      expect helpers.is_refused(market.weigh(month, 200, 800), 409, "month_closed")
    }

    for coffee in [200, 300] { expect market.weigh("2026-04", coffee, 800).status() == 201 }
    listed = market.read("/baskets")
    expect listed.int_at("items.size") == 2
    expect listed.int_at("items.0.weights.{market.team.group}") == 300
    expect market.figures("/index") == "100 106"
  })
}

test "of the baskets from before the first round, only the last applies" with scenarios {
  with_server(() => {
    var market = set_up_drinks()
    expect market.weigh("2025-07", 600, 400).status() == 201
    expect market.weigh("2025-01", 200, 800).status() == 201
    for cents in [400, 440] { market.run(priced(cents)) }
    expect market.figures("/index") == "100 106"
    expect market.read("/index").text_at("points.0.basket") == "2025-07"
  })
}

test "a point has the change since the one twelve months before it" with scenarios {
  with_server(() => {
    var market = set_up_drinks()
    expect market.weigh("2026-01", 600, 400).status() == 201
    for _ in 0..12 { market.run(priced(400)) }
    expect not market.read(each("/index", market.coffee_path())).contains("year_change")

    market.run(priced(380))
    for (path, index, change) in [
      ("/index", "97.0000", "-3.0000"),
      (market.coffee_path(), "95.0000", "-5.0000"),
    ] {
      reply = market.read(path)
      expect reply.json_at("points.12.index") == index
      expect reply.json_at("points.12.year_change") == change
      expect reply.body.count("year_change") == 1
    }
  })
}

test "a basket that races its round's close is in the index exactly if it was accepted"
    with scenarios {
  with_server(() => {
    var market = set_up_drinks()
    expect market.weigh("2026-01", 600, 400).status() == 201
    market.run(priced(400))
    market.collect(priced(440))

    replies = simulate(only: [], () => {
      tasks.map([true, false], is_basket => {
        if is_basket { market.weigh("2026-02", 200, 800) } else { market.team.close("2026-02") }
      })
    })

    expect replies[1].status() == 200
    was_accepted = replies[0].status() == 201
    expect was_accepted or helpers.is_refused(replies[0], 409, "month_closed")
    expect market.figures("/index") == if was_accepted { "100 102" } else { "100 106" }
  })
}

// ## Drawn markets

// What's found of a product in a month, and what's done with it afterward.
type Fate = stays | replaced | retired | moved
data Outcome { shelf: Shelf, fate: Fate }

// Each group begins with three products, which start when they're first found. A basket is offered
// before the month closes, and leaves out a group that has no weight.
type MonthNumber = Int where -1 <= it <= 8
data Offer { from: MonthNumber, coffee: Weight, tea: Weight? }
data Step { percent: Percent, outcomes: [Outcome; 6], offer: Offer? }
type Steps = List<Step> where it.size <= 8

fn empty_market() -> State {
  var state = fieldwork.new_state()
  for id in 0..6 {
    add_product(edit state, "{id}", if id < 3 { "coffee" } else { "tea" })
  }

  state
}

// Closes a month in which each original's regular price is `cents`. Each replacement costs as much
// again.
fn play(edit state: State, step: Step, cents: Int) {
  run_round(edit state, (open, month) => {
    for id, Outcome { shelf, fate } in step.outcomes {
      var product = open.known_product("{id}")
      if product.retired_from is not none { continue }
      visit(edit open, month, "{id}", shelf, cents * product.descriptions.size)
      match fate {
        :stays => {}
        :replaced => product.descriptions.push("Other")
        :retired => product.retired_from = month.plus_months(1)
        :moved => product.move_to(if product.group == "tea" { "coffee" } else { "tea" }, month)
      }

      open.products.put("{id}", product)
    }

    if step.offer is some(offer) and open.accepts_basket_from(nth_month(offer.from)) {
      var weights: Map<Text, Weight> = Map.of_pairs([("coffee", offer.coffee)])
      if offer.tea is some(weight) { weights.put("tea", weight) }
      open.baskets.put(nth_month(offer.from), Basket { weights })
    }
  })
}

// Returns the points of both groups' indexes and of the overall one, as JSON.
fn published(state: State, kind: Kind) -> List<List<Text>> {
  groups = ["coffee", "tea"].map(group => {
    group_index(state, group, kind).points.map(point => json.encode(point))
  })

  groups + [overall_index(state, kind).points.map(point => json.encode(point))]
}

test "while no regular price moves, each index reads 100 in a month with no sale" (steps: Steps) {
  var state = empty_market()
  for step in steps {
    play(edit state, step, 1_000)
    has_sale = step.outcomes.any(outcome => outcome.shelf is :on_sale)
    for regular in [true, has_sale] {
      for points in published(state, Kind { regular }) {
        if points.last() is some(latest) { expect latest.contains(`"index":100.0000,`) }
      }
    }
  }
}

test "once an index has a point, that point never changes, even across the upgrade to release 6" (
  steps: Steps,
  regular: Bool,
  upgrade: MonthNumber,
) {
  var state = State { ..empty_market(), move_rules_from: none }
  for number, step in steps {
    before = published(state, Kind { regular })
    play(edit state, step, 10 * step.percent)
    if number == max(upgrade, 0) { state.move_rules_from = nth_month(number) }
    for at, points in published(state, Kind { regular }) {
      expect points.first_items(before[at].size) == before[at]
    }
  }
}

test "a product never counts in two groups in the same month" (steps: Steps, regular: Bool) {
  var state = empty_market()
  for number, step in steps {
    play(edit state, step, 10 * step.percent)
    counted = ["coffee", "tea"].sum(group => {
      means_of(state, nth_month(number), group, Kind { regular }).products
    })

    expect counted <= step.outcomes.count(outcome => outcome.shelf is :regular | :on_sale)
  }
}

// ## Drawn splits
// Every regular price follows one path here, so it's plain what the overall index should read.

type Drink = coffee | tea | cocoa

// A group is opened with a product that's then priced in every month. That product brings its
// earlier prices from Coffee, or is replaced as it's moved.
data Opening { group: Drink, is_split: Bool, weight: Weight }

// Where a product is moved before a month's reports, and what's found of it if that group is open.
data Roamer { moved_to: Drink?, shelf: Shelf }

data SplitStep { percent: Percent, opening: Opening?, roamers: [Roamer; 3] }
type SplitSteps = List<SplitStep> where it.size <= 8

// The product that opens a group has that group's name.
fn play_split(edit state: State, edit weights: Map<Text, Weight>, step: SplitStep, cents: Int) {
  run_round(edit state, (open, month) => {
    if step.opening is some(opening) and not weights.has(opening.group.name) {
      group = opening.group.name
      move_product(edit open, group, group)
      if not opening.is_split { replace_product(edit open, group) }

      // A replacement has no change to show until its second month.
      weights.put(group, opening.weight)
      from = nth_month(open.rounds.size() - if opening.is_split { 1 } else { 0 })
      open.baskets.put(from, Basket { weights })
    }

    for drink in Drink.all { visit(edit open, month, drink.name, :regular, cents) }
    for id, Roamer { moved_to, shelf } in step.roamers {
      if moved_to is some(drink) { move_product(edit open, "{id}", drink.name) }
      is_open = weights.has(open.known_product("{id}").group)
      visit(edit open, month, "{id}", if is_open { shelf } else { :missing }, cents)
    }
  })
}

fn has_estimate(state: State, group: Str) -> Bool {
  group_index(state, group, Kind { regular: true }).points.any(point => point.estimated)
}

test "if all prices move alike, the overall index moves just as they do, whatever is moved" (
  steps: SplitSteps,
) {
  var state = fieldwork.new_state(), cents = 100_000
  for id in ["coffee", "tea", "cocoa", "0", "1", "2"] { add_product(edit state, id, "coffee") }
  for drink in Drink.all { add_group(edit state, drink.name) }
  var weights: Map<Text, Weight> = Map.of_pairs([("coffee", 600)])
  state.baskets.put(nth_month(0), Basket { weights })

  roamers = [Roamer { moved_to: none, shelf: :regular }; 3]
  for step in [SplitStep { percent: 100, opening: none, roamers }] + steps {
    cents = cents * step.percent / 100
    play_split(edit state, edit weights, step, cents)
    has_sale = step.roamers.any(roamer => roamer.shelf is :on_sale)

    // The rule is for indexes with no estimates. A group whose first mean is only of sales has one.
    if Drink.all.any(drink => has_estimate(state, drink.name)) {
      expect has_sale and step.opening?.is_split == false
      return
    }

    for regular in [true, has_sale] {
      latest = overall_index(state, Kind { regular }).points.last() else panic("it has a basket")
      expect latest.index.decode<F64>() == F64(cents) / 1_000.0
      expect not latest.estimated
    }
  }
}

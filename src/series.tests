import tasks
import server/scenarios { power_loss, Reply, start }
import ./fieldwork {
  add_product, move_product, nth_month, Percent, replace_product, run_round, Shelf, visit,
  visit_all,
}
import ./helpers { Team, missing, priced, with_server }
import ./market { Market }

fn fetch(team: Team, product: Str) -> Reply { team.boss.get("/products/{product}/series") }

// Each point's index and basis.
fn outline(team: Team, product: Str) -> Text {
  series = fetch(team, product)
  var points = List<Text>()
  for at in 0..series.int_at("points.size") {
    point = json.parse(series.json_at("points.{at}"))
    points.push("{point.at("index").json()} {point.at("basis").text()}")
  }

  points.join(", ")
}

// The beans' series, unless a product is given.
fn indexes(market: Market, product: Text? = none) -> Text {
  market.team.figures("/products/{product else market.beans}/series")
}

test "a smaller package at the same price is a rise" with scenarios {
  with_server(() => {
    team = Team()
    products = team.track_since_january(1)
    team.run_round("2026-02", products, [priced(1_000, size: 450)])
    expect fetch(team, products[0]).json_at("points.1")
      == [
        `{"month":"2026-02","index":111.1111,"estimated":false,"basis":"observed",`,
        `"description":"Coffee 0","price_cents":1000,"size":450.000,"on_sale":false,"unconfirmed":false}`,
      ].join("")
    expect team.ann.get("/products/{products[0]}/series").status() == 403
    expect fetch(team, "nothing").status() == 404
  })
}

test "a gap is estimated from the group, is marked, and has no price" with scenarios {
  with_server(() => {
    team = Team()
    products = team.track_since_january(3)
    team.run_round("2026-02", products, [priced(1_000), priced(1_210), missing])
    expect fetch(team, products[2]).json_at("points.1")
      == [
        `{"month":"2026-02","index":110.0000,"estimated":true,"basis":"missing",`,
        `"estimated_from":2,"description":"Coffee 2"}`,
      ].join("")

    team.begin("2026-03")
    team.force_close("2026-03")
    team.run_round("2026-04", products, [missing, missing, priced(1_050)])
    expect outline(team, products[2])
      == "100.0000 observed, 110.0000 missing, 110.0000 not_collected, 105.0000 observed"

    // The one that came back is up 5% since January, and February's mean had already counted 10%.
    expect outline(team, products[0]).ends_with("100.0000 not_collected, 95.4545 missing")
    expect fetch(team, products[0]).int_at("points.3.estimated_from") == 1
  })
}

test "a replacement joins without a change of its own, whatever it costs" with scenarios {
  with_server(() => {
    team = Team()
    products = team.track_since_january(2)
    for month in ["2026-02", "2026-03", "2026-04"] {
      team.run_round(month, products, [priced(1_000), missing])
    }

    cents = each(10, 70_000)
    team.begin("2026-05")
    expect team.replace("2026-05", products[1], "Decaf").status() == 201
    expect team.report("2026-05", products[0], priced(1_020)).status() == 201
    expect team.report("2026-05", products[1], priced(cents, size: 250)).status() == 201
    team.recheck("2026-05", products[1], priced(cents, size: 250))
    expect team.close("2026-05").status() == 200
    team.run_round("2026-06", products, [priced(1_020), priced(cents + cents / 10, size: 250)])

    expect outline(team, products[1])
      .ends_with("100.0000 missing, 102.0000 replacement, 112.2000 observed")
    expect fetch(team, products[1]).int_at("points.4.price_cents") == cents
    expect fetch(team, products[1]).json_at("points.4.estimated") == "true"
  })
}

test "a product's last sale doesn't outlast it" with scenarios {
  with_server(() => {
    var market = Market()
    market.run(priced(400))
    market.run(priced(200, on_sale: true))
    market.lose_and_replace()
    market.run_rechecked(priced(600), priced(600))
    market.run(priced(600))
    expect indexes(market) == "100 50 100e 100e 100e 100e 100"
  })
}

test "nor does a slip in its last price" with scenarios {
  with_server(() => {
    var market = Market()
    market.run(priced(400))
    market.run_rechecked(priced(4_000), missing)
    market.lose_and_replace()
    market.run_rechecked(priced(600), priced(600))
    market.run(priced(600))
    expect indexes(market) == "100 1000 100e 100e 100e 100e 100"
    expect fetch(market.team, market.beans).json_at("points.1.unconfirmed") == "true"
  })
}

// The beans were 400 in January, and their replacement is first seen in May, on sale for 300.
fn set_up_opening_sale() -> Market {
  var market = Market()
  market.run(priced(400))
  market.lose_and_replace()
  market.run_rechecked(priced(300, on_sale: true), priced(300, on_sale: true))
  market
}

test "the end of a replacement's opening sale is no rise" with scenarios {
  with_server(() => {
    var market = set_up_opening_sale()
    for cents in [600, 660] { market.run(priced(cents)) }
    expect indexes(market) == "100 100e 100e 100e 100e 100e 110"

    series = fetch(market.team, market.beans)
    for (at, cents) in [(4, 300), (5, 600)] {
      expect series.int_at("points.{at}.price_cents") == cents
      expect series.text_at("points.{at}.basis") == "replacement"
    }
  })
}

test "a smaller package at a replacement's opening price is still a rise" with scenarios {
  with_server(() => {
    var market = set_up_opening_sale()
    market.run(priced(300, size: 450))
    expect outline(market.team, market.beans).ends_with("100.0000 replacement, 111.1111 observed")
  })
}

test "a replacement's first regular price is a change if it repeats an unconfirmed one"
    with scenarios {
  with_server(() => {
    var market = set_up_opening_sale()
    for second in [missing, priced(660)] { market.run_rechecked(priced(660), second) }
    expect indexes(market) == "100 100e 100e 100e 100e 220 220"
    expect market.figures(market.coffee_path()) == "100 100 100 100 100 100 100"

    points = json.decode<Series>(fetch(market.team, market.beans).body).points
    expect points.filter(found => found.unconfirmed == true).map(found => found.month)
      == [nth_month(5)]
  })
}

test "an original that opens on sale doesn't join again at its regular price" with scenarios {
  with_server(() => {
    var market = Market()
    for beans in [priced(200, on_sale: true), priced(400), priced(400)] { market.run(beans) }
    expect indexes(market) == "100 200 200"
    expect market.figures(market.coffee_path()) == "100 100 100"
  })
}

test "a replacement starts the series if the original was never priced" with scenarios {
  with_server(() => {
    var market = Market()
    market.lose_and_replace()
    market.run_rechecked(priced(600), priced(600))
    market.run(priced(660))
    expect indexes(market) == "100 110"
    expect fetch(market.team, market.beans).text_at("points.0.month") == "2026-04"
    expect market.figures(market.coffee_path()) == "100 100 100 100 102.4114"
  })
}

test "an unchecked slip in a replacement's first price is no fall" with scenarios {
  with_server(() => {
    var market = Market()
    market.run(priced(400))
    market.lose_and_replace()
    market.collect(priced(6_000))
    market.force_close()
    market.run_rechecked(priced(600), priced(600))
    expect indexes(market) == "100 100e 100e 100e 100e 100e"
    expect outline(market.team, market.beans).ends_with("replacement, 100.0000 replacement")
    expect fetch(market.team, market.beans).json_at("points.4.unconfirmed") == "true"
  })
}

test "another product's sale in the month of a switch stays out of the series" with scenarios {
  with_server(() => {
    var market = Market()
    market.run(priced(400))
    market.lose_and_replace()
    market.run_rechecked(priced(600), priced(600), coffees: [priced(200, on_sale: true)])
    market.run(priced(600))
    expect indexes(market) == "100 100e 100e 100e 100e 100"
    expect fetch(market.team, market.beans).int_at("points.4.estimated_from") == 2
    expect indexes(market, market.coffees[0]) == "100 100 100 100 50 100"
  })
}

test "a product counts for its group from one regular price to the next" with scenarios {
  with_server(() => {
    var market = Market()
    market.run(priced(400))
    market.run(missing, coffees: [priced(200, on_sale: true)])
    market.collect(missing, coffees: [priced(440)])
    market.team.recheck("2026-03", market.coffees[0], priced(440))
    market.close()
    expect indexes(market) == "100 100e 103.228e"
    expect fetch(market.team, market.beans).int_at("points.1.estimated_from") == 2
    expect fetch(market.team, market.beans).int_at("points.2.estimated_from") == 3
  })
}

test "a rise across a month with nothing collected reaches the estimates" with scenarios {
  with_server(() => {
    var market = Market()
    market.run(priced(400))
    market.begin()
    market.force_close()
    market.run(missing, coffees: [priced(480), priced(480), priced(480)])
    expect indexes(market) == "100 100e 120e"
    expect fetch(market.team, market.beans).int_at("points.1.estimated_from") == 0
    expect fetch(market.team, market.beans).int_at("points.2.estimated_from") == 3
  })
}

test "a recheck is about the original, even once its replacement is named" with scenarios {
  with_server(() => {
    team = Team()
    beans = team.track("Beans")
    team.run_round("2026-01", [beans], [priced(400)])
    for month in ["2026-02", "2026-03"] { team.run_round(month, [beans], [missing]) }
    team.collect("2026-04", [beans], [missing])
    expect team.replace("2026-04", beans, "Decaf").status() == 201
    expect team.boss.post("/rounds/2026-04/rechecks/{beans}", "").text_at("description") == "Beans"
    team.recheck("2026-04", beans, priced(400))
    expect team.close("2026-04").status() == 200

    team.collect("2026-05", [beans], [priced(480)])
    team.recheck("2026-05", beans, priced(480))
    expect team.close("2026-05").status() == 200
    expect outline(team, beans).ends_with("100.0000 observed, 100.0000 replacement")
    expect fetch(team, beans).text_at("points.3.description") == "Beans"
    expect fetch(team, beans).text_at("points.4.description") == "Decaf"
  })
}

test "the second collector's price counts, in the series and in the group" with scenarios {
  with_server(() => {
    team = Team()
    products = team.track_since_january(2)
    team.collect("2026-02", products, [priced(15_000), missing])
    (cents, index) = each((1_100, "110.0000"), (15_000, "1500.0000"))
    team.recheck("2026-02", products[0], priced(cents))
    expect team.close("2026-02").status() == 200
    expect outline(team, products[0]).ends_with(" {index} observed")
    expect outline(team, products[1]).ends_with(" {index} missing")
  })
}

test "a tenfold slip in a first price is put right before it starts the series" with scenarios {
  with_server(() => {
    var market = Market()
    market.run_rechecked(priced(4_000), priced(400))
    market.run(priced(400))
    expect outline(market.team, market.beans) == "100.0000 observed, 100.0000 observed"
  })
}

test "an unconfirmed price stays in its own series, and spoils no estimate" with scenarios {
  with_server(() => {
    team = Team()
    products = team.track_since_january(2)
    (doubted, march) = each((10_000, "1010.0000"), (1_100, "120.0000"))
    team.collect("2026-02", products, [priced(doubted), missing])
    if doubted == 1_100 {
      expect team.ann.post("/rounds/2026-02/rechecks/{products[0]}", "").status() == 201
    }

    if each(true, false) { team.recheck("2026-02", products[0], missing) }
    team.force_close("2026-02")
    team.collect("2026-03", products, [priced(doubted + 100), missing])
    if doubted == 10_000 { team.recheck("2026-03", products[0], priced(10_100)) }
    expect team.close("2026-03").status() == 200

    series = fetch(team, products[0])
    expect series.int_at("points.1.price_cents") == doubted
    expect series.json_at("points.1.unconfirmed") == "true"

    // March's price is regular, and is compared with January's.
    expect outline(team, products[1]) == "100.0000 observed, 100.0000 missing, {march} missing"
  })
}

test "closed months read the same after a replacement and a retirement" with scenarios {
  with_server(() => {
    team = Team()
    products = team.track_since_january(2)
    for month in ["2026-02", "2026-03", "2026-04"] {
      team.run_round(month, products, [missing, priced(1_100)])
    }

    published = products.map(product => fetch(team, product).body)
    team.begin("2026-05")
    expect team.replace("2026-05", products[0], "Decaf").status() == 201
    expect team.report("2026-05", products[0], priced(480)).status() == 201
    team.recheck("2026-05", products[0], priced(480))
    expect team.boss.post("/products/{products[1]}/retire", "").status() == 200
    expect products.map(product => fetch(team, product).body) == published

    expect team.close("2026-05").status() == 200
    expect fetch(team, products[0]).body.starts_with(published[0].trim_suffix("]}") + ",")
    expect fetch(team, products[1]).body == published[1]
  })
}

// The routes skip no month, but the stored rules would allow it.
test "a series ends at its product's retirement, even if that month had no round" {
  (january, march) = (YearMonth { year: 2026, month: 1 }, YearMonth { year: 2026, month: 3 })
  var state = State {}
  for month in [january, march] { state.rounds.put(month, :closed) }
  retired_from = YearMonth { year: 2026, month: 2 }
  beans = Product { shop: "shop", group: "group", descriptions: ["Beans"], retired_from }
  expect history_of(state, "beans", beans).map(found => found.month) == [january]
}

test "a report that races a round's close is in the series exactly if it was accepted"
    with scenarios {
  with_server(() => {
    team = Team()
    products = team.track_since_january(2)
    team.begin("2026-02")
    requests = [
      (team.ann, "/rounds/2026-02/reports/{products[0]}", priced(1_100)),
      (team.boss, "/rounds/2026-02/close?force=true", ""),
    ]

    replies = simulate(only: [], () => {
      tasks.map(requests, ((person, path, body)) => person.post(path, body))
    })

    expect replies[1].status() == 200
    was_accepted = replies[0].status() == 201
    expect was_accepted or helpers.is_refused(replies[0], 409, "round_closed")
    (own, other) = if was_accepted {
      ("110.0000 observed", "110.0000 not_collected")
    } else {
      ("100.0000 not_collected", "100.0000 not_collected")
    }

    expect outline(team, products[0]) == "100.0000 observed, {own}"
    expect outline(team, products[1]) == "100.0000 observed, {other}"
  })
}

test "a series has the closed months from its first price on, and they outlast a power loss"
    with scenarios {
  with_server(() => {
    team = Team()
    products = [team.track("Beans")]
    team.run_round("2026-01", products, [missing])
    team.collect("2026-02", products, [priced(1_000, on_sale: true)])
    expect outline(team, products[0]) == ""
    expect team.close("2026-02").status() == 200
    published = fetch(team, products[0])
    expect published.text_at("points.0.month") == "2026-02"
    expect published.json_at("points.0.on_sale") == "true"

    team.collect("2026-03", products, [priced(1_500)])
    power_loss()
    start([])
    expect fetch(team, products[0]).body == published.body
  })
}

// ## Drawn markets
// Every regular price follows one path here, so it's plain what a series should read.

// How far regular prices move in a month, and what's found of three coffees.
data Step { percent: Percent, coffees: [Shelf; 3] }
type Steps = List<Step> where it.size <= 8

// Returns a market whose first month is closed, in which each product cost `cents`.
pub fn first_month(cents: Int = 100_000) -> State {
  var state = fieldwork.new_state()
  products: List<Text> = ["0", "1", "2", "beans"]
  for id in products { add_product(edit state, id, "coffee") }
  visit_all(edit state, cents, products.map(id => (id, Shelf.regular)))
  state
}

// Closes another month, in which the other coffees cost 400.
pub fn add_month(edit state: State, beans: Shelf, cents: Int = 400) {
  run_round(edit state, (open, month) => {
    for id in ["0", "1", "2"] { visit(edit open, month, id, :regular, 400) }
    visit(edit open, month, "beans", beans, cents)
  })
}

pub fn beans_series(state: State) -> Text { json.encode(series_of(state, "beans")) }

fn latest_point(state: State) -> Point {
  series_of(state, "beans").points.last() else panic("the beans have a price")
}

test "an estimate follows its group's regular prices, whatever else is found" (steps: Steps) {
  var state = first_month(), cents = 100_000, last_seen = cents
  for step in steps {
    cents = cents * step.percent / 100
    visit_all(edit state, cents, List.filled_by(3, id => ("{id}", step.coffees[id])))

    regular = step.coffees.count(shelf => shelf is :regular)
    if regular > 0 { last_seen = cents }
    expect latest_point(state).index.decode<F64>() == F64(last_seen) / 1_000.0
    expect latest_point(state).estimated_from == regular
  }
}

// What's found in a month, after which the beans may be replaced by some that cost `replaced_at`.
data SteadyStep { coffees: [Shelf; 3], beans: Shelf, replaced_at: Percent? }
type SteadySteps = List<SteadyStep> where it.size <= 10

test "while no regular price moves, each reads 100, and so does every estimate" (
  steps: SteadySteps,
) {
  var state = first_month(), cents = 100_000
  for step in steps {
    run_round(edit state, (open, month) => {
      for id, shelf in step.coffees { visit(edit open, month, "{id}", shelf, 100_000) }
      visit(edit open, month, "beans", step.beans, cents)
    })

    latest = latest_point(state)
    if step.beans is :regular or latest.estimated { expect latest.index.decode<F64>() == 100.0 }

    if step.replaced_at is some(percent) {
      cents = 1_000 * percent
      replace_product(edit state, "beans")
    }
  }
}

// What's found of the beans in a month without a regular price, and of one coffee and one tea. The
// beans may be moved to the other group afterward.
type Gap = Shelf where it is not :regular
data GapStep { percent: Percent, beans: Gap, coffee: Shelf, tea: Shelf, is_moved: Bool }
type GapSteps = List<GapStep> where 1 <= it.size <= 8

// Adds Tea, whose one product cost `cents` in the first month.
pub fn add_tea(edit state: State, cents: Int) {
  add_product(edit state, "leaves", "tea")
  visit(edit state, nth_month(0), "leaves", :regular, cents)
}

// Returns the beans' series through a gap, and the first two prices of their replacement.
fn series_across(steps: [GapStep], with_moves: Bool) -> Text {
  var state = first_month(), cents = 100_000
  add_tea(edit state, cents)
  for step in steps {
    cents = cents * step.percent / 100
    visit_all(edit state, cents, [("0", step.coffee), ("leaves", step.tea), ("beans", step.beans)])
    if with_moves and step.is_moved {
      is_tea = state.known_product("beans").group == "tea"
      move_product(edit state, "beans", if is_tea { "coffee" } else { "tea" })
    }
  }

  replace_product(edit state, "beans")
  for _ in 0..2 { add_month(edit state, :regular) }
  beans_series(state)
}

test "moving a product during a gap makes no difference to its series" (steps: GapSteps) {
  expect series_across(steps, with_moves: true) == series_across(steps, with_moves: false)
}

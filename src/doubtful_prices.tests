// Scenes in which a price is a slip or is disputed. Each follows it through screening and its
// recheck, to the series and the index.
import server/scenarios
import ./helpers { Team, missing, priced, with_server }
import ./market { Market }

// The beans are 400, and then 4,000 in February, when their recheck finds nothing.
fn set_up_slip() -> Market {
  var market = Market()
  market.run(priced(400))
  market.run_rechecked(priced(4_000), missing)
  market
}

test "a slip that's repeated is rechecked again" with scenarios {
  with_server(() => {
    var market = set_up_slip()
    (second, series, index) =
      each((400, "100 1000 100", "100 100 100"), (4_000, "100 1000 1000", "100 100 177.8279"))
    market.run_rechecked(priced(4_000), priced(second))
    expect market.figures(market.series_path()) == series
    expect market.figures(market.coffee_path()) == index
  })
}

test "a repeated slip stays unconfirmed if its round is closed by force" with scenarios {
  with_server(() => {
    var market = set_up_slip()
    market.collect(priced(4_000))
    market.force_close()
    expect market.read(market.series_path()).json_at("points.2.unconfirmed") == "true"
    expect market.figures(market.coffee_path()) == "100 100 100"
  })
}

test "the right price after a slip needs no recheck" with scenarios {
  with_server(() => {
    var market = set_up_slip()
    market.run(priced(400))
    expect market.figures(market.series_path()) == "100 1000 100"
  })
}

test "a repeated slip in a first price stays out of the index" with scenarios {
  with_server(() => {
    var market = Market()
    team = market.team
    market.run_rechecked(priced(4_000), missing)
    market.collect(priced(4_000))
    expect helpers.offered(team.bob) == [market.beans]
    team.force_close("2026-02")
    market.run(priced(400))
    expect team.figures(team.index_path()) == "100 100 100"
    expect team.column(team.index_path(), "products") == [0, 3, 3]
    expect team.figures(market.series_path()) == "100 100 10"
  })
}

test "a sale that the second collector doesn't mention isn't a regular price" with scenarios {
  with_server(() => {
    var market = Market()
    team = market.team
    market.run(priced(400))
    market.run_rechecked(priced(160, on_sale: true), `{"price_cents":160,"size":500}`)
    market.lose_and_replace()
    market.run_rechecked(priced(600), priced(600))
    market.run(priced(600))

    expect team.figures(market.series_path()) == "100 40 100e 100e 100e 100e 100"
    expect team.boss.get(market.series_path()).json_at("points.1.unconfirmed") == "true"
    for query in ["", "?regular=true"] {
      expect team.figures("{team.index_path()}{query}") == "100 100 100 100 100 100 100"
    }
  })
}

test "a sale that only the second collector mentions counts, if it explains the fall"
    with scenarios {
  with_server(() => {
    var market = Market()
    market.run(priced(400))
    market.run_rechecked(`{"price_cents":200,"size":500}`, priced(200, on_sale: true))
    expect market.read(market.series_path()).json_at("points.1.unconfirmed") == "false"
    expect market.figures(market.coffee_path()) == "100 84.0896"
  })
}

// Three coffees were 400 in January, and February's reports are in.
fn set_up_three(team: Team, february: [Int]) -> List<Text> {
  products = List.filled_by(3, _ => team.track("Beans"))
  team.run_round("2026-01", products, List.filled(3, priced(400)))
  team.collect("2026-02", products, february.map(cents => priced(cents)))
  products
}

test "two slips don't outvote the right price" with scenarios {
  with_server(() => {
    team = Team()
    products = set_up_three(team, [4, 4, 400])
    expect helpers.offered(team.bob) == products

    team.recheck("2026-02", products[0], priced(400))
    expect helpers.offered(team.bob) == [products[1]]
    team.recheck("2026-02", products[1], priced(400))
    expect team.close("2026-02").status() == 200
    expect team.figures(team.index_path()) == "100 100"
  })
}

test "nor do they reach the index if nobody rechecks them" with scenarios {
  with_server(() => {
    team = Team()
    _ = set_up_three(team, [4, 4, 400])
    team.force_close("2026-02")
    expect team.figures(team.index_path()) == "100 100e"
  })
}

test "a change by over a factor of three is rechecked, even if the whole group shares it"
    with scenarios {
  with_server(() => {
    team = Team()
    (cents, is_due) = each((1_200, false), (134, false), (1_201, true), (133, true))
    products = set_up_three(team, [cents, cents, cents])
    expect helpers.offered(team.bob) == if is_due { products } else { [] }
  })
}

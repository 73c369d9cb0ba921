// Scenes in which a group starts with products that were moved to it, as when another is split.
import server/scenarios
import ./helpers { missing, priced, priced_alike, with_server }
import ./market { Market }

test "a group that starts with a moved product starts a month earlier, in the overall index too"
    with scenarios {
  with_server(() => {
    var market = Market.after_january(coffees: 1, teas: 0)
    market.move_to_tea(market.beans)
    for cents in [440, 484] { market.run(priced(cents)) }

    expect market.figures(market.series_path()) == "100 110 121"
    for query in ["", "?regular=true"] {
      expect market.read("{market.tea_path()}{query}").text_at("points.0.month") == "2026-01"
      expect market.figures("{market.tea_path()}{query}") == "100 110 121"
      expect market.figures("/index{query}") == "100 104 108.4"
      expect market.column("/index{query}", "estimated_weight") == [0, 0, 0]
    }
  })
}

test "a group also starts a month earlier if its moved product is on sale, or after an absence"
    with scenarios {
  with_server(() => {
    var market = Market.after_january(coffees: 1, teas: 0)
    market.move_to_tea(market.beans)
    for beans in [missing, priced(200, on_sale: true), priced(400)] { market.run(beans) }
    expect market.read(market.tea_path()).text_at("points.0.month") == "2026-02"
    expect market.figures(market.tea_path()) == "100 50 100"
    expect market.figures("/index") == "100 100e 80 100"
  })
}

test "a group starts no earlier if its moved product's price is unconfirmed" with scenarios {
  with_server(() => {
    var market = Market.after_january(coffees: 1, teas: 0)
    market.move_to_tea(market.beans)
    market.collect(priced(4_000), coffees: [priced(440)])
    market.force_close()
    expect market.read(market.tea_path()).text_at("points.0.month") == "2026-02"
    expect market.figures(market.tea_path()) == "100"
  })
}

test "a new group's first mean carries an estimate, and a rise in it counts just once"
    with scenarios {
  with_server(() => {
    var market = Market.after_january(coffees: 1, teas: 0)
    for product in market.products() { market.move_to_tea(product) }
    for beans in [missing, priced(440)] { market.run(beans, coffees: [priced(440)]) }
    expect market.figures(market.series_path()) == "100 110e 110"
    expect market.figures(market.tea_path()) == "100 110 110"
    expect market.figures(market.coffee_path()) == "100 100e 100e"
  })
}

// After January, the beans and the second of two other coffees are moved to Tea, which was empty.
fn set_up_split() -> Market {
  market = Market.after_january(coffees: 2, teas: 0)
  market.move_to_tea(market.beans)
  market.move_to_tea(market.coffees[1])
  market
}

test "a rise in the month of a split counts, and so does its fall" with scenarios {
  with_server(() => {
    var market = set_up_split()
    path = market.tea_path()
    market.collect(priced(480), coffees: [priced(400), priced(480)])
    expect market.figures(path) == ""

    market.confirm_and_close()
    expect market.figures(path) == "100 120"
    market.run(priced(400))
    expect market.read(path).text_at("points.0.month") == "2026-01"
    expect market.figures(path) == "100 120 100"
    expect market.column(path, "products") == [0, 2, 2]
    expect market.figures("/index") == "100 108 100"
  })
}

test "a product that's missing in the month of a split is compared by that month's mean"
    with scenarios {
  with_server(() => {
    var market = set_up_split()
    for beans in [missing, priced(400)] { market.run(beans, coffees: [priced(400), priced(480)]) }
    expect market.figures(market.tea_path()) == "100 120 109.5445"
    expect market.figures("/index") == "100 108 103.8178"
  })
}

test "a sale in the month of a split starts both indexes, and is in just one" with scenarios {
  with_server(() => {
    var market = set_up_split()
    for moved in [priced(200, on_sale: true), priced(400)] {
      market.run(moved, coffees: [priced(400), moved])
    }

    expect market.figures(market.tea_path()) == "100 50 100"
    expect market.figures("/index") == "100 80 100"
    for path in [market.tea_path(), "/index"] {
      expect market.figures("{path}?regular=true") == "100 100e 100"
    }
  })
}

test "a rise before a split isn't counted again when a missing product returns" with scenarios {
  with_server(() => {
    var market = Market(coffees: 2)
    expect market.team.weigh("2026-01", [(market.team.group, 600)]).status() == 201
    market.run(priced(400))
    market.run(missing, coffees: priced_alike(2, 480))
    for product in [market.coffees[1], market.beans] { market.move_to_tea(product) }
    expect market.weigh("2026-03", 600, 400).status() == 201
    for beans in [missing, priced(480)] { market.run(beans, coffees: priced_alike(2, 480)) }

    expect market.read(market.tea_path()).text_at("points.0.month") == "2026-02"
    expect market.figures(market.tea_path()) == "100 100 100"
    expect market.column(market.tea_path(), "products") == [0, 1, 2]
    expect market.figures("/index") == "100 120 120 120"
  })
}

test "a gap before a new group's start is screened by the old group's medians" with scenarios {
  with_server(() => {
    var market = Market.after_january(coffees: 3, teas: 0)
    risen = priced_alike(3, 600)
    market.run(missing, coffees: risen)
    market.move_to_tea(market.beans)
    (cents, is_due) = each((600, false), (400, true))
    market.collect(priced(cents), coffees: risen)
    expect market.rechecks_due() == if is_due { [market.beans] } else { [] }
  })
}

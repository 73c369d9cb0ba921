// Scenes in which the beans are moved from Coffee to Tea, and what that does to their screening,
// their series and the indexes. starts.tests has those that start a group, and catalog.tests the
// refusals.
import tasks
import server/scenarios
import ./helpers { missing, priced, priced_alike, with_server }
import ./market { Market }

test "a moved product counts in its new group alone, and its series goes on" with scenarios {
  with_server(() => {
    var market = Market.after_january(coffees: 1, teas: 2)
    market.move_to_tea(market.beans)
    market.run(priced(440), teas: priced_alike(2, 440))

    expect market.figures(market.coffee_path()) == "100 100"
    expect market.column(market.coffee_path(), "products") == [0, 1]
    expect market.figures(market.tea_path()) == "100 110"
    expect market.column(market.tea_path(), "products") == [0, 3]
    expect market.figures("/index") == "100 104"
    expect market.figures(market.series_path()) == "100 110"
  })
}

test "a moved product is estimated from its new group" with scenarios {
  with_server(() => {
    var market = Market.after_january(coffees: 1, teas: 2)
    market.move_to_tea(market.beans)
    market.run(missing, teas: priced_alike(2, 440))
    expect market.figures(market.series_path()) == "100 110e"
    expect market.read(market.series_path()).int_at("points.1.estimated_from") == 2
  })
}

test "a product that's moved during a round is screened with its new group" with scenarios {
  with_server(() => {
    var market = Market.after_january(coffees: 3, teas: 3)
    is_moved = each(true, false)
    market.begin()
    if is_moved { market.move_to_tea(market.beans) }
    market.report(priced(560), teas: priced_alike(3, 560))

    if is_moved {
      expect market.rechecks_due().is_empty()
      market.close()
      expect market.figures(market.coffee_path()) == "100 100"
      expect market.figures(market.tea_path()) == "100 140"
    } else {
      expect market.rechecks_due() == [market.beans]
    }
  })
}

test "a move before the first round applies to it, however early that is" with scenarios {
  with_server(() => {
    var market = Market(coffees: 0, teas: 1)
    market.move_to_tea(market.beans)
    market.run(priced(400))
    market.run(missing, teas: [priced(440)])
    expect market.figures(market.series_path()) == "100 110e"
  })
}

test "a move that races a report leaves the product counted in just one group" with scenarios {
  with_server(() => {
    market = Market.after_january(coffees: 1, teas: 1)
    team = market.team
    team.collect("2026-02", market.coffees + market.teas, [priced(400), priced(400)])
    replies = simulate(only: [], () => {
      tasks.map([true, false], is_move => {
        if is_move {
          team.move(market.beans, market.tea_group)
        } else {
          team.report("2026-02", market.beans, priced(400))
        }
      })
    })

    was_moved = replies[0].status() == 200
    expect was_moved or helpers.is_refused(replies[0], 409, "already_reported")
    expect replies[1].status() == 201
    expect team.close("2026-02").status() == 200
    counts =
      [market.coffee_path(), market.tea_path()].map(path => market.column(path, "products")[1])
    expect counts == if was_moved { [1, 2] } else { [2, 1] }
  })
}

// ## Moves during a gap

test "a group that has started keeps its own means across a gap" with scenarios {
  with_server(() => {
    var market = Market.after_january(coffees: 1, teas: 1)
    market.run(missing, coffees: [priced(480)], teas: [missing])
    market.move_to_tea(market.beans)
    market.run(priced(480), coffees: [priced(480)], teas: [priced(480)])
    expect market.figures(market.tea_path()) == "100 100e 120"
  })
}

test "a sale that ends after a move is no rise in the new group" with scenarios {
  with_server(() => {
    var market = Market.after_january(coffees: 1, teas: 2)
    market.run(priced(200, on_sale: true))
    market.move_to_tea(market.beans)
    market.run(priced(400))
    expect market.figures(market.series_path()) == "100 50 100"
    expect market.figures(market.tea_path()) == "100 100 100"
    expect market.column(market.tea_path(), "products") == [0, 2, 3]
  })
}

test "a price after a gap is compared by the new group's medians and means" with scenarios {
  with_server(() => {
    var market = Market.after_january(coffees: 3, teas: 3)
    market.run(missing, teas: priced_alike(3, 560))
    market.move_to_tea(market.beans)
    market.run(priced(560), teas: priced_alike(3, 560))
    expect market.figures(market.series_path()) == "100 100e 140"
    for path in [market.tea_path(), "{market.tea_path()}?regular=true"] {
      expect market.figures(path) == "100 140 140"
      expect market.column(path, "products") == [0, 3, 4]
    }
  })
}

test "a move in a gap changes no closed month, and the estimate doesn't jump" with scenarios {
  with_server(() => {
    var market = Market.after_january(coffees: 1, teas: 2)
    market.run(missing, teas: priced_alike(2, 440))
    paths = [market.series_path(), market.coffee_path(), market.tea_path(), "/index"]
    published = paths.map(path => market.read(path).body)
    market.move_to_tea(market.beans)
    expect paths.map(path => market.read(path).body) == published

    for tea in [440, 484] { market.run(missing, teas: priced_alike(2, tea)) }
    expect market.figures(market.series_path()) == "100 100e 100e 100e"
  })
}

test "a move in a gap doesn't count a rise twice, or lose a fall" with scenarios {
  with_server(() => {
    var market = Market.after_january(coffees: 1, teas: 1)
    market.run(missing, coffees: [priced(480)], teas: [missing])
    market.move_to_tea(market.beans)
    (cents, series) =
      each((480, "100 120e 120e 120e 120e 120"), (400, "100 120e 100e 100e 100e 100"))
    others = [priced(cents)]
    for _ in 0..2 { market.run(missing, coffees: others, teas: others) }

    market.begin()
    expect market.team.replace("2026-05", market.beans, "Decaf").status() == 201
    market.report(priced(cents), coffees: others, teas: others)
    market.confirm_and_close()
    market.run(priced(cents), coffees: others, teas: others)
    expect market.figures(market.series_path()) == series
  })
}

test "an estimate follows the old group until the product has a regular price in the new"
    with scenarios {
  with_server(() => {
    var market = Market.after_january(coffees: 1, teas: 2)
    market.run(missing, coffees: [priced(440)])
    market.move_to_tea(market.beans)
    for (tea, beans) in [(420, missing), (420, priced(440)), (462, missing)] {
      market.run(beans, coffees: [priced(440)], teas: priced_alike(2, tea))
    }

    expect market.figures(market.series_path()) == "100 110e 110e 110 121e"
    series = market.read(market.series_path())
    expect [1, 2, 4].map(at => series.int_at("points.{at}.estimated_from")) == [1, 1, 2]
  })
}

test "estimates that follow an emptied group stay where they were" with scenarios {
  with_server(() => {
    var market = Market.after_january(coffees: 1, teas: 1)
    market.run(missing, coffees: [priced(440)], teas: [priced(440)])
    for product in [market.coffees[0], market.beans] { market.move_to_tea(product) }
    for _ in 0..2 {
      market.run(missing, coffees: [priced(484)], teas: [priced(484)])
    }

    expect market.figures(market.series_path()) == "100 110e 110e 110e"
    expect market.figures(market.coffee_path()) == "100 110 110e 110e"
    expect market.figures(market.tea_path()) == "100 110 121 121"
    expect market.figures("/index") == "100 110 114.4e 114.4e"
  })
}

// ## A group that's still catching up
// Every price goes from 400 to 480 in February, when the only tea is missing. README.md gives what
// follows as a limit.

fn set_up_unseen_rise() -> Market {
  var market = Market.after_january(coffees: 1, teas: 1)
  market.run(priced(480), coffees: [priced(480)], teas: [missing])
  market.move_to_tea(market.beans)
  market
}

test "a moved product's estimate counts the rise again, until it's back" with scenarios {
  with_server(() => {
    var market = set_up_unseen_rise()
    for beans in [missing, priced(480)] {
      market.run_confirmed(beans, coffees: [priced(480)], teas: [priced(480)])
    }

    expect market.figures(market.series_path()) == "100 120 144e 120"
    expect market.figures(market.tea_path()) == "100 100e 120 109.5445"
  })
}

test "a moved product's price holds the group's mean back" with scenarios {
  with_server(() => {
    var market = set_up_unseen_rise()
    market.run(priced(480), coffees: [priced(480)], teas: [priced(480)])
    expect market.figures(market.series_path()) == "100 120 120"
    expect market.figures(market.tea_path()) == "100 100e 109.5445"
  })
}

test "so does the price of a product that's newly added" with scenarios {
  with_server(() => {
    var market = Market.after_january(coffees: 0, teas: 1)
    market.add_tea()
    market.run(priced(480), teas: [missing, priced(480)])
    market.run(priced(480), teas: priced_alike(2, 480))
    expect market.figures(market.tea_path()) == "100 100e 109.5445"
  })
}

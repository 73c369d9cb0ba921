import tasks
import server/scenarios { move_clock }
import ./helpers { Team, is_refused, missing, offered, priced, with_server }
import ./market { Market }

test "an outlier is offered to another collector, without its price" with scenarios {
  with_server(() => {
    team = Team()
    products = team.track_since_january(3)
    team.collect("2026-02", products, [priced(1_020), priced(1_000, size: 350), priced(990)])
    expect offered(team.bob) == [products[1]] and offered(team.boss) == [products[1]]
    expect offered(team.ann).is_empty()
    expect not team.bob.get("/rounds/2026-02/rechecks").contains("price")
    expect is_refused(team.close("2026-02"), 409, "rechecks_due")
  })
}

test "rechecks follow the group as its reports come in from several shops" with scenarios {
  with_server(() => {
    team = Team()
    market = Team {
      ..team,
      shop: team.boss.post("/shops", `{"name":"Market","address":"Square"}`).text_at("id"),
    }

    tea = Team {
      ..team,
      group: team.boss.post("/groups", `{"name":"Tea","unit":"g"}`).text_at("id"),
    }

    products = [
      team.track("A"),
      team.track("B"),
      market.track("C"),
      market.track("D"),
      tea.track("E"),
    ]
    team.begin("2026-01")
    expect market.claim_list(team.ann, "2026-01").status() == 200
    for product in products {
      expect team.report("2026-01", product, priced(1_000)).status() == 201
    }

    expect team.close("2026-01").status() == 200

    team.collect("2026-02", products[..2], [priced(1_500), priced(1_000)])
    expect offered(team.bob) == [products[0]]

    // All coffee has gone up, so now it's the steady one that stands out. Tea is another matter.
    expect market.claim_list(team.ann, "2026-02").status() == 200
    for product in products[2..] {
      expect team.report("2026-02", product, priced(1_500)).status() == 201
    }

    expect offered(team.bob) == [products[1], products[4]]
  })
}

test "a product that comes back is compared with its last price" with scenarios {
  with_server(() => {
    team = Team()
    products = team.track_since_january(3)
    team.run_round("2026-02", products, [missing, missing, missing])
    team.collect("2026-03", products, [priced(2_000), priced(2_000), priced(1_000)])
    expect offered(team.bob, "2026-03") == products[..2]
  })
}

test "a product that comes back is judged by what its group did while it was away" with scenarios {
  with_server(() => {
    team = Team()
    products = team.track_since_january(5)
    risen = priced(1_500)
    team.run_round("2026-02", products, [missing, missing, risen, risen, risen])
    team.collect("2026-03", products, [priced(1_000), risen, risen, risen, risen])
    expect offered(team.bob, "2026-03") == [products[0]]
  })
}

test "a product's first price is rechecked if it's over a factor of three from its group's"
    with scenarios {
  with_server(() => {
    var market = Market()
    (cents, is_due) = each((1_200, false), (134, false), (1_201, true), (133, true))
    market.collect(priced(cents))
    expect market.rechecks_due() == if is_due { [market.beans] } else { [] }
  })
}

test "a first price is judged once three prices are in, and again as more arrive" with scenarios {
  with_server(() => {
    team = Team()
    products = List.filled_by(6, number => team.track("Coffee {number}"))
    team.collect("2026-01", products[..3], [priced(4_000), priced(400), missing])
    expect offered(team.bob, "2026-01").is_empty()
    expect team.report("2026-01", products[3], priced(400)).status() == 201
    expect offered(team.bob, "2026-01") == [products[0]]

    // The two middle prices are 400 and 2,000, and none is near both.
    expect team.report("2026-01", products[4], priced(2_000, on_sale: true)).status() == 201
    expect offered(team.bob, "2026-01").size == 4

    expect team.bob.post("/rounds/2026-01/rechecks/{products[4]}/claim", "").status() == 200
    expect team.report("2026-01", products[5], priced(2_000)).status() == 201
    expect offered(team.bob, "2026-01") == [products[1], products[3], products[4]]
  })
}

test "a replacement's first price is unconfirmed unless a second collector finds the same"
    with scenarios {
  with_server(() => {
    var market = Market()
    market.run(priced(400))
    market.lose_and_replace()
    (second, unconfirmed) = each(
      (priced(400), "false"),
      (priced(401), "true"),
      (priced(400, size: 499), "true"),
      (priced(400, on_sale: true), "true"),
      (missing, "true"),
    )
    market.run_rechecked(priced(400), second)
    history = market.team.boss.get("/products/{market.beans}/reports")
    expect history.json_at("items.4.outlier") == "true"
    expect history.json_at("items.4.unconfirmed") == unconfirmed
  })
}

test "a replacement's price is rechecked until one is confirmed" with scenarios {
  with_server(() => {
    var market = Market()
    market.run(priced(400))
    market.lose_and_replace()
    for second in [missing, priced(600)] { market.run_rechecked(priced(600), second) }
    market.run(priced(600))
  })
}

// Returns the path of a recheck that's due in February.
fn set_up_outlier(team: Team) -> Text {
  products = team.track_since_january(1)
  team.collect("2026-02", products, [priced(10_000)])
  "/rounds/2026-02/rechecks/{products[0]}"
}

test "a recheck is done once, by a second collector who has claimed it" with scenarios {
  with_server(() => {
    team = Team()
    path = set_up_outlier(team)
    expect is_refused(team.ann.post("{path}/claim", ""), 403, "own_report")
    expect is_refused(team.ann.post("{path}/report", priced(10_000)), 403, "own_report")
    expect is_refused(team.bob.post("{path}/report", priced(1_000)), 409, "not_claimed")
    expect team.bob.post("{path}/claim", "").contains("claimed_until")
    expect team.bob.post("{path}/report", priced(1_000)).status() == 201
    expect is_refused(team.bob.post("{path}/report", priced(1_100)), 409, "no_recheck")
    expect is_refused(team.boss.post("{path}/claim", ""), 409, "no_recheck")
    expect is_refused(team.boss.post(path, ""), 409, "already_rechecked")
    expect team.close("2026-02").status() == 200
  })
}

test "an analyst can't recheck their own report either" with scenarios {
  with_server(() => {
    team = Team()
    path = set_up_outlier(Team { ..team, ann: team.boss })
    expect is_refused(team.boss.post("{path}/claim", ""), 403, "own_report")
    expect team.bob.post("{path}/claim", "").status() == 200
    expect is_refused(team.boss.post("{path}/report", priced(10_000)), 403, "own_report")
  })
}

test "of two people who claim a recheck at once, one gets it" with scenarios {
  with_server(() => {
    team = Team()
    path = set_up_outlier(team)
    statuses = simulate(only: [], () => {
      tasks.map([team.bob, team.boss], person => person.post("{path}/claim", "").status())
    })

    expect statuses.sorted() == [200, 409]
  })
}

test "a claim on a recheck can be released, and lapses" with scenarios {
  with_server(() => {
    team = Team()
    cat = helpers.hire(team.boss, "cat")
    path = "{set_up_outlier(team)}/claim"
    expect team.bob.post(path, "").status() == 200
    expect is_refused(cat.delete(path), 409, "not_claimed")
    expect team.bob.delete(path).status() == 204
    expect cat.post(path, "").status() == 200
    expect team.boss.delete(path).status() == 204
    expect team.bob.post(path, "").status() == 200
    move_clock(48h)
    expect cat.post(path, "").status() == 200
  })
}

test "a recheck that's been claimed isn't canceled by later reports" with scenarios {
  with_server(() => {
    team = Team()
    products = team.track_since_january(3)
    team.collect("2026-02", products[..2], [priced(1_500), priced(1_500)])
    expect team.bob.post("/rounds/2026-02/rechecks/{products[0]}/claim", "").status() == 200
    expect team.report("2026-02", products[2], priced(1_500)).status() == 201
    expect offered(team.bob) == [products[0]]
  })
}

test "a report's own collector or an analyst can ask for a recheck" with scenarios {
  with_server(() => {
    team = Team()
    products = team.track_since_january(2)
    team.collect("2026-02", products, [priced(1_010), missing])
    expect team.bob.post("/rounds/2026-02/rechecks/{products[0]}", "").status() == 403
    expect team.ann.post("/rounds/2026-02/rechecks/{products[0]}", "").status() == 201
    expect team.boss.post("/rounds/2026-02/rechecks/{products[1]}", "").status() == 201
    expect offered(team.bob) == products
  })
}

test "both reports are kept, and an outlier is confirmed only if they agree" with scenarios {
  with_server(() => {
    team = Team()
    products = team.track_since_january(1)
    team.collect("2026-02", products, [priced(10_000)])
    (second, unconfirmed) = each(
      (priced(10_000), "false"),
      (priced(1_000), "false"),
      (priced(9_000), "true"),
      (priced(10_000, size: 400), "true"),
      (priced(10_000, on_sale: true), "true"),
      (missing, "true"),
    )
    team.recheck("2026-02", products[0], second)

    history = team.boss.get("/products/{products[0]}/reports")
    expect history.int_at("items.1.first.price_cents") == 10_000
    expect history.text_at("items.1.second.collector") != history.text_at("items.1.first.collector")
    expect history.json_at("items.1.unconfirmed") == unconfirmed
  })
}

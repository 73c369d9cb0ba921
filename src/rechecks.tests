import server/scenarios { TestClient }
import ./helpers { Team, is_refused, missing, priced, with_server }

fn offered(to: TestClient, month: Str = "2026-02") -> List<Text> {
  page = to.get("/rounds/{month}/rechecks")
  var products = List<Text>()
  for at in 0..page.int_at("items.size") { products.push(page.text_at("items.{at}.product")) }
  products
}

test "an outlier is offered to another collector, without its price" with scenarios {
  with_server(() => {
    team = Team()
    products = team.track_since_january(3)
    team.collect("2026-02", products, [priced(1_020), priced(1_000, size: 350), priced(990)])
    expect offered(team.bob) == [products[1]] and offered(team.boss) == [products[1]]
    expect offered(team.ann).is_empty()
    expect not team.bob.get("/rounds/2026-02/rechecks").contains("price")
    expect is_refused(team.close("2026-02"), 409, "rechecks_due")
  })
}

test "rechecks follow the group as its reports come in from several shops" with scenarios {
  with_server(() => {
    team = Team()
    market = Team {
      ..team,
      shop: team.boss.post("/shops", `{"name":"Market","address":"Square"}`).text_at("id"),
    }

    tea = Team {
      ..team,
      group: team.boss.post("/groups", `{"name":"Tea","unit":"g"}`).text_at("id"),
    }

    products = [
      team.track("A"),
      team.track("B"),
      market.track("C"),
      market.track("D"),
      tea.track("E"),
    ]
    team.begin("2026-01")
    expect market.claim_list(team.ann, "2026-01").status() == 200
    for product in products {
      expect team.report("2026-01", product, priced(1_000)).status() == 201
    }

    expect team.close("2026-01").status() == 200

    team.collect("2026-02", products[..2], [priced(1_500), priced(1_000)])
    expect offered(team.bob) == [products[0]]

    // All coffee has gone up, so now it's the steady one that stands out. Tea is another matter.
    expect market.claim_list(team.ann, "2026-02").status() == 200
    for product in products[2..] {
      expect team.report("2026-02", product, priced(1_500)).status() == 201
    }

    expect offered(team.bob) == [products[1], products[4]]
  })
}

test "a product that comes back is compared with its last price" with scenarios {
  with_server(() => {
    team = Team()
    products = team.track_since_january(3)
    team.run_round("2026-02", products, [missing, missing, missing])
    team.collect("2026-03", products, [priced(2_000), priced(2_000), priced(1_000)])
    expect offered(team.bob, "2026-03") == products[..2]
  })
}

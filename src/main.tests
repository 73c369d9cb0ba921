// These find every route by themselves, including any that's added later.
import time { YearMonth }
import server/access_test { Customer }
import server/request_search
import server/scenarios
import ./helpers { Team, hire, missing, priced, with_server }

// Takes a team through a replacement and a recheck, and leaves some work of each kind to do.
fn set_up_team(name: Str) -> Customer {
  boss = helpers.log_in("boss")
  (ann, bob) = (hire(boss, "{name}-ann"), hire(boss, "{name}-bob"))
  shop = boss.post("/shops", `{"name":"Corner Shop","address":"1 High Street"}`).text_at("id")
  group = boss.post("/groups", `{"name":"Coffee","unit":"g"}`).text_at("id")
  team = Team { boss, ann, bob, shop, group }
  work_three_months(team)
  expect team.weigh(boss.get("/rounds").text_at("items.0.month"), [(group, 600)]).status() == 201

  Customer {
    people: [boss, ann, bob],
    refused: [ann, bob].flat_map(collector => analysts_routes.map(route => (collector, route))),
  }
}

const analysts_routes: List<Text> = [
  "GET POST /people/*",
  "POST /shops",
  "GET POST /groups/*",
  "GET POST /products/*",
  "GET /replacements",
  "GET POST /baskets",
  "GET /index",
  "POST /rounds",
  "POST /rounds/:month/close",
]

// A server has one run of rounds, so each set-up goes on from the round that's open.
fn next_round(team: Team) -> Text {
  latest = team.boss.get("/rounds").text_at("items.0.month")
  team.force_close(latest)
  month = "{YearMonth.parse(latest)?.plus_months(1) else panic("that's a month")}"
  team.begin(month)
  month
}

fn work_three_months(team: Team) {
  products = List.filled_by(5, number => team.track("Coffee {number}"))
  var month = ""
  for cents in [100, 110, 200] {
    month = next_round(team)
    for at, report in [priced(cents), priced(cents), missing, missing] {
      expect team.report(month, products[at], report).status() == 201
    }
  }

  expect team.move(products[4], team.add_group("Tea")).status() == 200
  team.recheck(month, products[0], priced(100))
  expect team.replace(month, products[2], "Decaf").status() == 201
  path = "/rounds/{month}/rechecks/{products[1]}"
  expect team.ann.post(path, "").status() == 201
  expect team.bob.post("{path}/claim", "").status() == 200
}

fn with_first_round(scene: fn()) {
  with_server(() => {
    expect helpers.log_in("boss").post("/rounds", `{"month":"2025-01"}`).status() == 201
    scene()
  })
}

// There's one team, which shares all of its data, so it's only roles that keep anyone out.
test "strangers get nothing, and collectors can't use an analyst's routes" with scenarios {
  set_time_limit(5m)
  access_test.run(with_first_round, set_up_team, [:shared("/*")])
}

test "no sequence of requests breaks a rule or causes a panic" (seed: request_search.Seed)
    with scenarios {
  set_time_limit(5m)
  request_search.run(with_first_round, seed, set_up_team)
}

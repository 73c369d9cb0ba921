// Each scene is played with two different prices, and every route has to answer Bob alike in both.
import server/scenarios { anonymous }
import server/two_worlds { Worlds }
import ./helpers { Team, priced, with_server }

// Ann reports one of two prices, which only an analyst may then read.
fn report_either(edit worlds: Worlds, team: Team, month: Str, product: Str, bodies: (Text, Text)) {
  sent = worlds.secretly_either(
    owner: team.boss,
    outsiders: [team.bob, anonymous()],
    first: () => team.report(month, product, bodies.0),
    second: () => team.report(month, product, bodies.1),
  )

  expect sent.status() == 201
  worlds.also_get([team.list_path("2026-02"), "/rounds/2026-02/lists", "/rounds/2026-02/rechecks"])
}

test "the second collector can't learn the first price, or which way it moved" with scenarios {
  set_time_limit(5m)
  two_worlds.run(with_server, worlds => {
    team = Team()
    beans = team.track_since_january(1)[0]
    team.begin("2026-02")
    bodies = (priced(4_000), priced(300, size: 750, on_sale: true))
    report_either(edit worlds, team, "2026-02", beans, bodies)

    path = "/rounds/2026-02/rechecks/{beans}"
    expect team.bob.get("/rounds/2026-02/rechecks").text_at("items.0.product") == beans
    expect team.bob.post(path, "").status() == 403
    expect team.bob.post("{path}/report", priced(4_000)).status() == 409
    expect team.bob.post("{path}/claim", "").status() == 200
    expect team.bob.delete("{path}/claim").status() == 204
    expect team.bob.post("{path}/claim", "").status() == 200
    expect team.boss.delete("{team.list_path("2026-02")}/claim").status() == 204
    expect team.claim_list(team.bob, "2026-02").status() == 200
    expect team.bob.post("/rounds/2026-02/reports/{beans}", priced(4_000)).status() == 409
    expect Team { ..team, ann: team.bob }.replace("2026-02", beans, "Decaf").status() == 409
    expect team.bob.get(team.list_path("2026-02")).status() == 200

    // It agrees with Ann in one world only.
    expect team.bob.post("{path}/report", priced(4_000)).status() == 201
  })
}

test "a collector can't learn last month's price or size" with scenarios {
  set_time_limit(5m)
  two_worlds.run(with_server, worlds => {
    team = Team()
    beans = team.track("Beans")
    team.begin("2026-01")
    bodies = (priced(1_000), priced(2_100, size: 1_000, on_sale: true))
    report_either(edit worlds, team, "2026-01", beans, bodies)
    expect team.close("2026-01").status() == 200

    expect team.try_open("2026-02").status() == 201
    expect team.claim_list(team.bob, "2026-02").status() == 200
    expect team.bob.get(team.list_path("2026-02")).status() == 200
    expect team.bob.post("/rounds/2026-02/reports/{beans}", priced(1_000)).status() == 201
    expect Team { ..team, ann: team.bob }.replace("2026-02", beans, "Decaf").status() == 409

    path = "/rounds/2026-02/rechecks/{beans}"
    expect team.bob.post(path, "").status() == 201
    expect team.ann.post("{path}/claim", "").status() == 200
    expect team.bob.delete("{path}/claim").status() == 409
    expect team.bob.post("{path}/report", priced(1_000)).status() == 403
  })
}

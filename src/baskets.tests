import tasks
import server/scenarios { power_loss, start }
import ./helpers { Team, is_refused, with_server }

test "a basket has known groups with whole weights, and is for analysts" with scenarios {
  with_server(() => {
    team = Team()
    for weight in ["0", "-1", "1.5", "1000001", `"600"`, "null"] {
      body = `{"from":"2026-01","weights":{"ID":WEIGHT}}`.replace("WEIGHT", weight)
      expect team.boss.post("/baskets", body.replace("ID", team.group)).status() == 400
    }

    for body in [
      `{"from":"2026-01"}`,
      `{"weights":{"ID":1}}`,
      `{"from":"2026-01","weights":[]}`,
      `{"from":"2026-01","weights":{"ID":1,"ID":2}}`,
    ] {
      expect team.boss.post("/baskets", body.replace("ID", team.group)).status() == 400
    }

    expect team.weigh("2026-01", []).status() == 400
    expect team.weigh("2026-13", [(team.group, 1)]).status() == 400
    expect is_refused(team.weigh("2026-01", [(team.group, 1), ("tea", 1)]), 400, "unknown_group")
    expect Team { ..team, boss: team.ann }.weigh("2026-01", [(team.group, 1)]).status() == 403
    expect team.ann.get("/baskets").status() == 403
    expect team.boss.get("/baskets").body == `{"items":[],"next":null}`

    reply = team.weigh("2026-01", [(team.group, 1_000_000)])
    expect reply.status() == 201
    expect reply.body == `{"from":"2026-01","weights":{"ID":1000000}}`.replace("ID", team.group)
  })
}

test "baskets are listed latest first, and a new one replaces its month's" with scenarios {
  with_server(() => {
    team = Team()
    tea = team.add_group("Tea")
    for month in ["2026-04", "2025-12", "2026-02"] {
      expect team.weigh(month, [(team.group, 600)]).status() == 201
    }

    second = team.weigh("2026-04", [(tea, 1)])
    power_loss()
    start([])
    page = team.boss.get("/baskets?limit=2")
    expect page.json_at("items.0") == second.body and page.text_at("items.1.from") == "2026-02"
    last = team.boss.get("/baskets?limit=2&from={page.text_at("next")}")
    expect last.int_at("items.size") == 1 and last.text_at("items.0.from") == "2025-12"
  })
}

test "a closed month takes a basket only until one applies to a closed month" with scenarios {
  with_server(() => {
    team = Team()
    weights = [(team.group, 600)]
    for month in ["2026-01", "2026-02", "2026-03"] { team.run_round(month, [], []) }
    team.begin("2026-04")
    expect team.weigh("2026-04", weights).status() == 201
    expect team.weigh(each("2025-06", "2026-02", "2026-03"), weights).status() == 201

    for month in ["2025-01", "2026-01", "2026-02", "2026-03"] {
      expect is_refused(team.weigh(month, weights), 409, "month_closed")
    }

    expect is_refused(team.weigh("2026-03", [("tea", 1)]), 400, "unknown_group")
    expect team.weigh("2026-04", weights).status() == 201
    expect team.close("2026-04").status() == 200
    expect is_refused(team.weigh("2026-04", weights), 409, "month_closed")
    expect team.weigh("2026-05", weights).status() == 201
  })
}

test "of two first baskets that race to cover the past, just one is taken" with scenarios {
  with_server(() => {
    team = Team()
    expect team.try_open("2026-01").status() == 201 and team.close("2026-01").status() == 200
    replies = simulate(only: [], () => {
      tasks.map([200, 600], weight => team.weigh("2026-01", [(team.group, weight)]))
    })

    expect replies.count(reply => is_refused(reply, 409, "month_closed")) == 1
    taken = replies.first_where(reply => reply.status() == 201) else panic("one is taken")
    expect team.boss.get("/baskets").json_at("items.0") == taken.body
  })
}

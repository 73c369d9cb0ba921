import tasks
import server/scenarios { move_clock }
import ./helpers { Team, is_refused, with_server }

test "a list has the shop's products, and is there only while its round is open" with scenarios {
  with_server(() => {
    team = Team()
    beans = team.track("Beans")
    expect team.claim_list(team.ann, "2026-01").status() == 404

    team.begin("2026-01")
    list = team.ann.get(team.list_path("2026-01"))
    expect list.text_at("items.0.product") == beans and list.text_at("items.0.unit") == "g"
    expect team.bob.get("/rounds/2026-01/lists").json_at("items.0") == list.json_at("list")
    expect list.contains("claimed_by") and list.int_at("list.products") == 1
    expect Team { ..team, shop: "nowhere" }.claim_list(team.ann, "2026-01").status() == 404
  })
}

test "of two collectors who claim a list at once, one gets it" with scenarios {
  with_server(() => {
    team = Team()
    expect team.try_open("2026-01").status() == 201
    statuses = simulate(only: [], () => {
      tasks.map([team.ann, team.bob], collector => team.claim_list(collector, "2026-01").status())
    })

    expect statuses.sorted() == [200, 409]
  })
}

test "a claim lapses 48 hours after it was last renewed" with scenarios {
  with_server(() => {
    team = Team()
    team.begin("2026-01")
    move_clock(24h)
    expect team.claim_list(team.ann, "2026-01").status() == 200
    move_clock(48h - 1m)
    expect is_refused(team.claim_list(team.bob, "2026-01"), 409, "already_claimed")
    move_clock(1m)
    expect not team.bob.get(team.list_path("2026-01")).contains("claimed_")
    expect team.claim_list(team.bob, "2026-01").status() == 200
  })
}

test "its holder or an analyst can release a claim" with scenarios {
  with_server(() => {
    team = Team()
    team.begin("2026-01")
    path = "{team.list_path("2026-01")}/claim"
    expect is_refused(team.bob.delete(path), 409, "not_claimed")
    expect team.ann.delete(path).status() == 204
    expect team.claim_list(team.bob, "2026-01").status() == 200
    expect team.boss.delete(path).status() == 204
    expect team.claim_list(team.ann, "2026-01").status() == 200
  })
}

import server/scenarios { anonymous, kill, start, stored_rows }
import ./helpers { Team, is_refused, log_in, missing, with_server }

test "a shop is saved, and survives a crash" with scenarios {
  with_server(() => {
    shop = `{"name":"Corner Shop","address":"1 High Street"}`
    boss = log_in("boss")
    expect anonymous().post("/shops", shop).status() == 401
    expect boss.post("/shops", `{"name":" ","address":"1 High Street"}`).status() == 400
    expect boss.post("/shops", shop).text_at("name") == "Corner Shop"

    kill()
    start([])
    expect stored_rows("shops").size == 1
  })
}

test "a product needs a shop and a group" with scenarios {
  with_server(() => {
    team = Team()
    expect is_refused(Team { ..team, shop: "nowhere" }.add_product("Beans"), 400, "unknown_shop")
    expect is_refused(Team { ..team, group: "nothing" }.add_product("Beans"), 400, "unknown_group")
    expect team.boss.post("/groups", `{"name":"Tea","unit":"cups"}`).status() == 400

    beans = team.track("Beans")
    expect team.boss.get("/products").text_at("items.0.id") == beans
    expect team.boss.get("/groups").text_at("items.0.unit") == "g"
  })
}

test "collectors see the shops, and can't add to the catalog" with scenarios {
  with_server(() => {
    team = Team()
    expect team.ann.get("/shops").text_at("items.0.address") == "1 High Street"
    expect Team { ..team, boss: team.ann }.add_product("Beans").status() == 403
  })
}

test "a retired product leaves the lists, and its series ends" with scenarios {
  with_server(() => {
    team = Team()
    products = team.track_since_january(3)
    expect team.boss.post("/products/{products[0]}/retire", "").text_at("retired_from") == "2026-02"
    expect is_refused(team.boss.post("/products/{products[0]}/retire", ""), 409, "retired")

    team.collect("2026-02", products[2..], [missing])
    expect team.boss.post("/products/{products[1]}/retire", "").status() == 200
    expect is_refused(team.boss.post("/products/{products[2]}/retire", ""), 409, "already_reported")
    expect is_refused(team.report("2026-02", products[0], missing), 409, "retired")
    expect team.ann.get(team.list_path("2026-02")).int_at("items.size") == 1
    expect team.close("2026-02").status() == 200

    sizes =
      products.map(product => team.boss.get("/products/{product}/series").int_at("points.size"))
    expect sizes == [1, 1, 2]
  })
}

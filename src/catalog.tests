import server/scenarios { anonymous, kill, start, stored_rows }
import ./helpers { Team, is_refused, log_in, with_server }

test "a shop is saved, and survives a crash" with scenarios {
  with_server(() => {
    shop = `{"name":"Corner Shop","address":"1 High Street"}`
    boss = log_in("boss")
    expect anonymous().post("/shops", shop).status() == 401
    expect boss.post("/shops", `{"name":" ","address":"1 High Street"}`).status() == 400
    expect boss.post("/shops", shop).text_at("name") == "Corner Shop"

    kill()
    start([])
    expect stored_rows("shops").size == 1
  })
}

test "a product needs a shop and a group" with scenarios {
  with_server(() => {
    team = Team()
    expect is_refused(Team { ..team, shop: "nowhere" }.add_product("Beans"), 400, "unknown_shop")
    expect is_refused(Team { ..team, group: "nothing" }.add_product("Beans"), 400, "unknown_group")
    expect team.boss.post("/groups", `{"name":"Tea","unit":"cups"}`).status() == 400

    beans = team.track("Beans")
    expect team.boss.get("/products").text_at("items.0.id") == beans
    expect team.boss.get("/groups").text_at("items.0.unit") == "g"
  })
}

test "collectors see the shops, and can't add to the catalog" with scenarios {
  with_server(() => {
    team = Team()
    expect team.ann.get("/shops").text_at("items.0.address") == "1 High Street"
    expect Team { ..team, boss: team.ann }.add_product("Beans").status() == 403
  })
}

import server/scenarios { anonymous, kill, start, stored_rows }
import ./fieldwork { nth_month, visit }
import ./helpers { Team, is_refused, log_in, missing, priced, with_server }

test "a shop is saved, and survives a crash" with scenarios {
  with_server(() => {
    shop = `{"name":"Corner Shop","address":"1 High Street"}`
    boss = log_in("boss")
    expect anonymous().post("/shops", shop).status() == 401
    expect boss.post("/shops", `{"name":" ","address":"1 High Street"}`).status() == 400
    expect boss.post("/shops", shop).text_at("name") == "Corner Shop"

    kill()
    start([])
    expect stored_rows("shops").size == 1
  })
}

test "a shop's name takes up to 200 bytes" with scenarios {
  with_server(() => {
    boss = log_in("boss")
    for (letter, count, status) in [
      ("a", 200, 201),
      ("a", 201, 400),
      ("é", 100, 201),
      ("é", 101, 400),
    ] {
      shop = json.object().put("name", letter.repeat(count)).put("address", "1 High Street")
      expect boss.post("/shops", shop.finish()).status() == status
    }
  })
}

test "a product needs a shop and a group" with scenarios {
  with_server(() => {
    team = Team()
    expect is_refused(Team { ..team, shop: "nowhere" }.add_product("Beans"), 400, "unknown_shop")
    expect is_refused(Team { ..team, group: "nothing" }.add_product("Beans"), 400, "unknown_group")
    expect team.boss.post("/groups", `{"name":"Tea","unit":"cups"}`).status() == 400

    beans = team.track("Beans")
    expect team.boss.get("/products").text_at("items.0.id") == beans
    expect team.boss.get("/groups").text_at("items.0.unit") == "g"
  })
}

test "collectors see the shops, and can't add to the catalog" with scenarios {
  with_server(() => {
    team = Team()
    expect team.ann.get("/shops").text_at("items.0.address") == "1 High Street"
    expect Team { ..team, boss: team.ann }.add_product("Beans").status() == 403
  })
}

test "a retired product leaves the lists, and its series ends" with scenarios {
  with_server(() => {
    team = Team()
    products = team.track_since_january(3)
    expect team.boss.post("/products/{products[0]}/retire", "").text_at("retired_from") == "2026-02"
    expect is_refused(team.boss.post("/products/{products[0]}/retire", ""), 409, "retired")

    team.collect("2026-02", products[2..], [missing])
    expect team.boss.post("/products/{products[1]}/retire", "").status() == 200
    expect is_refused(team.boss.post("/products/{products[2]}/retire", ""), 409, "already_reported")
    expect is_refused(team.report("2026-02", products[0], missing), 409, "retired")
    expect team.ann.get(team.list_path("2026-02")).int_at("items.size") == 1
    expect team.close("2026-02").status() == 200

    sizes =
      products.map(product => team.boss.get("/products/{product}/series").int_at("points.size"))
    expect sizes == [1, 1, 2]
  })
}

test "a product that's retired before the first round isn't in it, however early that is"
    with scenarios {
  with_server(() => {
    team = Team()
    (beans, gone) = (team.track("Beans"), team.track("Gone"))
    expect team.boss.post("/products/{gone}/retire", "").text_at("retired_from") == "2027-03"

    team.collect("2026-01", [beans], [priced(400)])
    list = team.ann.get(team.list_path("2026-01"))
    expect list.int_at("items.size") == 1 and list.text_at("items.0.product") == beans
    expect team.close("2026-01").status() == 200
    expect team.figures("/products/{gone}/series") == ""
  })
}

test "a product that's added during a round is due in it, even if another was retired"
    with scenarios {
  with_server(() => {
    team = Team()
    (beans, gone) = (team.track("Beans"), team.track("Gone"))
    expect team.boss.post("/products/{gone}/retire", "").status() == 200
    team.collect("2026-01", [beans], [priced(400)])

    added = team.track("Decaf")
    expect is_refused(team.close("2026-01"), 409, "reports_due")
    expect team.report("2026-01", added, priced(400)).status() == 201
    expect team.close("2026-01").status() == 200
  })
}

test "a moved product keeps its absences, and its new group outlasts a crash" with scenarios {
  with_server(() => {
    team = Team()
    (chai, tea) = (team.track("Chai"), team.add_group("Tea"))
    for month in ["2026-01", "2026-02"] { team.run_round(month, [chai], [missing]) }
    listed = team.boss.get("/products").json_at("items.0")
    for group in [tea, team.group, tea] {
      expect team.move(chai, group).body == listed.replace(team.group, group)
    }

    kill()
    start([])
    expect team.boss.get("/products").text_at("items.0.group") == tea
    expect team.boss.get("/products").int_at("items.0.absences") == 2
    team.collect("2026-03", [chai], [missing])
    expect team.boss.get("/replacements").text_at("items.0.id") == chai
  })
}

test "a move gets the first refusal that applies, and then nothing changes" with scenarios {
  with_server(() => {
    team = Team()
    (chai, gone, tea) = (team.track("Chai"), team.track("Gone"), team.add_group("Tea"))
    milk = team.boss.post("/groups", `{"name":"Milk","unit":"ml"}`).text_at("id")
    expect team.boss.post("/products/{gone}/retire", "").status() == 200
    listed = team.boss.get("/products").body

    expect Team { ..team, boss: team.ann }.move(chai, tea).status() == 403
    expect team.boss.post("/products/{chai}/move", "\{}").status() == 400
    expect team.move("nothing", "nothing").status() == 404
    for group in ["nothing", "", "g".repeat(60_000)] {
      expect is_refused(team.move(gone, group), 400, "unknown_group")
    }

    for group in [team.group, tea, milk] {
      expect is_refused(team.move(gone, group), 409, "retired")
    }

    expect is_refused(team.move(chai, milk), 409, "different_unit")

    team.collect("2026-01", [chai], [priced(400)])
    expect is_refused(team.move(chai, milk), 409, "different_unit")
    expect is_refused(team.move(chai, tea), 409, "already_reported")
    expect team.move(chai, team.group).text_at("group") == team.group
    expect team.boss.get("/products").body == listed
  })
}

test "a full group takes a product once one of its own has been moved or retired" {
  var state = State {}
  for group in ["coffee", "tea"] { state.groups.put(group, Group { name: "Drinks", unit: :g }) }
  leaves = Product { shop: "shop", group: "tea", descriptions: ["Leaves"] }
  for number in 0..2_000 { state.products.put("{number}", leaves) }
  state.products.put("chai", Product { ..leaves, group: "coffee" })
  expect refusal(state, "chai", "tea") == "too_many_products"
  expect refusal(state, "0", "tea") is none

  var reported = copy state
  reported.rounds.put(nth_month(0), :open)
  visit(edit reported, nth_month(0), "chai", :missing, 400)
  expect refusal(reported, "chai", "tea") == "already_reported"

  if each(true, false) {
    _ = save_move(edit state, "0", "coffee")
  } else {
    state.products.put("0", Product { ..leaves, retired_from: nth_month(0) })
  }

  expect save_move(edit state, "chai", "tea").group == "tea"
}

// Returns the code that a move would be refused with.
fn refusal(state: State, id: Str, group: Str) -> Text? {
  var tried = copy state
  _ = save_move(edit tried, id, group) catch e { return e.code }
  none
}

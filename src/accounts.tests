import server/scenarios { anonymous }
import ./helpers { Team, hire, is_refused, with_server }

test "nobody can give a role above their own, and collectors can't add anyone" with scenarios {
  with_server(() => {
    ada = hire(helpers.log_in("boss"), "ada", "analyst")
    ann = hire(ada, "ann")
    expect helpers.add_person(ann, "bob", "collector").status() == 403
    expect helpers.add_person(ada, "bob", "admin").status() == 403
    expect helpers.add_person(ada, "ann", "collector").status() == 409
    expect ann.get("/people").status() == 403
    expect ada.get("/people").int_at("items.size") == 3

    next = ada.get("/people?limit=2").text_at("next")
    expect ada.get("/people?from={next}").int_at("items.size") == 1
  })
}

test "a disabled collector is shut out" with scenarios {
  with_server(() => {
    boss = helpers.log_in("boss")
    id = helpers.add_person(boss, "ann", "collector").text_at("id")
    ann = helpers.log_in("ann")
    expect boss.post("/people/nobody/disable", "").status() == 404
    expect boss.post("/people/{id}/disable", "").status() == 204
    expect ann.post("/logout", "").status() == 401
    expect anonymous().post("/login", `{"name":"ann","password":"ann password"}`).status() == 403
  })
}

test "an admin can't disable another" with scenarios {
  with_server(() => {
    boss = helpers.log_in("boss")
    id = helpers.add_person(boss, "eve", "admin").text_at("id")
    expect boss.post("/people/{id}/disable", "").status() == 403
  })
}

test "disabling someone leaves the accounts that they added, and their claims" with scenarios {
  with_server(() => {
    team = Team()
    ada_id = helpers.add_person(team.boss, "ada", "analyst").text_at("id")
    cat_id = helpers.add_person(helpers.log_in("ada"), "cat", "collector").text_at("id")
    expect team.boss.post("/people/{ada_id}/disable", "").status() == 204
    expect team.try_open("2026-01").status() == 201
    expect team.claim_list(helpers.log_in("cat"), "2026-01").status() == 200

    expect team.boss.post("/people/{cat_id}/disable", "").status() == 204
    expect is_refused(team.claim_list(team.bob, "2026-01"), 409, "already_claimed")
    expect team.boss.delete("{team.list_path("2026-01")}/claim").status() == 204
    expect team.claim_list(team.bob, "2026-01").status() == 200
  })
}

test "a person's name takes up to 64 bytes" with scenarios {
  with_server(() => {
    boss = helpers.log_in("boss")
    for (letter, count, status) in [
      ("a", 64, 201),
      ("a", 65, 400),
      ("é", 32, 201),
      ("é", 33, 400),
    ] {
      expect helpers.add_person(boss, letter.repeat(count), "collector").status() == status
    }
  })
}

test "a collector replaces the password that they were given" with scenarios {
  with_server(() => {
    ann = hire(helpers.log_in("boss"), "ann")
    change = `{"old_password":"ann password","password":"only Ann knows"}`
    expect ann.post("/password", change).status() == 200
    expect anonymous().post("/login", `{"name":"ann","password":"ann password"}`).status() == 401
    expect anonymous().post("/login", `{"name":"ann","password":"only Ann knows"}`).status() == 200
  })
}

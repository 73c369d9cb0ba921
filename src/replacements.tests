import server/scenarios
import ./helpers { Team, is_refused, missing, priced, with_server }

fn requests(team: Team) -> Int { team.boss.get("/replacements").int_at("items.size") }

// Returns a product that was priced in January, and has been missing since. April is still open.
fn set_up_three_absences(team: Team) -> Text {
  products = team.track_since_january(1)
  for month in ["2026-02", "2026-03"] { team.run_round(month, products, [missing]) }
  expect requests(team) == 0
  team.collect("2026-04", products, [missing])
  expect requests(team) == 1
  products[0]
}

test "the third absence asks the list's holder for a replacement" with scenarios {
  with_server(() => {
    team = Team()
    product = set_up_three_absences(team)
    expect team.ann.get(team.list_path("2026-04")).json_at("items.0.needs_replacement") == "true"
    expect is_refused(
      Team { ..team, ann: team.bob }.replace("2026-04", product, "Decaf"),
      409,
      "not_claimed",
    )
    expect team.replace("2026-04", product, "Decaf").status() == 201
    expect requests(team) == 0
    expect is_refused(team.replace("2026-04", product, "Mocha"), 409, "no_replacement_due")
    expect team.close("2026-04").status() == 200

    team.collect("2026-05", [product], [priced(9_000)])
    team.recheck("2026-05", product, priced(9_000))
    expect team.close("2026-05").status() == 200
    history = team.boss.get("/products/{product}/reports")
    expect history.text_at("items.3.description") == "Coffee 0"
    expect history.text_at("items.4.description") == "Decaf"
  })
}

test "a claim from a closed round names no replacement, and a retired product gets none"
    with scenarios {
  with_server(() => {
    team = Team()
    product = set_up_three_absences(team)
    expect team.close("2026-04").status() == 200
    expect is_refused(team.replace("2026-04", product, "Decaf"), 409, "round_closed")

    team.begin("2026-05")
    expect team.boss.post("/products/{product}/retire", "").status() == 200
    expect is_refused(team.replace("2026-05", product, "Decaf"), 409, "retired")
    expect requests(team) == 0
  })
}

test "a product that comes back no longer needs a replacement" with scenarios {
  with_server(() => {
    team = Team()
    product = set_up_three_absences(team)
    expect team.close("2026-04").status() == 200
    team.run_round("2026-05", [product], [priced(1_000)])
    expect requests(team) == 0
    team.run_round("2026-06", [product], [missing])
    expect team.boss.get("/products").int_at("items.0.absences") == 1
  })
}

test "a recheck can overturn an absence, and doesn't count as another" with scenarios {
  with_server(() => {
    team = Team()
    product = set_up_three_absences(team)
    expect team.boss.post("/rounds/2026-04/rechecks/{product}", "").status() == 201
    (second, absences) = each((priced(1_000), 0), (missing, 3))
    team.recheck("2026-04", product, second)
    expect team.boss.get("/products").int_at("items.0.absences") == absences
  })
}

test "a month in which nobody looked neither counts as an absence nor ends a run" with scenarios {
  with_server(() => {
    team = Team()
    products = team.track_since_january(1)
    for month in ["2026-02", "2026-03"] { team.run_round(month, products, [missing]) }
    team.begin("2026-04")
    team.force_close("2026-04")
    expect requests(team) == 0
    team.run_round("2026-05", products, [missing])
    expect requests(team) == 1
  })
}

import server/scenarios { day, move_clock }
import ./helpers { Team, is_refused, with_server }

test "rounds go month by month, one at a time" with scenarios {
  with_server(() => {
    team = Team()
    expect team.try_open("2026-12").status() == 201
    expect is_refused(team.try_open("2027-01"), 409, "round_open")
    expect team.close("2027-01").status() == 404
    expect team.close("2026-12").text_at("status") == "closed"
    expect is_refused(team.close("2026-12"), 409, "round_closed")

    for month in ["2026-11", "2026-12", "2027-02"] {
      expect is_refused(team.try_open(month), 409, "not_next_month")
    }

    expect team.try_open("2027-01").status() == 201
    expect team.ann.get("/rounds").json_at("items.0") == `{"month":"2027-01","status":"open"}`
  })
}

test "a round can't open until its month has begun somewhere" with scenarios {
  with_server(() => {
    team = Team()
    expect team.try_open("2027-13").status() == 400
    move_clock(day * 30)  // to 09:00 UTC on March 31
    expect is_refused(
      Team { ..team, boss: helpers.log_in("boss") }.try_open("2027-04"),
      409,
      "future_month",
    )
    move_clock(1h)
    expect Team { ..team, boss: helpers.log_in("boss") }.try_open("2027-04").status() == 201
  })
}

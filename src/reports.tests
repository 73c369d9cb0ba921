import tasks
import server/scenarios { move_clock }
import ./helpers { Team, is_refused, missing, priced, with_server }

test "a report is kept exactly as it was sent, and can't be replaced" with scenarios {
  with_server(() => {
    team = Team()
    beans = team.track("Beans")
    team.begin("2026-01")
    sent = team.report("2026-01", beans, `{"price_cents":999999999,"size":453.592,"on_sale":true}`)
    expect sent.status() == 201
    expect sent.body.ends_with(
      `"missing":false,"price_cents":999999999,"size":453.592,"on_sale":true}`
    )
    expect is_refused(team.report("2026-01", beans, priced(500)), 409, "already_reported")

    expect team.boss.get("/products/{beans}/reports").json_at("items.0.first") == sent.body
    expect team.ann.get("/products/{beans}/reports").status() == 403
    list = team.ann.get(team.list_path("2026-01"))
    expect list.int_at("list.reported") == 1 and list.json_at("items.0.reported") == "true"
  })
}

test "a report is a whole price or an absence" with scenarios {
  with_server(() => {
    team = Team()
    beans = team.track("Beans")
    team.begin("2026-01")
    bad_reports = [
      `{}`,
      `{"price_cents":499}`,
      `{"size":500}`,
      `{"price_cents":4.99,"size":500}`,
      `{"price_cents":499,"size":0.0005}`,
      `{"missing":true,"price_cents":499}`,
      `{"missing":true,"size":500}`,
      `{"missing":true,"on_sale":true}`,
    ]

    for body in bad_reports { expect team.report("2026-01", beans, body).status() == 400 }
    for (cents, size) in [(0, 500), (499, 0), (1_000_000_001, 500), (499, 1_000_001)] {
      expect team.report("2026-01", beans, priced(cents, size)).status() == 400
    }

    expect team.report("2026-01", "nothing", missing).status() == 404
    expect team.report("2026-01", beans, missing).json_at("missing") == "true"
  })
}

test "only the list's holder reports, and only in an open round" with scenarios {
  with_server(() => {
    team = Team()
    beans = team.track("Beans")
    team.begin("2026-01")
    expect is_refused(team.bob.post("/rounds/2026-01/reports/{beans}", missing), 409, "not_claimed")
    move_clock(48h)
    expect is_refused(team.report("2026-01", beans, missing), 409, "not_claimed")

    expect team.claim_list(team.ann, "2026-01").status() == 200
    expect is_refused(team.close("2026-01"), 409, "reports_due")
    team.force_close("2026-01")
    expect is_refused(team.report("2026-01", beans, missing), 409, "round_closed")
  })
}

test "of two reports sent at once, the one that's accepted is the one kept" with scenarios {
  with_server(() => {
    team = Team()
    beans = team.track("Beans")
    team.begin("2026-01")
    replies = simulate(only: [], () => {
      tasks.map([priced(499), priced(599)], body => team.report("2026-01", beans, body))
    })

    expect replies.map(reply => reply.status()).sorted() == [201, 409]
    expect replies.filter(reply => reply.status() == 201).map(reply => reply.body)
      == [team.boss.get("/products/{beans}/reports").json_at("items.0.first")]
  })
}

test "whatever fails, an acknowledged report is kept and a retry gets its reply" with scenarios {
  with_server(() => {
    team = Team()
    products = [team.track("Beans"), team.track("Ground")]
    team.begin("2026-01")
    replies = simulate(() => tasks.map(products, product => report_once(team, product)))

    for at, product in products {
      if replies[at].end is :status(201) {
        expect team.boss.get("/products/{product}/reports").json_at("items.0.first")
          == replies[at].body
      }

      expect report_once(team, product).status() == 201
    }

    expect team.close("2026-01").status() == 200
  })
}

fn report_once(team: Team, product: Str) -> scenarios.Reply {
  team.ann.with_header("idempotency-key", product)
    .post("/rounds/2026-01/reports/{product}", priced(499))
}

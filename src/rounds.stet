// Opening and closing each month's round.
import error
import json { Json }
import time { YearMonth }
import server/http { Created, Reply, Request, Response, SignedIn, Staff }
import server/verbs { Verbs }
import ./legacy
import ./paging { Page, Wanted }
import ./state { database, Round, State }

pub fn add_routes(edit router: http.Router<Text>) {
  router.write("POST /rounds", open)
  router.read("GET /rounds", list)
  router.write("POST /rounds/:month/close", close)
}

data NewRound is Json { month: YearMonth }
data RoundView is Json { month: YearMonth, status: Round }

// A month begins this much earlier than in UTC where it begins first.
const earliest_zone = 14h

fn open(caller: Staff<Text>, request: Request, new: NewRound) -> Response {
  database.write(request, caller, (state, tx) => {
    if new.month.first_day().start_of_day() > tx.now + earliest_zone {
      fail error.conflict("That month hasn't begun.", code: "future_month")
    }

    if state.latest_round() is some((latest, round)) {
      if round is :open {
        fail error.conflict("Close the open round first.", code: "round_open")
      }

      if latest.months_until(new.month) != 1 {
        fail error.conflict("Open the month after the latest round.", code: "not_next_month")
      }
    }

    state.rounds.insert(new.month, :open)
    Created(RoundView { month: new.month, status: :open }).respond()
  })
}

fn list(_: SignedIn<Text>, request: Request, wanted: Wanted) -> Page<RoundView> {
  database.read(request, state => {
    latest_first = state.rounds.all().reversed()
    page =
      latest_first.page(wanted.from, wanted.limit, (month, status) => RoundView { month, status })
    Page { items: page.items, next: page.next }
  })
}

data Closing is http.Query { force: Bool = false }

fn check_finished(state: State, month: YearMonth) {
  unreported = state.products.all_by(it => it.shop).count() - state.entries.count_under(month)
  if unreported > 0 {
    fail error.conflict("Products without a report: {unreported}.", code: "reports_due")
  }

  unchecked = state.entries.count_by(it => it.recheck_due, month)
  if unchecked > 0 {
    fail error.conflict("Rechecks to do: {unchecked}.", code: "rechecks_due")
  }
}

// Closing can't be undone, so leaving work unfinished takes `force`.
fn close(caller: Staff<Text>, request: Request, month: YearMonth, closing: Closing) -> Response {
  database.write(request, caller, (state, _) => {
    state.check_open(month)
    if not closing.force { check_finished(state, month) }
    state.rounds.put(month, :closed)
    legacy.record_first_months(edit state, month)
    http.json_of(200, RoundView { month, status: :closed })
  })
}

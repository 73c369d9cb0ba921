import ./baselines
import ./entries { Report }
import ./fieldwork { nth_month, Percent }
import ./prices { Cents, Price }

// Returns whether a recheck is due.
fn report(
  edit state: State,
  number: Int,
  group: Str,
  product: Str,
  cents: Int?,
  version: Size = 0,
) -> Bool {
  month = nth_month(number)
  state.rounds.put(month, :open)
  price = cents.map(found => Price { cents: Cents(found), size: 500 })
  first = Report { collector: "ann", at: Moment.epoch(), price }
  baseline = baselines.find(state, month, product, version, group)
  save(edit state, month, product, Entry { shop: "shop", group, version, baseline, first })
  state.entries.get((month, product))?.needs_recheck() == true
}

// A second collector finds what the first did.
fn confirm(edit state: State, number: Int, product: Str) {
  var entry = state.entries.get((nth_month(number), product)) else panic("it has been reported")
  entry.finish_recheck(Report { ..entry.first, collector: "bob" })
  save(edit state, nth_month(number), product, entry)
}

type Visit = priced | missing | not_collected

// How far all coffee moves in a month, and what's reported of the beans.
data Step { percent: Percent, beans: Visit }
type Steps = List<Step> where it.size <= 8

fn is_over_threefold(then: Int, now: Int) -> Bool { now > 3 * then or then > 3 * now }

// The beans cost what every coffee does until the last month, when they're at `percent` of that.
test "gaps make no difference to whether a price is rechecked, within a factor of three" (
  steps: Steps,
  last_change: Percent,
  percent: Percent,
) {
  var state = State {}, cents = 100_000, last_confirmed = cents
  all_steps = [Step { percent: 100, beans: :priced }] + steps
  for number, step in all_steps {
    cents = cents * step.percent / 100
    for other in ["a", "b", "c"] { _ = report(edit state, number, "coffee", other, cents) }
    for tea in ["x", "y", "z"] {
      _ = report(edit state, number, "tea", tea, 1_000 + 500 * number)
    }

    match step.beans {
      :priced => {
        is_due = report(edit state, number, "coffee", "beans", cents)
        expect is_due == is_over_threefold(last_confirmed, cents)
        if is_due { confirm(edit state, number, "beans") }
        last_confirmed = cents
      }
      :missing => expect not report(edit state, number, "coffee", "beans", none)
      :not_collected => {}
    }
  }

  cents = cents * last_change / 100
  for other in ["a", "b", "c"] {
    _ = report(edit state, all_steps.size, "coffee", other, cents)
  }

  beans = cents * percent / 100
  is_rechecked = report(edit state, all_steps.size, "coffee", "beans", beans)
  is_unlike_others = 4 * beans > 5 * cents or 5 * beans < 4 * cents
  expect is_rechecked == (is_unlike_others or is_over_threefold(last_confirmed, beans))
}

// If they're priced, it may be with a slip that nobody rechecks. They're replaced after the report.
data Stage { step: Step, has_slip: Bool, is_replaced: Bool }
type Life = List<Stage> where it.size <= 8

// The beans cost what every coffee does. The last month may be their first.
test "a tenfold slip is rechecked wherever it falls in a product's life, and however often" (
  life: Life,
) {
  var state = State {}, cents = 100_000, version: Size = 0
  for number, stage in life {
    cents = cents * stage.step.percent / 100
    for other in ["a", "b", "c"] { _ = report(edit state, number, "coffee", other, cents) }
    match stage.step.beans {
      :priced if stage.has_slip =>
        expect report(edit state, number, "coffee", "beans", cents * 10, version)
      :priced => if report(edit state, number, "coffee", "beans", cents, version) {
        confirm(edit state, number, "beans")
      }
      :missing => _ = report(edit state, number, "coffee", "beans", none, version)
      :not_collected => {}
    }

    if stage.is_replaced { version += 1 }
  }

  for other in ["a", "b", "c"] { _ = report(edit state, life.size, "coffee", other, cents) }
  for slip in [cents * 10, cents / 10] {
    var tried = copy state
    expect report(edit tried, life.size, "coffee", "beans", slip, version)
  }
}

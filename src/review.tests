import ./entries { Report }
import ./prices { Cents, Price }

fn report(edit state: State, number: Int, group: Str, product: Str, cents: Int?) -> Bool {
  month = YearMonth { year: 2026, month: 1 }.plus_months(number) else panic("it's a near month")
  state.rounds.put(month, :open)
  price = cents.map(found => Price { cents: Cents(found), size: 500 })
  first = Report { collector: "ann", at: Moment.epoch(), price }
  baseline = find_baseline(state, month, product, 0)
  save(edit state, month, product, Entry { shop: "shop", group, version: 0, baseline, first })
  state.entries.get((month, product))?.needs_recheck() == true
}

type Percent = Int where 50 <= it <= 200
type Visit = priced | missing | not_collected

// How far all coffee moves in a month, and what's reported of the beans.
data Step { percent: Percent, beans: Visit }
type Steps = List<Step> where it.size <= 8

// The beans cost what every coffee does until the last month, when they're at `percent` of that.
test "gaps make no difference to whether a price is rechecked" (
  steps: Steps,
  last_move: Percent,
  percent: Percent,
) {
  var state = State {}, cents = 100_000
  all_steps = [Step { percent: 100, beans: :priced }] + steps
  for number, step in all_steps {
    cents = cents * step.percent / 100
    for other in ["a", "b", "c"] { _ = report(edit state, number, "coffee", other, cents) }
    for tea in ["x", "y", "z"] {
      _ = report(edit state, number, "tea", tea, 1_000 + 500 * number)
    }

    match step.beans {
      :priced => expect not report(edit state, number, "coffee", "beans", cents)
      :missing => expect not report(edit state, number, "coffee", "beans", none)
      :not_collected => {}
    }
  }

  cents = cents * last_move / 100
  for other in ["a", "b", "c"] {
    _ = report(edit state, all_steps.size, "coffee", other, cents)
  }

  beans = cents * percent / 100
  is_rechecked = report(edit state, all_steps.size, "coffee", "beans", beans)
  expect is_rechecked == (4 * beans > 5 * cents or 5 * beans < 4 * cents)
}

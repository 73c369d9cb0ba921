// Compares a group's reports with each other, to find its outliers and its mean change. This runs
// again as each report comes in, so it doesn't matter which shop was visited first, and closing a
// round has nothing left to work out.
import time { YearMonth }
import ./entries { Baseline, Entry }
import ./prices { Change }
import ./screening
import ./state { GroupChange, State }

pub fn find_baseline(state: State, month: YearMonth, product: Str, version: Size) -> Baseline? {
  for row in state.entries.all_with_key(it => it.product, product).reversed() {
    ((then, _), entry) = (row.key(), row.value())
    if entry.version != version { return none }
    price = entry.price() else continue
    is_monthly = then.months_until(month) == 1 and not entry.is_unconfirmed()
    return Baseline { price, is_monthly }
  }

  none
}

// Every route saves an entry through this, so that its group's review is never out of date.
pub fn save(edit state: State, month: YearMonth, product: Str, entry: Entry) {
  state.entries.put((month, product), entry)
  review_group(edit state, month, entry.group)
}

fn review_group(edit state: State, month: YearMonth, group: Str) {
  var rows = state.entries.all_with_key(it => it.group, (month, group)).to_list()
  norm = screening.norm(rows.filter_map(((_, entry)) => entry.movement()))
  var trusted = List<Change>()
  for (key, saved) in take rows {
    var entry = saved
    movement = entry.movement() else continue
    is_outlier = screening.is_outlier(movement, norm)
    if is_outlier != entry.is_outlier {
      entry.is_outlier = is_outlier
      state.entries.put(key, entry)
    }

    if movement.is_monthly and not entry.is_unconfirmed() { trusted.push(movement.change()) }
  }

  change = GroupChange { mean: prices.mean_change(trusted), products: trusted.size }
  state.group_changes.put((month, group), change)
}

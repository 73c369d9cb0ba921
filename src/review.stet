// Compares a group's reports with each other. This runs again as each report comes in, so what
// counts as an outlier doesn't depend on which shop was visited first.
import time { YearMonth }
import ./entries { Baseline, Entry }
import ./screening
import ./state { State }

pub fn find_baseline(state: State, month: YearMonth, product: Str, version: Size) -> Baseline? {
  for row in state.entries.all_with_key(it => it.product, product).reversed() {
    ((then, _), entry) = (row.key(), row.value())
    if entry.version != version { return none }
    price = entry.price() else continue
    is_monthly = then.months_until(month) == 1 and not entry.is_unconfirmed()
    return Baseline { price, is_monthly }
  }

  none
}

// Every route saves an entry through this, so that its group's review is never out of date.
pub fn save(edit state: State, month: YearMonth, product: Str, entry: Entry) {
  state.entries.put((month, product), entry)
  review_group(edit state, month, entry.group)
}

fn review_group(edit state: State, month: YearMonth, group: Str) {
  rows = state.entries.all_with_key(it => it.group, (month, group)).to_list()
  norm = screening.norm(rows.filter_map(((_, entry)) => entry.movement()))
  for (key, entry) in rows {
    is_outlier = entry.movement() is some(movement) and screening.is_outlier(movement, norm)
    if is_outlier != entry.is_outlier {
      _ = state.entries.update(key, saved => { saved.is_outlier = is_outlier })
    }
  }
}

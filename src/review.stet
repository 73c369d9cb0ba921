// Compares a group's reports with each other, to find its outliers and its mean change. This runs
// again as each report comes in, so it doesn't matter which shop was visited first, and closing a
// round has nothing left to work out.
import time { YearMonth }
import ./entries { Baseline, Entry }
import ./prices { Change }
import ./screening
import ./state { Entries, GroupChange, State }

pub fn find_baseline(state: State, month: YearMonth, product: Str, version: Size) -> Baseline? {
  for row in state.entries.all_with_key(it => it.product, product).reversed() {
    ((then, _), entry) = (row.key(), row.value())
    if entry.version != version { return none }
    price = entry.price() else continue
    is_monthly = then.months_until(month) == 1 and not entry.is_unconfirmed()
    return Baseline { price, is_monthly }
  }

  none
}

// Every route saves an entry through this, so that its group's review is never out of date.
pub fn save(edit state: State, month: YearMonth, product: Str, entry: Entry) {
  state.entries.put((month, product), entry)
  verdicts = new_verdicts(state, month, entry.group)
  mark_outliers(edit state.entries, month, verdicts)
  state.group_changes.put((month, entry.group), group_change(state, month, entry.group))
}

fn mark_outliers(edit entries: Entries, month: YearMonth, verdicts: [(Text, Bool)]) {
  claim keeps_reports(old entries, entries, month)

  for (product, is_outlier) in verdicts {
    _ = entries.update((month, product), entry => { entry.is_outlier = is_outlier })
  }
}

// No entry comes or goes, other months are untouched, and this month only `is_outlier` changes.
spec fn keeps_reports(before: Entries, after: Entries, month: YearMonth) -> Bool {
  every key: (YearMonth, Text) {
    if key.0 == month and before.row(key) is some(was) {
      after.row(key) is some(now) and now == Entry { ..was, is_outlier: now.is_outlier }
    } else {
      after.row(key) == before.row(key)
    }
  }
}

// Returns each product that has become an outlier or stopped being one, and whether it's one now.
fn new_verdicts(state: State, month: YearMonth, group: Str) -> List<(Text, Bool)> {
  rows = state.entries.all_with_key(it => it.group, (month, group)).to_list()
  norm = screening.norm(rows.filter_map(((_, entry)) => entry.movement()))
  rows.filter_map((((_, product), entry)) => {
    is_outlier = screening.is_outlier(try entry.movement(), norm)
    if is_outlier == entry.is_outlier { none } else { (product, is_outlier) }
  })
}

fn group_change(state: State, month: YearMonth, group: Str) -> GroupChange {
  var trusted = List<Change>()
  for row in state.entries.all_with_key(it => it.group, (month, group)) {
    entry = row.value()
    movement = entry.movement() else continue
    if movement.is_monthly and not entry.is_unconfirmed() { trusted.push(movement.change()) }
  }

  GroupChange { mean: prices.mean_change(trusted), products: trusted.size }
}

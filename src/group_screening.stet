// Saves an entry, and screens its group's reports against each other. That's done again as each
// report comes in, so it doesn't matter which shop was visited first, and closing a round has
// nothing left to work out. screening.stet has the rules for what's an outlier.
import time { YearMonth }
import ./entries { Entry }
import ./means
import ./screening { Median }
import ./state { Entries, GroupChange, State }

// Every route saves an entry through this, so that its group's outliers and figures are never out
// of date.
pub fn save(edit state: State, month: YearMonth, product: Str, entry: Entry) {
  state.entries.put((month, product), entry)
  (median, verdicts) = screen_group(state, month, entry.group)
  mark_outliers(edit state.entries, month, verdicts)

  // An outlier may be unconfirmed, so the mean has to wait for the verdicts.
  mean = means.of_regular_prices(state, month, entry.group)
  change = GroupChange { mean: mean.change, products: mean.products, median }
  state.group_changes.put((month, entry.group), change)
}

fn mark_outliers(edit entries: Entries, month: YearMonth, verdicts: [(Text, Bool)]) {
  claim keeps_reports(old entries, entries, month)

  for (product, is_outlier) in verdicts {
    _ = entries.update((month, product), entry => { entry.is_outlier = is_outlier })
  }
}

// No entry comes or goes, other months are untouched, and this month only `is_outlier` changes.
spec fn keeps_reports(before: Entries, after: Entries, month: YearMonth) -> Bool {
  every key: (YearMonth, Text) {
    if key.0 == month and before.row(key) is some(was) {
      after.row(key) is some(now) and now == Entry { ..was, is_outlier: now.is_outlier }
    } else {
      after.row(key) == before.row(key)
    }
  }
}

// Returns the month's median, and each product that has become an outlier or stopped being one,
// with whether it's one now.
fn screen_group(state: State, month: YearMonth, group: Str) -> (Median, List<(Text, Bool)>) {
  rows = state.entries.all_with_key(it => it.group, (month, group)).to_list()
  median = screening.median_change(rows.filter_map(((_, entry)) => entry.comparison()))

  // Only a first price needs this second sort, and most months have none.
  middle = if rows.any(((_, entry)) => entry.is_first_price()) {
    screening.middle_prices(rows.filter_map(((_, entry)) => entry.price()))
  } else {
    none
  }

  verdicts = rows.filter_map((((_, product), entry)) => {
    is_outlier = match entry.comparison() {
      some(comparison) =>
        screening.is_outlier(comparison, comparison.during_gap.followed_by(median))
      none => screening.is_first_outlier(try entry.price(), entry.version, middle)
    }

    if is_outlier == entry.is_outlier { none } else { (product, is_outlier) }
  })

  (median, verdicts)
}

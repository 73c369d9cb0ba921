// Compares a group's reports with each other, to find its outliers and how it moved. This runs
// again as each report comes in, so it doesn't matter which shop was visited first, and closing a
// round has nothing left to work out.
import time { YearMonth }
import ./entries { Baseline, Entry, LastRegular }
import ./legacy
import ./prices { Change }
import ./screening { Norm }
import ./starts
import ./state { Entries, GroupChange, State }

// `group` is the one that the product is in now.
pub fn find_baseline(
  state: State,
  month: YearMonth,
  product: Str,
  version: Size,
  group: Str,
) -> Baseline? {
  for row in state.entries.all_with_key(it => it.product, product).reversed() {
    ((then, _), entry) = (row.key(), row.value())
    if entry.version != version { return none }
    price = entry.confirmed_price() else continue
    is_monthly = then.months_until(month) == 1
    (_, during_gap) = moved_between(state, entry.group, group, then, month)
    regular = find_last_regular(state, month, product, version, group)
    return Baseline { price, is_monthly, during_gap, regular }
  }

  none
}

pub fn find_last_regular(
  state: State,
  month: YearMonth,
  product: Str,
  version: Size,
  group: Str,
) -> LastRegular? {
  for row in state.entries.all_with_key(it => it.product, product).before(month).reversed() {
    ((then, _), entry) = (row.key(), row.value())
    if entry.version != version { return none }
    price = entry.regular_price() else continue
    (during_gap, _) = moved_between(state, entry.group, group, then, month)
    return LastRegular { price, during_gap }
  }

  none
}

// Returns how similar products moved in the months after `then` and before `now`, going by their
// means and by their medians. That's the product's new group once its index has started, since it
// has no figures for the time before that.
fn moved_between(
  state: State,
  old_group: Str,
  new_group: Str,
  then: YearMonth,
  now: YearMonth,
) -> (Change, Norm) {
  start = if new_group == old_group { none } else { starts.first_point(state, new_group) }
  var mean = prices.no_change, norm = screening.steady
  for month in state.rounds.all().after(then).before(now).keys() {
    group = if start is some(first) and first < month { new_group } else { old_group }

    // There's no row for a group that had no reports that month.
    moved = state.group_changes.get((month, group)) else continue
    mean = mean.followed_by(moved.mean)
    norm = norm.followed_by(moved.median)
  }

  (mean, norm)
}

// Every route saves an entry through this, so that its group's review is never out of date.
pub fn save(edit state: State, month: YearMonth, product: Str, entry: Entry) {
  state.entries.put((month, product), entry)
  (median, verdicts) = screen_group(state, month, entry.group)
  mark_outliers(edit state.entries, month, verdicts)
  state.group_changes.put((month, entry.group), group_change(state, month, entry.group, median))
}

fn mark_outliers(edit entries: Entries, month: YearMonth, verdicts: [(Text, Bool)]) {
  claim keeps_reports(old entries, entries, month)

  for (product, is_outlier) in verdicts {
    _ = entries.update((month, product), entry => { entry.is_outlier = is_outlier })
  }
}

// No entry comes or goes, other months are untouched, and this month only `is_outlier` changes.
spec fn keeps_reports(before: Entries, after: Entries, month: YearMonth) -> Bool {
  every key: (YearMonth, Text) {
    if key.0 == month and before.row(key) is some(was) {
      after.row(key) is some(now) and now == Entry { ..was, is_outlier: now.is_outlier }
    } else {
      after.row(key) == before.row(key)
    }
  }
}

// Returns the month's median, and each product that has become an outlier or stopped being one,
// with whether it's one now.
fn screen_group(state: State, month: YearMonth, group: Str) -> (Norm, List<(Text, Bool)>) {
  rows = state.entries.all_with_key(it => it.group, (month, group)).to_list()
  median = screening.norm(rows.filter_map(((_, entry)) => entry.movement()))

  // Only a first price needs this second sort, and most months have none.
  middle = if rows.any(((_, entry)) => entry.is_first_price()) {
    screening.middle_prices(rows.filter_map(((_, entry)) => entry.price()))
  } else {
    none
  }

  verdicts = rows.filter_map((((_, product), entry)) => {
    is_outlier = match entry.movement() {
      some(movement) => screening.is_outlier(movement, movement.during_gap.followed_by(median))
      none => screening.is_first_outlier(try entry.price(), entry.version, middle)
    }

    if is_outlier == entry.is_outlier { none } else { (product, is_outlier) }
  })

  (median, verdicts)
}

fn group_change(state: State, month: YearMonth, group: Str, median: Norm) -> GroupChange {
  var changes = List<Change>()
  for row in state.entries.all_with_key(it => it.group, (month, group)) {
    changes.push(row.value().regular_change() else continue)
  }

  GroupChange { mean: prices.mean_change(changes), products: changes.size, median }
}

// Returns the group's mean as it would be if this month's sale prices counted, and how many
// products are in it. It isn't saved, so it costs a report nothing, and every closed month has one.
pub fn mean_with_sales(state: State, month: YearMonth, group: Str) -> (Change, Size) {
  var changes = List<Change>()
  for row in state.entries.all_with_key(it => it.group, (month, group)) {
    ((_, product), entry) = (row.key(), row.value())
    change = entry.change_with_sales() else legacy.look_up_change(state, month, product, entry)
    changes.push(change else continue)
  }

  (prices.mean_change(changes), changes.size)
}

// When a group's index starts.
import time { YearMonth }
import ./entries { Entry }
import ./legacy
import ./state { State }

// Returns the month of the group's first point, or none if no closed month has a price in it.
pub fn first_point(state: State, group: Str) -> YearMonth? {
  month = try state.closed_months().first_where(closed => has_price(state, closed, group))
  if legacy.starts_at_first_price(state, month) { return month }

  // Products that were moved in can give that month a mean with sales, which needs a point to go on
  // from.
  has_mean = has_entry(state, month, group, entry => entry.change_with_sales() is not none)
  if has_mean { month.plus_months(-1) else panic("it had an earlier price") } else { month }
}

pub fn has_price(state: State, month: YearMonth, group: Str) -> Bool {
  has_entry(state, month, group, entry => entry.price() is not none)
}

fn has_entry(state: State, month: YearMonth, group: Str, matches: fn(Entry) -> Bool) -> Bool {
  for row in state.entries.all_with_key(it => it.group, (month, group)) {
    if matches(row.value()) { return true }
  }

  false
}

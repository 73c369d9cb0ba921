// When a group's index starts.
import time { YearMonth }
import ./entries { Entry }
import ./state { State }

// Returns the month of the group's first point, or none if no closed month has a price in it.
pub fn first_point(state: State, group: Str) -> YearMonth? {
  month = try state.closed_months().first_where(closed => has_price(state, closed, group))
  if state.has_old_move_rules(month) { return month }

  // Products that were moved in can give that month a mean, which needs a point to go on from.
  has_mean = has_entry(state, month, group, entry => {
    entry.confirmed_price() is not none and entry.baseline?.last_regular() is not none
  })

  if has_mean { month.plus_months(-1) else panic("it had an earlier price") } else { month }
}

// Whether a mean is left out of the indexes, because the old rules started its group that month.
pub fn skips_mean(state: State, month: YearMonth, group: Str) -> Bool {
  state.has_old_move_rules(month) and not has_price_before(state, month, group)
}

fn has_price_before(state: State, month: YearMonth, group: Str) -> Bool {
  // Last month's mean nearly always settles it, and is quicker to read than its reports.
  last = state.group_changes.get((month.plus_months(-1) else return false, group))
  if last is some(saved) and saved.products > 0 { return true }

  for round in state.rounds.all().before(month).reversed() {
    if has_price(state, round.key(), group) { return true }
  }

  false
}

fn has_price(state: State, month: YearMonth, group: Str) -> Bool {
  has_entry(state, month, group, entry => entry.price() is not none)
}

fn has_entry(state: State, month: YearMonth, group: Str, matches: fn(Entry) -> Bool) -> Bool {
  for row in state.entries.all_with_key(it => it.group, (month, group)) {
    if matches(row.value()) { return true }
  }

  false
}

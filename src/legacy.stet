// What's here only for the data that earlier releases saved. README.md numbers those releases,
// under Upgrading. Each question about a month is true of an old one, and false of any that this
// release closes.
//
// A series or an index is worked out as it's read, and a closed month has to read as it was
// published. So a release that works them out in a new way records the first month that it closes,
// and keeps the old way for the months before. Releases 3 and 6 did.
//
// Two more things need no code, since older rows are read with a field's default:
// - Release 1 saved no medians, so `GroupChange.median` and `Baseline.during_gap` show no change.
// - Releases 1 to 5 overlooked a disagreement about a sale, so `Entry.is_sale_disputed` is false,
//   and the prices that they confirmed stay confirmed.
import time { YearMonth }
import ./baselines
import ./entries { Baseline, Entry, LastRegular }
import ./prices { Change }
import ./starts
import ./state { State }

// ## The recorded months

// Call this as a month closes.
pub fn record_first_months(edit state: State, month: YearMonth) {
  if state.regular_linking_from is none { state.regular_linking_from = month }
  if state.move_rules_from is none { state.move_rules_from = month }
}

// Whether a change left each recorded month alone, or recorded it for the first time, as an open
// one.
pub fn keeps_first_months(before: State, after: State) -> Bool {
  keeps_first_month(before, before.regular_linking_from, after.regular_linking_from)
    and keeps_first_month(before, before.move_rules_from, after.move_rules_from)
}

fn keeps_first_month(before: State, was: YearMonth?, now: YearMonth?) -> Bool {
  now == was or (was is none and now is some(month) and before.rounds.get(month) == :open)
}

fn is_before_release_3(state: State, month: YearMonth) -> Bool {
  claim result == not (state.regular_linking_from is some(first) and first <= month)

  month < (state.regular_linking_from else return true)
}

fn is_before_release_6(state: State, month: YearMonth) -> Bool {
  claim result == not (state.move_rules_from is some(first) and first <= month)

  month < (state.move_rules_from else return true)
}

// ## Releases 1 and 2, which didn't tell regular prices from others

// Whether a closed month's estimates go on from the month before, even if that had a sale, and only
// a replacement's very first price is estimated.
pub fn links_through_sales(state: State, month: YearMonth) -> Bool {
  is_before_release_3(state, month)
}

// Their baselines have no last regular price, so last month's price stands in, if that was regular.
pub fn stand_in_for_regular(baseline: Baseline) -> LastRegular? {
  if not baseline.is_monthly or baseline.price.on_sale { return none }
  LastRegular { price: baseline.price, during_gap: prices.no_change }
}

// Where nothing stands in, the mean with sales looks the last regular price up. That's in their
// months, and in release 3's first, whose round one of them may have opened.
pub fn look_up_change(state: State, month: YearMonth, product: Str, entry: Entry) -> Change? {
  if state.regular_linking_from is some(first) and first < month { return none }
  price = try entry.confirmed_price()
  last = try baselines.find_last_regular(state, month, product, entry.version, entry.group)
  last.change_to(price)
}

// ## Releases 1 to 5, which had other rules for a moved product and the group that it starts

// Whether a closed month's estimates follow whichever group their product was in that month.
pub fn estimates_change_groups(state: State, month: YearMonth) -> Bool {
  is_before_release_6(state, month)
}

// Whether a group whose first price is in this closed month starts then, even if it has a mean.
pub fn starts_at_first_price(state: State, month: YearMonth) -> Bool {
  is_before_release_6(state, month)
}

// Whether a mean is left out of the indexes, because its group started in that way that month.
pub fn skips_mean(state: State, month: YearMonth, group: Str) -> Bool {
  starts_at_first_price(state, month) and not has_price_before(state, month, group)
}

fn has_price_before(state: State, month: YearMonth, group: Str) -> Bool {
  // Last month's mean nearly always settles it, and is quicker to read than its reports.
  last = state.group_changes.get((month.plus_months(-1) else return false, group))
  if last is some(saved) and saved.products > 0 { return true }

  for round in state.rounds.all().before(month).reversed() {
    if starts.has_price(state, round.key(), group) { return true }
  }

  false
}

// Finds the earlier prices that a report is compared with.
import time { YearMonth }
import ./entries { Baseline, Entry, LastRegular }
import ./prices { Price }
import ./screening
import ./starts
import ./state { GroupChange, State }

// `group` is the one that the product is in now.
pub fn find(state: State, month: YearMonth, product: Str, version: Size, group: Str) -> Baseline? {
  earlier = try latest_price(state, month, product, version, entry => entry.confirmed_price())
  var during_gap = screening.steady
  for change in changes_between(state, earlier, month, group) {
    during_gap = during_gap.followed_by(change.median)
  }

  Baseline {
    price: earlier.price,
    is_monthly: earlier.month.months_until(month) == 1,
    during_gap,
    regular: find_last_regular(state, month, product, version, group),
  }
}

pub fn find_last_regular(
  state: State,
  month: YearMonth,
  product: Str,
  version: Size,
  group: Str,
) -> LastRegular? {
  earlier = try latest_price(state, month, product, version, entry => entry.regular_price())
  var during_gap = prices.no_change
  for change in changes_between(state, earlier, month, group) {
    during_gap = during_gap.followed_by(change.mean)
  }

  LastRegular { price: earlier.price, during_gap }
}

// `group` is the one that the product was in that month.
data EarlierPrice { price: Price, month: YearMonth, group: Text }

// Returns the version's latest price before `now`, of those that `price_of` accepts.
fn latest_price(
  state: State,
  now: YearMonth,
  product: Str,
  version: Size,
  price_of: fn(Entry) -> Price?,
) -> EarlierPrice? {
  for row in state.entries.all_with_key(it => it.product, product).before(now).reversed() {
    ((month, _), entry) = (row.key(), row.value())
    if entry.version != version { return none }
    price = price_of(entry) else continue
    return EarlierPrice { price, month, group: entry.group }
  }

  none
}

// Returns how similar products changed in each month after the earlier price and before `now`. If
// the product has been moved, its new group has no figures until its index has started, so the old
// group's are used until then.
fn changes_between(
  state: State,
  earlier: EarlierPrice,
  now: YearMonth,
  new_group: Str,
) -> List<GroupChange> {
  start = if new_group == earlier.group { none } else { starts.first_point(state, new_group) }
  state.rounds.all().after(earlier.month).before(now).keys().filter_map(month => {
    group = if start is some(first) and first < month { new_group } else { earlier.group }

    // There's no row for a group that had no reports that month.
    state.group_changes.get((month, group))
  })
}

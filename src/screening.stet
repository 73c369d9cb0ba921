// Which changes in unit price are surprising, and which first prices, given similar products.
import ./prices { Change, no_change, Price }

// A median of fewer than this couldn't outvote one wrong price.
const min_peers = 3

// A product's price beside its last one that isn't in doubt. It's monthly if that one is from the
// month before, and only then does it count toward its group's median.
pub data Comparison { then: Price, now: Price, is_monthly: Bool, during_gap: Median = steady }

pub fn Comparison.change(self) -> Change { prices.unit_price_change(@then, @now) }

// A group's median change. An even number of changes has two in the middle, and both are kept.
pub data Median { low: Change, high: Change }

pub const steady = Median { low: no_change, high: no_change }

pub fn Median.followed_by(self, later: Median) -> Median {
  Median { low: @low.followed_by(later.low), high: @high.followed_by(later.high) }
}

// A sale that begins or ends says little about what other products should do, so it's left out.
pub fn median_change(comparisons: [Comparison]) -> Median {
  var changes = List<Change>()
  for comparison in comparisons {
    if comparison.is_monthly and comparison.then.on_sale == comparison.now.on_sale {
      changes.push(comparison.change())
    }
  }

  if changes.size < min_peers { return steady }
  changes.sort_with((a, b) => a.is_below(b))
  Median { low: changes[(changes.size - 1) / 2], high: changes[changes.size / 2] }
}

// A change is an outlier if it's over 1.25 times the median, or the median is over 1.25 times it.
// The factor is 2 where a sale explains the difference. `usual` covers the same months as
// `comparison`. Slips can set the median, so a change by over a factor of three is an outlier
// whatever that is.
pub fn is_outlier(comparison: Comparison, usual: Median) -> Bool {
  claim result == is_surprising(comparison.then, comparison.now, usual)

  // The same price for the same package is never an outlier in a steady group.
  claim if usual.low == no_change and usual.high == no_change {
    Comparison { then, now, .. } = comparison
    if now.size == then.size and now.cents == then.cents { not result }
  }

  // A slip of a digit in the price or the size always is, on sale or not, whatever the group did.
  claim if has_slip(comparison.then, comparison.now) or has_slip(comparison.now, comparison.then) {
    result
  }

  Comparison { then, now, .. } = comparison
  change = comparison.change()
  is_over_triple(change)
    or is_over_triple(change.inverse())
    or is_far_above(change, usual.low, is_explained: then.on_sale and not now.on_sale)
    or is_far_above(usual.high, change, is_explained: now.on_sale and not then.on_sale)
}

fn is_over_triple(change: Change) -> Bool { Change { after: 3, before: 1 }.is_below(change) }

fn is_far_above(upper: Change, lower: Change, is_explained: Bool) -> Bool {
  quarters: i128 = if is_explained { 8 } else { 5 }
  i128(upper.after) * lower.before * 4 > i128(lower.after) * upper.before * quarters
}

// The rule as README.md gives it, in percent, with each fraction multiplied out.
spec fn is_surprising(then: Price, now: Price, usual: Median) -> Bool {
  after = now.cents * then.size.units
  before = then.cents * now.size.units
  most = if then.on_sale and not now.on_sale { 200 } else { 125 }
  least = if now.on_sale and not then.on_sale { 50 } else { 80 }
  after > 3 * before
    or 3 * after < before
    or 100 * after * usual.low.before > most * before * usual.low.after
    or 100 * after * usual.high.before < least * before * usual.high.after
}

spec fn has_slip(cheap: Price, dear: Price) -> Bool {
  (dear.size == cheap.size and dear.cents >= 10 * cheap.cents)
    or (dear.cents == cheap.cents and cheap.size.units >= 10 * dear.size.units)
}

// A group's median unit price, as the two prices in the middle.
pub data MiddlePrices { low: Price, high: Price }

pub fn middle_prices(take found: List<Price>) -> MiddlePrices? {
  claim (result is none) == ((old found).size < 3)

  if found.size < min_peers { return none }
  found.sort_with((a, b) => a.cents * b.size.units < b.cents * a.size.units)
  MiddlePrices { low: found[(found.size - 1) / 2], high: found[found.size / 2] }
}

// A first price has no change to screen. A replacement's is always an outlier, and an original's is
// if its unit price is over three times its group's median, or under a third of it.
pub fn is_first_outlier(first: Price, version: Size, usual: MiddlePrices?) -> Bool {
  claim if version > 0 { result }
  claim if version == 0 {
    result == (usual is some(middle) and is_far_from(first, middle))
  }

  if version > 0 { return true }
  MiddlePrices { low, high } = usual else return false
  is_over_triple(prices.unit_price_change(low, first))
    or is_over_triple(prices.unit_price_change(first, high))
}

// The rule as README.md gives it, with each fraction multiplied out.
spec fn is_far_from(first: Price, middle: MiddlePrices) -> Bool {
  first.cents * middle.low.size.units > 3 * middle.low.cents * first.size.units
    or 3 * first.cents * middle.high.size.units < middle.high.cents * first.size.units
}

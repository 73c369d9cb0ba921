// What collectors saw of one product in one month. There's no place for an estimate in here: those
// are worked out when a series is read.
import server/store
import ./holds { Hold }
import ./legacy
import ./prices { Change, Price }
import ./products { Product }
import ./screening { Comparison, Median }

// `price` is none if the product was missing.
pub data Report { collector: Text, at: Moment, price: Price? }

// A version's latest regular price, and the product of its group's means in the months in between.
pub data LastRegular { price: Price, during_gap: Change }

// Returns the change to `now`, less what the group's means have already counted.
pub fn LastRegular.change_to(self, now: Price) -> Change {
  prices.unit_price_change(@price, now).followed_by(@during_gap.inverse())
}

// The version's latest price before this month that wasn't unconfirmed. It's from a closed round,
// so it can't go stale.
pub data Baseline {
  price: Price,
  is_monthly: Bool,
  during_gap: Median = screening.steady,  // its group's, over the months in between
  regular: LastRegular? = none,
}

pub fn Baseline.last_regular(self) -> LastRegular? {
  @regular else legacy.stand_in_for_regular(self)
}

pub data Entry {
  shop: Text,
  group: Text,
  version: Size,  // of the product that the collectors looked for
  baseline: Baseline?,
  first: Report,
  is_outlier: Bool = false,  // among the group's reports so far

  // Its recheck has been asked for or claimed, so later reports don't cancel it.
  is_recheck_pinned: Bool = false,
  recheck_hold: Hold? = none,
  second: Report? = none,

  // Whether the collectors disagree on a sale. The two reports would tell, and it's saved only so
  // that the prices which releases 1 to 5 confirmed stay confirmed (see legacy.stet).
  is_sale_disputed: Bool = false,
} where second?.collector != first.collector

// The stored name is the one that the field had up to release 6.
pub Entry is store.Row { is_recheck_pinned as "is_recheck_fixed" }

pub fn Entry.finish_recheck(edit self, second: Report) {
  require second.collector != @first.collector

  @is_sale_disputed =
    @first.price is some(first) and second.price is some(found) and first.on_sale != found.on_sale
  @second = second
  @recheck_hold = none
}

// The price that counts is the second collector's, if they found one.
pub fn Entry.price(self) -> Price? {
  claim (result is none) == (@first.price is none and @second?.price is none)
  claim result == @first.price or result == @second?.price
  claim if @second?.price is some(rechecked) { result == rechecked }

  @second?.price else @first.price
}

pub fn Entry.comparison(self) -> Comparison? {
  Baseline { price: then, is_monthly, during_gap, regular: _ } = try @baseline
  Comparison { then, now: try @price(), is_monthly, during_gap }
}

// Whether it has a price, and its version has had none before but unconfirmed ones.
pub fn Entry.is_first_price(self) -> Bool { @baseline is none and @price() is not none }

pub fn Entry.needs_recheck(self) -> Bool { @second is none and (@is_outlier or @is_recheck_pinned) }

// A price in doubt counts in its own series, but isn't regular.
pub fn Entry.is_unconfirmed(self) -> Bool {
  price = @price() else return false
  second = @second else return @needs_recheck()
  if second.price is none { return true }
  both_saw_it =
    @first.price is some(first) and first.cents == price.cents and first.size == price.size
  @is_outlier and (@is_sale_disputed or not both_saw_it)
}

pub fn Entry.confirmed_price(self) -> Price? {
  if @is_unconfirmed() { none } else { @price() }
}

// Returns its price, unless that's on sale or unconfirmed.
pub fn Entry.regular_price(self) -> Price? {
  claim result == if @price()?.on_sale == false and not @is_unconfirmed() { @price() } else { none }

  price = try @price()
  if price.on_sale or @is_unconfirmed() { none } else { price }
}

// What it adds to its group's mean.
pub fn Entry.regular_change(self) -> Change? {
  last = try @baseline?.last_regular()
  last.change_to(try @regular_price())
}

// What it adds to its group's mean with sales.
pub fn Entry.change_with_sales(self) -> Change? {
  last = try @baseline?.last_regular()
  last.change_to(try @confirmed_price())
}

pub fn Entry.keeps_reports_of(self, earlier: Entry) -> Bool {
  @first == earlier.first and (earlier.second is none or @second == earlier.second)
}

// Whether it's about the product as a shop's list shows it now.
pub fn Entry.is_about(self, product: Product) -> Bool {
  @shop == product.shop
    and @group == product.group
    and @version == product.descriptions.size - 1
    and product.retired_from is none
}

pub fn Entry.keeps_subject_of(self, earlier: Entry) -> Bool {
  @shop == earlier.shop
    and @group == earlier.group
    and @version == earlier.version
    and @baseline == earlier.baseline
}

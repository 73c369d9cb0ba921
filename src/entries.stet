// What collectors saw of one product in one month. There's no place for an estimate in here: those
// are worked out when a series is read.
import ./holds { Hold }
import ./prices { Price }
import ./products { Product }
import ./screening { Movement, Norm }

// `price` is none if the product was missing.
pub data Report { collector: Text, at: Moment, price: Price? }

// The product's last price before this month, unless that was for a version that it replaced. It's
// from a closed round, so it can't go stale.
pub data Baseline {
  price: Price,
  is_monthly: Bool,
  during_gap: Norm = screening.steady,  // how its group moved in the months in between
}

pub data Entry {
  shop: Text,
  group: Text,
  version: Size,  // of the product that the collectors looked for
  baseline: Baseline?,
  first: Report,
  is_outlier: Bool = false,  // among the group's reports so far
  // It's been asked for or claimed, so later reports don't cancel it.
  is_recheck_fixed: Bool = false,
  recheck_hold: Hold? = none,
  second: Report? = none,
} where second?.collector != first.collector

// The price that counts is the second collector's, if they found one.
pub fn Entry.price(self) -> Price? {
  claim (result is none) == (@first.price is none and @second?.price is none)
  claim result == @first.price or result == @second?.price
  claim if @second?.price is some(rechecked) { result == rechecked }

  @second?.price else @first.price
}

pub fn Entry.movement(self) -> Movement? {
  Baseline { price: then, is_monthly, during_gap } = try @baseline
  Movement { then, now: try @price(), is_monthly, during_gap }
}

// Whether it has the first price of its version.
pub fn Entry.is_first_price(self) -> Bool { @baseline is none and @price() is not none }

pub fn Entry.needs_recheck(self) -> Bool { @second is none and (@is_outlier or @is_recheck_fixed) }

// A price in doubt stays in its own series, but no other product is estimated from it.
pub fn Entry.is_unconfirmed(self) -> Bool {
  price = @price() else return false
  second = @second else return @needs_recheck()
  if second.price is none { return true }
  both_saw_it =
    @first.price is some(first) and first.cents == price.cents and first.size == price.size
  @is_outlier and not both_saw_it
}

pub fn Entry.keeps_reports_of(self, earlier: Entry) -> Bool {
  @first == earlier.first and (earlier.second is none or @second == earlier.second)
}

// Whether it's about the product as a shop's list shows it now.
pub fn Entry.is_about(self, product: Product) -> Bool {
  @shop == product.shop
    and @group == product.group
    and @version == product.descriptions.size - 1
    and product.retired_from is none
}

pub fn Entry.keeps_subject_of(self, earlier: Entry) -> Bool {
  @shop == earlier.shop
    and @group == earlier.group
    and @version == earlier.version
    and @baseline == earlier.baseline
}

// What collectors saw of one product in one month. There's no place for an estimate in here: those
// are worked out when a series is read.
import ./prices { Price }
import ./screening { Movement }

// `price` is none if the product was missing.
pub data Report { collector: Text, at: Moment, price: Price? }

// The product's last price before this month. It's from a closed round, so it can't go stale.
pub data Baseline { price: Price, is_monthly: Bool }

pub data Entry {
  shop: Text,
  group: Text,
  baseline: Baseline?,
  first: Report,
  is_outlier: Bool = false,  // among the group's reports so far
}

pub fn Entry.price(self) -> Price? { @first.price }

pub fn Entry.movement(self) -> Movement? {
  Baseline { price: then, is_monthly } = try @baseline
  Movement { then, now: try @price(), is_monthly }
}

pub fn Entry.needs_recheck(self) -> Bool { @is_outlier }

// A price in doubt stays in its own series, but no other product is measured against it.
pub fn Entry.is_unconfirmed(self) -> Bool { @is_outlier }

pub fn Entry.keeps_reports_of(self, earlier: Entry) -> Bool { @first == earlier.first }

// Saves reports straight into a State, for the tests that need no server.
import time { YearMonth }
import ./entries { Entry, Report }
import ./prices { Cents, Price }
import ./review
import ./state { State }

pub type Shelf = regular | on_sale | slip | missing | not_collected

pub fn nth_month(number: Int) -> YearMonth {
  YearMonth { year: 2026, month: 1 }.plus_months(number) else panic("it's a near month")
}

// Every month of it will follow today's rules.
pub fn new_state() -> State {
  State { regular_linking_from: nth_month(0), move_rules_from: nth_month(0) }
}

// Saves what's found of a product whose regular price is `cents`. A second collector confirms any
// price but a slip.
pub fn visit(edit state: State, month: YearMonth, product: Str, shelf: Shelf, cents: Int) {
  price: Price? = match shelf {
    :regular => Price { cents: Cents(cents), size: 500 }
    :on_sale => Price { cents: Cents(cents / 2), size: 500, on_sale: true }
    :slip => Price { cents: Cents(cents * 10), size: 500 }
    :missing => none
    :not_collected => return
  }

  first = Report { collector: "ann", at: Moment.epoch(), price }
  second = Report { ..first, collector: "bob", price: if shelf is :slip { none } else { price } }
  tracked = state.known_product(product)
  version = tracked.version()
  baseline = review.find_baseline(state, month, product, version, tracked.group)
  var entry = Entry { shop: "shop", group: tracked.group, version, baseline, first }
  entry.finish_recheck(second)
  review.save(edit state, month, product, entry)
}

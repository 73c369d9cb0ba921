// Proves that a collector's views of lists and rechecks don't depend on any price or size that was
// reported. Nothing calls this code, and privacy.tests covers the routes around these views.
import error
import time { YearMonth }
import ./entries { Baseline, Entry, Report }
import ./lists
import ./prices { Price }
import ./rechecks
import ./state { GroupChange, State }

// All that an entry holds about prices and sizes.
pub data Figures {
  first: Price?,
  second: Price?,
  baseline: Baseline?,
  is_outlier: Bool,
  is_sale_disputed: Bool,
}

fn with_figures(entry: Entry, figures: Figures) -> Entry {
  Entry {
    ..entry,
    first: Report { ..entry.first, price: figures.first },
    second: entry.second.map(second => Report { ..second, price: figures.second }),
    baseline: figures.baseline,
    is_outlier: figures.is_outlier,
    is_sale_disputed: figures.is_sale_disputed,
  }
}

// Gives any one entry, of any month, other figures, and its group another mean.
fn swap_figures(edit state: State, key: (YearMonth, Text), figures: Figures, mean: GroupChange) {
  entry = state.entries.get(key) else return
  state.entries.put(key, with_figures(entry, figures))
  state.group_changes.put((key.0, entry.group), mean)
}

type Outcome<T> = replied(T) | refused(error.Error)

fn outcome<T>(reply: fn() -> T fails error.Error) -> Outcome<T> {
  :replied(reply() catch refusal { return :refused(refusal) })
}

pub fn a_list_hides_prices(
  edit state: State,
  month: YearMonth,
  shop: Str,
  now: Moment,
  key: (YearMonth, Text),
  figures: Figures,
  mean: GroupChange,
) -> ProofOnly<Bool> fails nothing {
  claim result

  list = outcome(() => lists.view(state, month, shop, now))
  summary = outcome(() => lists.summary(state, month, shop, now))
  swap_figures(edit state, key, figures, mean)
  other_list = outcome(() => lists.view(state, month, shop, now))
  other_summary = outcome(() => lists.summary(state, month, shop, now))
  proof_only(identical(list, other_list) and identical(summary, other_summary))
}

// Whether a recheck is offered at all does depend on the price, so this is about what one shows.
pub fn a_recheck_hides_prices(
  edit state: State,
  product: Str,
  entry: Entry,
  now: Moment,
  key: (YearMonth, Text),
  figures: Figures,
  mean: GroupChange,
) -> ProofOnly<Bool> fails nothing {
  claim result

  recheck = rechecks.view(state, product, entry, now)
  swap_figures(edit state, key, figures, mean)
  other = rechecks.view(state, product, with_figures(entry, figures), now)
  proof_only(identical(recheck, other))
}

// The linked series that analysts read. It has only closed months, so a point never changes.
import error
import json { Json, RawJson }
import time { YearMonth }
import server/http { Request, Staff }
import server/verbs { Verbs }
import ./entries { Entry }
import ./legacy
import ./linking { Chain, Sighting }
import ./prices { Cents, PackageSize }
import ./products { Product }
import ./state { database, GroupChange, State, Unit }

pub fn add_routes(edit router: http.Router<Text>) { router.read("GET /products/:id/series", show) }

// What a month's index rests on. All but the first are estimates.
type Basis = observed | replacement | missing | not_collected

// The index is the only figure that's ever estimated. The price is there only if it was observed.
data Point is Json {
  month: YearMonth,
  index: RawJson,
  estimated: Bool,
  basis: Basis,
  estimated_from: Int?,  // how many similar products
  description: Text?,
  price_cents: Cents?,
  size: PackageSize?,
  on_sale: Bool?,
  unconfirmed: Bool?,
}

data Series is Json { product: Text, unit: Unit, points: List<Point> }

fn show(_: Staff<Text>, request: Request, id: Str) -> Series {
  database.read(request, state => series_of(state, id))
}

// What was reported of a product in a closed month. There's no entry if nobody looked for it.
data Reported { month: YearMonth, entry: Entry? }

fn Reported.sighting(self) -> Sighting? {
  claim result?.price == @entry?.price()
  claim if result is some(seen) { @entry?.version == seen.version }
  claim if result is some(seen) and @entry is some(entry) {
    seen.is_regular == not (seen.price.on_sale or entry.is_unconfirmed())
  }

  entry = try @entry
  is_regular = entry.regular_price() is not none
  Sighting { version: entry.version, price: try entry.price(), is_regular }
}

// All that a month's point rests on. `group_change` is of the group that an estimate would follow.
data Month { reported: Reported, group_change: GroupChange, through_sales: Bool }

fn Month.sighting(self) -> Sighting? {
  claim result == @reported.sighting()

  @reported.sighting()
}

fn series_of(state: State, id: Str) -> Series {
  claim succeeds == (state.products.row(id) is not none)

  // The points are the closed months from the first price on, each with its own level.
  claim if succeeds and state.products.row(id) is some(product) {
    months = with_group_changes(state, product, from_first_price(history_of(state, id, product)))
    result.points.size == months.size and every at in 0..months.size {
      identical(result.points[at], point(product, months[at], link(months)[at]))
    }
  }

  product = error.found(state.products.get(id))
  months = with_group_changes(state, product, from_first_price(history_of(state, id, product)))
  chains = link(months)
  points = List.filled_by(months.size, at => point(product, months[at], chains[at]))
  Series { product: id, unit: state.unit_of(product), points }
}

// Returns the rounds in order, up to the one that's open or that the product was retired from.
fn history_of(state: State, id: Str, product: Product) -> List<Reported> {
  claim result.size <= state.rounds.entries().size
  claim every at, found in result {
    state.rounds.entries()[at] == (found.month, :closed)
      and not product.is_retired_in(found.month)
      and found.entry == state.entries.row((found.month, id))
  }

  claim if state.rounds.entries().get(result.size) is some((month, round)) {
    round is :open or product.is_retired_in(month)
  }

  rounds = state.rounds.all().to_list()
  end = rounds.find_where(((month, round)) => round is :open or product.is_retired_in(month))
  rounds.first_items(end else rounds.size)
    .map(((month, _)) => Reported { month, entry: state.entries.get((month, id)) })
}

fn from_first_price(history: [Reported]) -> List<Reported> {
  claim result.size <= history.size and result == history[history.size - result.size..]
  claim every at in 0..history.size - result.size { history[at].sighting() is none }
  claim if result.first() is some(first) { first.sighting() is not none }

  start = history.find_where(reported => reported.sighting() is not none) else history.size
  copy history[start..]
}

// An estimate follows the group that the product was in as its gap began. Two groups can see one
// rise in different months, so an estimate that changed groups could count it twice.
fn with_group_changes(state: State, product: Product, history: [Reported]) -> List<Month> {
  claim result.size == history.size
  claim every at, found in result {
    found.reported == history[at]
      and found.through_sales == legacy.links_through_sales(state, history[at].month)
  }

  claim every at, found in result {
    month = history[at].month
    followed_from = if legacy.estimates_change_groups(state, month) {
      at
    } else {
      gap_start(history, at)
    }

    group = product.group_in(history[followed_from].month)
    found.group_change == (state.group_changes.row((month, group)) else GroupChange {})
  }

  var months = List<Month>(), start = 0
  for at, reported in history {
    invariant start == gap_start(history, at)

    month = reported.month
    followed_from = if legacy.estimates_change_groups(state, month) { at } else { start }
    months.push(Month {
      reported,
      group_change: state.group_change(month, product.group_in(history[followed_from].month)),
      through_sales: legacy.links_through_sales(state, month),
    })

    if at == 0 or reported.sighting()?.is_regular == true { start = at + 1 }
  }

  months
}

// The month after the point that an estimate at `at` goes on from, which is the latest regular
// price, or else the first point.
spec fn gap_start(history: [Reported], at: Int) -> Int {
  if not 1 < at <= history.size or history[at - 1].sighting()?.is_regular == true { return at }
  gap_start(history, at - 1)
}

// Returns the series as it stood in each month.
fn link(months: [Month]) -> List<Chain> {
  proved require if months.first() is some(first) { first.sighting() is not none }
  claim result.size == months.size
  claim if result.first() is some(first) {
    linking.is_100(first.level) and not first.is_estimate and first.trend == first.level
  }

  claim every at in 1..months.size { keeps_trend(months, result, at) }

  // A gap is marked, and follows its group.
  claim every at in 1..months.size {
    if months[at].sighting() is none { is_estimated(months, result, at) }
  }

  claim every at in 1..months.size {
    every last in 0..at {
      if is_last_price(months, last, at) { follows_last_price(months, result, last, at) }
    }
  }

  // No sale, slip, gap or switch has a lasting effect.
  claim if is_steady(months) {
    every at in 0..months.size { reads_100_if_due(months[at], result[at]) }
  }

  var chains = List<Chain>()
  for at, month in months {
    invariant chains.size == at
    invariant if at > 0 { chains[at - 1].last_regular == last_regular(months, at) }

    invariant every last in 0..at {
      if is_last_price(months, last, at) {
        months[last].sighting() == chains[at - 1].last_seen
          and chains[last].level == chains[at - 1].last_seen_level
      }
    }

    invariant every done in 1..at {
      if months[done].sighting() is none { is_estimated(months, chains, done) }
    }

    invariant every done in 1..at {
      every last in 0..done {
        if is_last_price(months, last, done) { follows_last_price(months, chains, last, done) }
      }
    }

    invariant if at > 0 { last_seen(months, at) == chains[at - 1].last_seen }
    invariant if is_steady(months) and at > 0 { linking.is_steady(chains[at - 1]) }
    invariant if is_steady(months) {
      every done in 0..at { reads_100_if_due(months[done], chains[done]) }
    }

    proof if is_steady(months) and at > 0 {
      linking.stays_steady(chains[at - 1], month.sighting(), month.group_change.mean)
    }

    chain = if chains.last() is some(earlier) {
      earlier.next(month.sighting(), month.group_change.mean, month.through_sales)
    } else {
      Chain.start(month.sighting() else panic("a series begins with a price"))
    }

    chains.push(chain)
  }

  chains
}

fn point(product: Product, stored: Month, chain: Chain) -> Point {
  claim result.month == stored.reported.month
    and RawJson.read_json(chain.level.rounded()) == result.index

  // Its price is the one that was reported, even where its index is an estimate.
  claim result.price_cents == stored.reported.entry?.price()?.cents
  claim result.size == stored.reported.entry?.price()?.size
  claim result.on_sale == stored.reported.entry?.price()?.on_sale

  // Its three marks agree.
  claim result.estimated == chain.is_estimate
  claim result.estimated == (result.basis is not :observed)
  claim result.estimated == (result.estimated_from is not none)

  // A later replacement doesn't relabel it.
  claim if stored.reported.entry is some(entry) {
    result.description == product.descriptions.get(entry.version)
  }

  Reported { month, entry } = stored.reported
  price = entry?.price()
  Point {
    month,
    index: RawJson.read_json(chain.level.rounded()) else panic("a level is a number"),
    estimated: chain.is_estimate,
    basis: basis(chain.is_estimate, was_visited: entry is not none, was_priced: price is not none),
    estimated_from: if chain.is_estimate { stored.group_change.products } else { none },
    description: entry.map(found => product.description_of(found.version)),
    price_cents: price?.cents,
    size: price?.size,
    on_sale: price?.on_sale,
    unconfirmed: if price is none { none } else { entry?.is_unconfirmed() },
  }
}

table basis(is_estimate: Bool, was_visited: Bool, was_priced: Bool) -> Basis {
  false | _     | _     => :observed
  true  | _     | true  => :replacement
  true  | true  | false => :missing
  true  | false | false => :not_collected
}

// ## The terms of `link`'s claims

// Whether `last` is the latest month before `at` that has a price.
spec fn is_last_price(months: [Month], last: Int, at: Int) -> Bool {
  0 <= last < at <= months.size
    and months[last].sighting() is not none
    and every gap in last + 1..at { months[gap].sighting() is none }
}

// The latest price before `at`.
spec fn last_seen(months: [Month], at: Int) -> Sighting? {
  if not 0 < at <= months.size { return none }
  months[at - 1].sighting() else last_seen(months, at - 1)
}

// The latest regular price before `at`.
spec fn last_regular(months: [Month], at: Int) -> Sighting? {
  if not 0 < at <= months.size { return none }
  seen = months[at - 1].sighting()
  if seen?.is_regular == true { seen } else { last_regular(months, at - 1) }
}

// Whether a month has a replacement's first regular price.
spec fn is_first_regular(months: [Month], at: Int) -> Bool {
  0 <= at < months.size
    and months[at].sighting() is some(now)
    and now.is_regular
    and now.version > 0
    and last_regular(months, at)?.version != now.version
}

// The trend is the level at a regular price, and in any other month it follows the group.
spec fn keeps_trend(months: [Month], chains: [Chain], at: Int) -> Bool {
  if not 0 < at < min(months.size, chains.size) { return false }
  if months[at].sighting()?.is_regular == true { return chains[at].trend == chains[at].level }
  mean = months[at].group_change.mean
  linking.has_changed(chains[at - 1].trend, chains[at].trend, mean.after, mean.before)
}

spec fn is_estimated(months: [Month], chains: [Chain], at: Int) -> Bool {
  0 < at < min(months.size, chains.size)
    and chains[at].is_estimate
    and linking.has_changed(
      if months[at].through_sales { chains[at - 1].level } else { chains[at - 1].trend },
      chains[at].level,
      months[at].group_change.mean.after,
      months[at].group_change.mean.before,
    )
}

// A price changes the index by just the change in unit price, across any gap. But if it's the first
// of a replacement, it's treated as a gap, whatever it is. So is its first regular price, unless
// that's at the same cents as the last.
spec fn follows_last_price(months: [Month], chains: [Chain], last: Int, at: Int) -> Bool {
  if not 0 <= last < at < min(months.size, chains.size) { return false }
  then = months[last].sighting() else return false
  now = months[at].sighting() else return true
  if now.version != then.version { return is_estimated(months, chains, at) }
  if not months[at].through_sales
      and is_first_regular(months, at)
      and now.price.cents != then.price.cents {
    return is_estimated(months, chains, at)
  }

  not chains[at].is_estimate
    and linking.has_changed(
      chains[last].level,
      chains[at].level,
      now.price.cents * then.price.size.units,
      then.price.cents * now.price.size.units,
    )
}

// It begins with a regular price, and then neither its regular prices nor its group's means change.
spec fn is_steady(months: [Month]) -> Bool {
  months.first()?.sighting()?.is_regular == true and every at in 1..months.size {
    not months[at].through_sales
      and months[at].group_change.mean.after == months[at].group_change.mean.before
      and linking.is_quiet(last_seen(months, at), last_regular(months, at), months[at].sighting())
  }
}

spec fn reads_100_if_due(month: Month, chain: Chain) -> Bool {
  linking.is_100(chain.level) or not (chain.is_estimate or month.sighting()?.is_regular == true)
}

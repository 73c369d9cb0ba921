// The indexes that the team publishes. They have only closed months, so a point never changes.
import error
import json { Json, RawJson }
import time { YearMonth }
import server/http { Request, Staff }
import server/verbs { Verbs }
import ./chaining { GroupMeans, Overall, Part }
import ./legacy
import ./means { Mean }
import ./prices
import ./ratios { Ratio }
import ./starts
import ./state { Basket, database, State }

pub fn add_routes(edit router: http.Router<Text>) {
  router.read("GET /groups/:id/index", show_group)
  router.read("GET /index", show_overall)
}

// The regular index leaves out sale prices.
data Kind is http.Query { regular: Bool = false }

data GroupPoint is Json {
  month: YearMonth,
  index: RawJson,
  year_change: RawJson?,
  products: Int,
  estimated: Bool,
}

data GroupIndex is Json { points: List<GroupPoint> }

fn show_group(_: Staff<Text>, request: Request, id: Str, kind: Kind) -> GroupIndex {
  database.read(request, state => group_index(state, id, kind))
}

fn group_index(state: State, group: Str, kind: Kind) -> GroupIndex {
  _ = error.found(state.groups.get(group))
  first = starts.first_point(state, group) else return GroupIndex { points: [] }
  months = state.closed_months().filter(month => first <= month)
  monthly = months.map(month => means_of(state, month, group, kind))
  levels = chaining.group_levels(monthly)
  points = List.filled_by(months.size, at => GroupPoint {
    month: months[at],
    index: number(levels[at].as_index()),
    year_change: year_change(levels[at], levels[..at]),
    products: if at == 0 { 0 } else { monthly[at].products },
    estimated: at > 0 and monthly[at].products == 0,
  })

  GroupIndex { points }
}

data OverallPoint is Json {
  month: YearMonth,
  index: RawJson,
  year_change: RawJson?,
  basket: YearMonth,
  estimated_weight: Int,
  estimated: Bool,
}

data OverallIndex is Json { points: List<OverallPoint> }

fn show_overall(_: Staff<Text>, request: Request, kind: Kind) -> OverallIndex {
  database.read(request, state => overall_index(state, kind))
}

fn overall_index(state: State, kind: Kind) -> OverallIndex {
  readings = overall_readings(state, kind)
  levels = readings.map(reading => reading.level)
  points = List.filled_by(readings.size, at => OverallPoint {
    month: readings[at].month,
    index: number(levels[at].as_index()),
    year_change: year_change(levels[at], levels[..at]),
    basket: readings[at].basket,
    estimated_weight: readings[at].estimated_weight,
    estimated: readings[at].estimated_weight > 0,
  })

  OverallIndex { points }
}

// A point of the overall index, before it's rounded.
data Reading { month: YearMonth, level: Ratio, basket: YearMonth, estimated_weight: Int }

fn overall_readings(state: State, kind: Kind) -> List<Reading> {
  claim if result.first() is some(first) { first.estimated_weight == 0 }
  claim every reading in result { state.rounds.row(reading.month) == :closed }

  // No weight, sale or change of basket has a lasting effect.
  claim if has_steady_means(state) {
    every reading in result { reads_100_if_due(state, reading, kind) }
  }

  var readings = List<Reading>(), overall = Overall.start([])
  for month in state.closed_months() {
    invariant if has_steady_means(state) {
      overall.is_steady() and every reading in readings { reads_100_if_due(state, reading, kind) }
    }

    (from, basket) = state.basket_in(month) else continue
    parts = parts_of(state, month, basket, kind)
    var estimated_weight = 0
    if readings.last() is some(previous) {
      if previous.basket != from { overall.link() }
      overall.add_month(parts)
      estimated_weight = parts.sum(part => if part.means.products == 0 { part.weight } else { 0 })
    } else {
      overall = Overall.start(parts)
    }

    readings.push(Reading { month, level: overall.level, basket: from, estimated_weight })
  }

  readings
}

fn parts_of(state: State, month: YearMonth, basket: Basket, kind: Kind) -> List<Part> {
  claim result.size == basket.weights.size
  claim if has_steady_means(state) { chaining.are_steady(result) }
  claim if shows_no_change(state, month, kind) { chaining.show_no_change(result) }

  basket.weights.map((group, weight) => {
    Part { group, weight, means: means_of(state, month, group, kind) }
  })
}

fn means_of(state: State, month: YearMonth, group: Str, kind: Kind) -> GroupMeans {
  saved = state.group_change(month, group)
  Mean { change: shown, products } = if kind.regular {
    Mean { change: saved.mean, products: saved.products }
  } else {
    means.with_sales(state, month, group)
  }

  if products > 0 and legacy.skips_mean(state, month, group) {
    return GroupMeans { regular: prices.no_change, shown: prices.no_change, products: 0 }
  }

  GroupMeans { regular: saved.mean, shown, products }
}

// No month can be skipped, so a year is twelve points.
fn year_change(level: Ratio, earlier: [Ratio]) -> RawJson? {
  number(level.change_since(try earlier.get(earlier.size - 12)))
}

fn number(digits: Str) -> RawJson { RawJson.read_json(digits) else panic("a ratio is a number") }

// ## While no regular price changes

spec fn has_steady_means(state: State) -> Bool {
  every key: (YearMonth, Text) {
    if state.group_changes.row(key) is some(saved) { chaining.is_flat(saved.mean) }
  }
}

spec fn shows_no_change(state: State, month: YearMonth, kind: Kind) -> Bool {
  if kind.regular { return has_steady_means(state) }
  every group: Text {
    chaining.is_flat(means.with_sales(state, month, group).change)
  }
}

spec fn reads_100_if_due(state: State, reading: Reading, kind: Kind) -> Bool {
  reading.level.is_one() or not shows_no_change(state, reading.month, kind)
}

// The indexes that the team publishes. They have only closed months, so a point never changes.
import error
import json { Json, RawJson }
import time { YearMonth }
import server/http { Request, Staff }
import server/verbs { Verbs }
import ./chaining { Move, Overall, Part }
import ./ratios { Ratio }
import ./review
import ./state { database, GroupChange, State }

pub fn add_routes(edit router: http.Router<Text>) {
  router.read("GET /groups/:id/index", show_group)
  router.read("GET /index", show_overall)
}

// The regular index leaves out sale prices.
data Kind is http.Query { regular: Bool = false }

data GroupPoint is Json {
  month: YearMonth,
  index: RawJson,
  year_change: RawJson?,
  products: Int,
  estimated: Bool,
}

data GroupIndex is Json { points: List<GroupPoint> }

fn show_group(_: Staff<Text>, request: Request, id: Str, kind: Kind) -> GroupIndex {
  database.read(request, state => group_index(state, id, kind))
}

fn group_index(state: State, group: Str, kind: Kind) -> GroupIndex {
  _ = error.found(state.groups.get(group))
  closed = closed_months(state)
  months = closed[closed.find_where(month => has_price(state, month, group)) else closed.size..]
  moves = months.map(month => move_of(state, month, group, kind))
  levels = chaining.group_levels(moves)
  points = List.filled_by(months.size, at => GroupPoint {
    month: months[at],
    index: number(levels[at].as_index()),
    year_change: year_change(levels[at], levels[..at]),
    products: if at == 0 { 0 } else { moves[at].products },
    estimated: at > 0 and moves[at].products == 0,
  })

  GroupIndex { points }
}

data OverallPoint is Json {
  month: YearMonth,
  index: RawJson,
  year_change: RawJson?,
  basket: YearMonth,
  estimated_weight: Int,
  estimated: Bool,
}

data OverallIndex is Json { points: List<OverallPoint> }

fn show_overall(_: Staff<Text>, request: Request, kind: Kind) -> OverallIndex {
  database.read(request, state => overall_index(state, kind))
}

fn overall_index(state: State, kind: Kind) -> OverallIndex {
  var points = List<OverallPoint>(), levels = List<Ratio>(), overall = Overall.start([])
  for month in closed_months(state) {
    (from, basket) = state.basket_in(month) else continue
    parts = basket.weights.map((group, weight) => {
      Part { group, weight, move: move_of(state, month, group, kind) }
    })

    var estimated_weight = 0
    if points.last() is some(previous) {
      if previous.basket != from { overall.link() }
      overall.add_month(parts)
      estimated_weight = parts.sum(part => if part.move.products == 0 { part.weight } else { 0 })
    } else {
      overall = Overall.start(parts)
    }

    points.push(OverallPoint {
      month,
      index: number(overall.level.as_index()),
      year_change: year_change(overall.level, levels),
      basket: from,
      estimated_weight,
      estimated: estimated_weight > 0,
    })

    levels.push(overall.level)
  }

  OverallIndex { points }
}

fn closed_months(state: State) -> List<YearMonth> {
  state.rounds.all().to_list().filter(((_, round)) => round is :closed).map(((month, _)) => month)
}

fn has_price(state: State, month: YearMonth, group: Str) -> Bool {
  for row in state.entries.all_with_key(it => it.group, (month, group)) {
    if row.value().price() is not none { return true }
  }

  false
}

fn move_of(state: State, month: YearMonth, group: Str, kind: Kind) -> Move {
  // There's no row for a group that had no reports that month.
  saved = state.group_changes.get((month, group)) else GroupChange {}
  (shown, products) = if kind.regular {
    (saved.mean, saved.products)
  } else {
    review.mean_with_sales(state, month, group)
  }

  Move { regular: saved.mean, shown, products }
}

// No month can be skipped, so a year is twelve points.
fn year_change(level: Ratio, earlier: [Ratio]) -> RawJson? {
  number(level.change_since(try earlier.get(earlier.size - 12)))
}

fn number(digits: Str) -> RawJson { RawJson.read_json(digits) else panic("a ratio is a number") }

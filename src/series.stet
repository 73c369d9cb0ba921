// The linked series that analysts read. It has only closed months, so a point never changes.
import error
import json { Json, RawJson }
import time { YearMonth }
import server/http { Request, Staff }
import server/verbs { Verbs }
import ./entries { Entry }
import ./linking { Chain, Sighting }
import ./prices { Cents, PackageSize }
import ./state { database, GroupChange, State, Unit }

pub fn add_routes(edit router: http.Router<Text>) { router.read("GET /products/:id/series", show) }

// What a month's index rests on. All but the first are estimates.
type Basis = observed | replacement | missing | not_collected

// The index is the only figure that's ever estimated. The price is there only if it was observed.
data Point is Json {
  month: YearMonth,
  index: RawJson,
  estimated: Bool,
  basis: Basis,
  estimated_from: Int?,  // how many similar products
  description: Text?,
  price_cents: Cents?,
  size: PackageSize?,
  on_sale: Bool?,
  unconfirmed: Bool?,
}

data Series is Json { product: Text, unit: Unit, points: List<Point> }

fn show(_: Staff<Text>, request: Request, id: Str) -> Series {
  database.read(request, state => series_of(state, id))
}

fn series_of(state: State, id: Str) -> Series {
  product = error.found(state.products.get(id))
  var points = List<Point>(), so_far: Chain? = none
  for (month, round) in state.rounds.all().to_list() {
    if round is :open or product.retired_from == month { break }
    entry = state.entries.get((month, id))
    seen = sighting_in(entry)

    // There's no row for a group that had no reports that month.
    group = state.group_changes.get((month, product.group)) else GroupChange {}
    chain = if so_far is some(earlier) {
      earlier.next(seen, group.mean)
    } else {
      Chain.start(seen else continue)
    }

    description = entry.map(found => product.description_of(found.version))
    points.push(point(month, chain, entry, description, group))
    so_far = chain
  }

  Series { product: id, unit: state.unit_of(product), points }
}

fn sighting_in(entry: Entry?) -> Sighting? {
  found = try entry
  Sighting { version: found.version, price: try found.price() }
}

fn point(
  month: YearMonth,
  chain: Chain,
  entry: Entry?,
  description: Text?,
  group: GroupChange,
) -> Point {
  price = entry?.price()
  Point {
    month,
    index: RawJson.read_json(chain.level.rounded()) else panic("a level is a number"),
    estimated: chain.is_estimate,
    basis: basis(chain.is_estimate, was_visited: entry is not none, was_priced: price is not none),
    estimated_from: if chain.is_estimate { group.products } else { none },
    description,
    price_cents: price?.cents,
    size: price?.size,
    on_sale: price?.on_sale,
    unconfirmed: if price is none { none } else { entry?.is_unconfirmed() },
  }
}

table basis(is_estimate: Bool, was_visited: Bool, was_priced: Bool) -> Basis {
  false | _     | _     => :observed
  true  | _     | true  => :replacement
  true  | true  | false => :missing
  true  | false | false => :not_collected
}

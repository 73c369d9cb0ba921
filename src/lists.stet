// Each shop's list of products for a round, and who has claimed it.
import error
import json { Json }
import time { YearMonth }
import server/http { Request, Response, SignedIn }
import server/verbs { Verbs }
import ./holds
import ./paging { Page, Wanted }
import ./roles
import ./state { database, State, Unit }

pub fn add_routes(edit router: http.Router<Text>) {
  router.read("GET /rounds/:month/lists", list_all)
  router.read("GET /rounds/:month/lists/:shop", show)
  router.write("POST /rounds/:month/lists/:shop/claim", claim_list)
  router.write("DELETE /rounds/:month/lists/:shop/claim", release)
}

pub data Summary is Json {
  shop: Text,
  name: Text,
  address: Text,
  products: Int,
  reported: Int,
  claimed_by: Text?,
  claimed_until: Moment?,
}

// A list has no prices, so that a collector has to read each from the shelf.
pub data Item is Json {
  product: Text,
  description: Text,
  unit: Unit,
  reported: Bool,
  needs_replacement: Bool,
}

pub data ListView is Json { list: Summary, items: List<Item> }

pub fn summary(state: State, month: YearMonth, shop: Str, now: Moment) -> Summary {
  found = error.found(state.shops.get(shop))
  hold = state.list_holds.get((month, shop))
  claimed_by = holds.holder(hold, now)
  Summary {
    shop,
    name: found.name,
    address: found.address,
    products: state.products.count_by(it => it.shop, shop),
    reported: state.entries.count_by(it => it.shop, (month, shop)),
    claimed_by,
    claimed_until: if claimed_by is none { none } else { hold?.until },
  }
}

fn list_all(
  _: SignedIn<Text>,
  request: Request,
  month: YearMonth,
  wanted: Wanted,
) -> Page<Summary> {
  now = Clock.now()
  database.read(request, state => {
    state.check_open(month)
    page = state.shops.all()
      .page(wanted.from, wanted.limit, (shop, _) => summary(state, month, shop, now))
    Page { items: page.items, next: page.next }
  })
}

fn show(_: SignedIn<Text>, request: Request, month: YearMonth, shop: Str) -> ListView {
  now = Clock.now()
  database.read(request, state => view(state, month, shop, now))
}

// privacy.stet proves that this doesn't depend on any price.
pub fn view(state: State, month: YearMonth, shop: Str, now: Moment) -> ListView {
  state.check_open(month)
  products = state.products.all_with_key(it => it.shop, shop).to_list()
  items = products.map(((id, product)) => Item {
    product: id,
    description: product.description(),
    unit: state.unit_of(product),
    reported: state.entries.has((month, id)),
    needs_replacement: product.needs_replacement(),
  })

  ListView { list: summary(state, month, shop, now), items }
}

fn claim_list(caller: SignedIn<Text>, request: Request, month: YearMonth, shop: Str) -> Response {
  database.write(request, caller, (state, tx) => {
    state.check_open(month)
    _ = error.found(state.shops.get(shop))
    hold = holds.take_or_renew(state.list_holds.get((month, shop)), tx.user_id, tx.now)
    state.list_holds.put((month, shop), hold)
    http.json_of(200, summary(state, month, shop, tx.now))
  })
}

// An analyst can release anyone's claim.
fn release(caller: SignedIn<Text>, request: Request, month: YearMonth, shop: Str) -> Response {
  database.write(request, caller, (state, tx) => {
    state.check_open(month)
    hold = error.found(state.list_holds.get((month, shop)))
    if not roles.is_analyst(tx.role) { holds.check_held(hold, tx.user_id, tx.now) }
    state.list_holds.remove((month, shop))
    http.empty(204)
  })
}

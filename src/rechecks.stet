// Second visits, to check a surprising price.
import json { Json }
import time { YearMonth }
import server/http { Request, SignedIn }
import server/verbs { Verbs }
import ./entries { Entry }
import ./paging { Page, Wanted }
import ./roles
import ./state { database, State, Unit }

pub fn add_routes(edit router: http.Router<Text>) {
  router.read("GET /rounds/:month/rechecks", list)
}

// The second collector isn't told the first price, so they can't just agree with it.
data RecheckView is Json {
  product: Text,
  description: Text,
  unit: Unit,
  shop: Text,
  shop_name: Text,
  address: Text,
}

fn view(state: State, product: Str, entry: Entry) -> RecheckView {
  tracked = state.products.get(product) else panic("a product is never removed")
  shop = state.shops.get(entry.shop) else panic("a shop is never removed")
  RecheckView {
    product,
    description: tracked.description,
    unit: state.unit_of(tracked),
    shop: entry.shop,
    shop_name: shop.name,
    address: shop.address,
  }
}

// A collector is offered the rechecks of other people's reports, and an analyst sees them all.
fn list(
  caller: SignedIn<Text>,
  request: Request,
  month: YearMonth,
  wanted: Wanted,
) -> Page<RecheckView> {
  database.read(request, state => {
    state.check_open(month)
    rows = state.entries.all_with_key(it => it.recheck_due, month)
    page = rows.page(wanted.from, wanted.limit, ((_, product), entry) => {
      if entry.first.collector == caller.id and not roles.is_analyst(caller.role) { return none }
      view(state, product, entry)
    })

    Page { items: page.items, next: page.next }
  })
}

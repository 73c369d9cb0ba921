// Replacing a product that has gone from the shelf.
import error
import json { Json }
import time { YearMonth }
import server/http { Created, Reply, Request, Response, SignedIn, Staff }
import server/verbs { Verbs }
import ./catalog { ProductView }
import ./holds
import ./labels { Label }
import ./paging { Page, Wanted }
import ./state { database }

pub fn add_routes(edit router: http.Router<Text>) {
  router.read("GET /replacements", list_requests)
  router.write("POST /rounds/:month/replacements/:product", choose)
}

// Collectors find these requests on their shop's list.
fn list_requests(_: Staff<Text>, request: Request, wanted: Wanted) -> Page<ProductView> {
  database.read(request, state => {
    rows = state.products.all_by(it => it.replacement_due)
    page = rows.page(wanted.from, wanted.limit, (id, product) => catalog.product_view(id, product))
    Page { items: page.items, next: page.next }
  })
}

data Choice is Json { description: Label }

// The product's next report is about the replacement.
fn choose(
  caller: SignedIn<Text>,
  request: Request,
  month: YearMonth,
  product: Str,
  choice: Choice,
) -> Response {
  database.write(request, caller, (state, tx) => {
    state.check_open(month)
    var tracked = error.found(state.products.get(product))
    tracked.check_followed()
    holds.check_held(state.list_holds.get((month, tracked.shop)), tx.user_id, tx.now)
    tracked.replace(choice.description)
    state.products.put(product, tracked)
    Created(catalog.product_view(product, tracked)).respond()
  })
}

// The routes for what the team follows: shops, groups of similar products, and the products.
import error
import json { Json }
import time { YearMonth }
import server/http { Created, Reply, Request, Response, SignedIn, Staff }
import server/verbs { Verbs }
import ./labels { Label }
import ./paging { Page, Wanted }
import ./products { Product }
import ./state { database, Group, Shop, State, Unit }

pub fn add_routes(edit router: http.Router<Text>) {
  router.write("POST /shops", add_shop)
  router.read("GET /shops", list_shops)
  router.write("POST /groups", add_group)
  router.read("GET /groups", list_groups)
  router.write("POST /products", add_product)
  router.read("GET /products", list_products)
  router.write("POST /products/:id/retire", retire)
  router.write("POST /products/:id/move", move)
}

// A shop's list is sent whole, and each report is compared with its whole group.
const max_products_together = 2_000

data NewShop is Json { name: Label, address: Label }
data ShopView is Json { id: Text, name: Text, address: Text }

fn add_shop(caller: Staff<Text>, request: Request, new: NewShop) -> Response {
  database.write(request, caller, (state, tx) => {
    id = tx.new_id()
    state.shops.insert(id, Shop { name: new.name, address: new.address })
    Created(ShopView { id, name: new.name, address: new.address }).respond()
  })
}

fn list_shops(_: SignedIn<Text>, request: Request, wanted: Wanted) -> Page<ShopView> {
  database.read(request, state => {
    page = state.shops.all().page(wanted.from, wanted.limit, (id, shop) => {
      ShopView { id, name: shop.name, address: shop.address }
    })

    Page { items: page.items, next: page.next }
  })
}

data NewGroup is Json { name: Label, unit: Unit }
data GroupView is Json { id: Text, name: Text, unit: Unit }

fn add_group(caller: Staff<Text>, request: Request, new: NewGroup) -> Response {
  database.write(request, caller, (state, tx) => {
    id = tx.new_id()
    state.groups.insert(id, Group { name: new.name, unit: new.unit })
    Created(GroupView { id, name: new.name, unit: new.unit }).respond()
  })
}

fn list_groups(_: Staff<Text>, request: Request, wanted: Wanted) -> Page<GroupView> {
  database.read(request, state => {
    page = state.groups.all().page(wanted.from, wanted.limit, (id, group) => {
      GroupView { id, name: group.name, unit: group.unit }
    })

    Page { items: page.items, next: page.next }
  })
}

data NewProduct is Json { shop: Text, group: Text, description: Label }

pub data ProductView is Json {
  id: Text,
  shop: Text,
  group: Text,
  description: Text,
  absences: Int,
  needs_replacement: Bool,
  retired_from: YearMonth?,
}

pub fn product_view(id: Str, product: Product) -> ProductView {
  ProductView {
    id,
    shop: product.shop,
    group: product.group,
    description: product.description(),
    absences: product.absences,
    needs_replacement: product.needs_replacement(),
    retired_from: product.retired_from,
  }
}

fn add_product(caller: Staff<Text>, request: Request, new: NewProduct) -> Response {
  database.write(request, caller, (state, tx) => {
    error.check(state.shops.has(new.shop), "There is no such shop.", code: "unknown_shop")
    error.check(state.groups.has(new.group), "There is no such group.", code: "unknown_group")
    check_room(state.products.count_by(it => it.shop, new.shop))
    check_room(state.products.count_by(it => it.group, new.group))

    id = tx.new_id()
    product = Product { shop: new.shop, group: new.group, descriptions: [new.description] }
    state.products.insert(id, product)
    Created(product_view(id, product)).respond()
  })
}

fn check_room(followed: Int) {
  if followed >= max_products_together {
    fail error.conflict(
      "A shop or a group can have {max_products_together} products.",
      code: "too_many_products",
    )
  }
}

fn list_products(_: Staff<Text>, request: Request, wanted: Wanted) -> Page<ProductView> {
  database.read(request, state => {
    page = state.products.all()
      .page(wanted.from, wanted.limit, (id, product) => product_view(id, product))
    Page { items: page.items, next: page.next }
  })
}

// Takes a product off the lists, as when its shop has closed. Its reports and its series are kept.
fn retire(caller: Staff<Text>, request: Request, id: Str) -> Response {
  database.write(request, caller, (state, tx) => {
    var product = error.found(state.products.get(id))
    product.check_followed()
    month = first_unclosed_month(state, tx.now)
    if state.entries.has((month, id)) { fail already_reported() }

    product.retired_from = month
    state.products.put(id, product)
    http.json_of(200, product_view(id, product))
  })
}

fn already_reported() -> error.Error {
  error.conflict("It has a report in the open round. Close that first.", code: "already_reported")
}

fn first_unclosed_month(state: State, now: Moment) -> YearMonth {
  match state.latest_round() {
    none => time.date(now).year_month()
    some((month, :open)) => month
    some((month, :closed)) => month.plus_months(1) else panic("no round is far in the future")
  }
}

data Destination is Json { group: Text }

// Files a product under another group, for every month that isn't closed. Its series goes on.
fn move(caller: Staff<Text>, request: Request, id: Str, to: Destination) -> Response {
  database.write(request, caller, (state, _) => {
    http.json_of(200, product_view(id, save_move(edit state, id, to.group)))
  })
}

fn save_move(edit state: State, id: Str, group: Str) -> Product {
  claim succeeds == can_move(old state, id, group)
  claim if succeeds { result.group == group and state.products.row(id) == result }

  // Nothing changes but its group: no other product, and no report, mean or basket.
  claim if succeeds {
    (old state).products.row(id) is some(was)
      and result == Product { ..was, group, earlier_groups: result.earlier_groups }
  }

  claim state.products.differs_only_at(old state.products, id)
  claim identical(state, State { ..old state, products: state.products })

  var product = error.found(state.products.get(id))
  error.check(state.groups.has(group), "There is no such group.", code: "unknown_group")
  product.check_followed()
  if product.group == group { return product }
  if state.groups.get(group)?.unit != state.unit_of(product) {
    fail error.conflict("That group has another unit.", code: "different_unit")
  }

  if state.is_reported_in_open_round(id) { fail already_reported() }
  check_room(state.products.count_by(it => it.group, group))

  product.move_to(group, state.last_closed_month())
  state.products.put(id, product)
  product
}

spec fn can_move(state: State, id: Str, group: Str) -> Bool {
  product = state.products.row(id) else return false
  joined = state.groups.row(group) else return false
  if product.retired_from is not none { return false }
  if product.group == group { return true }
  state.groups.row(product.group)?.unit == joined.unit
    and state.products.rows_with(it => it.group, group).size() < 2_000
    and every (month, round) in state.rounds.entries() {
      round is :closed or state.entries.row((month, id)) is none
    }
}

// The steps that the scenes share. A scene runs the real server on a simulated network, disk and
// clock, which starts on 2027-03-01.
import json
import server/scenarios { Reply, TestClient, anonymous, as_user }
import ./figures { figures }
import ./main

pub fn with_server(scene: fn()) {
  scenarios.run(main.main, settings: ["ADMIN_NAME=boss", "ADMIN_PASSWORD=boss password"], scene)
}

pub fn log_in(name: Str) -> TestClient {
  as_user(name)
    .with_login(anonymous().post("/login", "name={name}&password={name}+password", :form))
}

pub fn add_person(by: TestClient, name: Str, role: Str) -> Reply {
  person = json.object().put("name", name).put("password", "{name} password").put("role", role)
  by.post("/people", person.finish())
}

pub fn hire(boss: TestClient, name: Str, role: Str = "collector") -> TestClient {
  expect add_person(boss, name, role).status() == 201
  log_in(name)
}

// A shop, a group that's measured in grams, the admin and two collectors.
pub data Team { boss: TestClient, ann: TestClient, bob: TestClient, shop: Text, group: Text }

pub fn Team.new() -> Team {
  boss = log_in("boss")
  Team {
    boss,
    ann: hire(boss, "ann"),
    bob: hire(boss, "bob"),
    shop: boss.post("/shops", `{"name":"Corner Shop","address":"1 High Street"}`).text_at("id"),
    group: boss.post("/groups", `{"name":"Coffee","unit":"g"}`).text_at("id"),
  }
}

pub fn Team.add_product(self, description: Str) -> Reply {
  product = json.object().put("shop", @shop).put("group", @group).put("description", description)
  @boss.post("/products", product.finish())
}

// Adds a product, and returns its id.
pub fn Team.track(self, description: Str) -> Text { @add_product(description).text_at("id") }

// Adds another group, and returns its id.
pub fn Team.add_group(self, name: Str) -> Text {
  @boss.post("/groups", json.object().put("name", name).put("unit", "g").finish()).text_at("id")
}

pub fn Team.move(self, product: Str, group: Str) -> Reply {
  @boss.post("/products/{product}/move", json.object().put("group", group).finish())
}

// Posts a basket, with a weight for each group.
pub fn Team.weigh(self, from: Str, weights: [(Text, Int)]) -> Reply {
  basket = json.object().put("from", from).put("weights", Map.of_pairs(weights))
  @boss.post("/baskets", basket.finish())
}

pub fn is_refused(reply: Reply, status: Int, code: Str) -> Bool {
  reply.status() == status and reply.text_at("error") == code
}

pub fn Team.try_open(self, month: Str) -> Reply {
  @boss.post("/rounds", json.object().put("month", month).finish())
}

pub fn Team.close(self, month: Str) -> Reply { @boss.post("/rounds/{month}/close", "") }

pub fn Team.list_path(self, month: Str) -> Text { "/rounds/{month}/lists/{@shop}" }

pub fn Team.claim_list(self, by: TestClient, month: Str) -> Reply {
  by.post("{@list_path(month)}/claim", "")
}

// Opens a round, in which Ann claims the shop's list.
pub fn Team.begin(self, month: Str) {
  expect @try_open(month).status() == 201
  expect @claim_list(@ann, month).status() == 200
}

pub fn Team.force_close(self, month: Str) {
  expect @boss.post("/rounds/{month}/close?force=true", "").status() == 200
}

pub const missing = `{"missing":true}`

pub fn priced(cents: Int, size: Int = 500, on_sale: Bool = false) -> Text {
  json.object().put("price_cents", cents).put("size", size).put("on_sale", on_sale).finish()
}

pub fn priced_alike(count: Size, cents: Int) -> List<Text> { List.filled(count, priced(cents)) }

// Ann reports on a product.
pub fn Team.report(self, month: Str, product: Str, body: Str) -> Reply {
  @ann.post("/rounds/{month}/reports/{product}", body)
}

// Opens a round, and has Ann send one report for each product.
pub fn Team.collect(self, month: Str, products: [Text], reports: [Text]) {
  @begin(month)
  for at, product in products { expect @report(month, product, reports[at]).status() == 201 }
}

pub fn Team.run_round(self, month: Str, products: [Text], reports: [Text]) {
  @collect(month, products, reports)
  expect @close(month).status() == 200
}

// Tracks products that each cost 1,000 cents for 500 g in January 2026, and closes that round.
pub fn Team.track_since_january(self, count: Size) -> List<Text> {
  products = List.filled_by(count, number => @track("Coffee {number}"))
  @run_round("2026-01", products, products.map(_ => priced(1_000)))
  products
}

// Bob claims a recheck and reports on it.
pub fn Team.recheck(self, month: Str, product: Str, body: Str) {
  expect @bob.post("/rounds/{month}/rechecks/{product}/claim", "").status() == 200
  expect @bob.post("/rounds/{month}/rechecks/{product}/report", body).status() == 201
}

// Ann names a replacement for a product.
pub fn Team.replace(self, month: Str, product: Str, description: Str) -> Reply {
  choice = json.object().put("description", description).finish()
  @ann.post("/rounds/{month}/replacements/{product}", choice)
}

// Returns the products whose rechecks someone is offered.
pub fn offered(to: TestClient, month: Str = "2026-02") -> List<Text> {
  page = to.get("/rounds/{month}/rechecks")
  var products = List<Text>()
  for at in 0..page.int_at("items.size") { products.push(page.text_at("items.{at}.product")) }
  products
}

// Bob finds what Ann did in each recheck that's due, and then the round is closed.
pub fn Team.confirm_and_close(self, month: Str, products: [Text], reports: [Text]) {
  for at, product in products {
    if offered(@bob, month).has(product) { @recheck(month, product, reports[at]) }
  }

  expect @close(month).status() == 200
}

pub fn Team.index_path(self) -> Text { "/groups/{@group}/index" }

// Reads a series or an index, and writes it in short.
pub fn Team.figures(self, path: Str) -> Text { figures(@boss.get(path).body) }

// Reads one whole number from each point of a series or an index.
pub fn Team.column(self, path: Str, field: Str) -> List<Int> {
  reply = @boss.get(path)
  var found = List<Int>()
  for at in 0..reply.int_at("points.size") { found.push(reply.int_at("points.{at}.{field}")) }
  found
}

// Second visits, to check a surprising price.
import error
import json { Json }
import time { YearMonth }
import server/http { Created, Reply, Request, Response, SignedIn }
import server/verbs { Verbs }
import ./entries { Entry, Report }
import ./group_screening
import ./holds
import ./paging { Page, Wanted }
import ./reports { NewReport }
import ./roles
import ./state { database, State, Unit }

pub fn add_routes(edit router: http.Router<Text>) {
  router.read("GET /rounds/:month/rechecks", list)
  router.write("POST /rounds/:month/rechecks/:product", ask_for)
  router.write("POST /rounds/:month/rechecks/:product/claim", claim_recheck)
  router.write("DELETE /rounds/:month/rechecks/:product/claim", release)
  router.write("POST /rounds/:month/rechecks/:product/report", report)
}

// The second collector isn't told the first price, so they can't just agree with it.
pub data RecheckView is Json {
  product: Text,
  description: Text,
  unit: Unit,
  shop: Text,
  shop_name: Text,
  address: Text,
  claimed_by: Text?,
  claimed_until: Moment?,
}

pub fn view(state: State, product: Str, entry: Entry, now: Moment) -> RecheckView {
  tracked = state.known_product(product)
  shop = state.shops.get(entry.shop) else panic("a shop is never removed")
  claimed_by = holds.holder(entry.recheck_hold, now)
  RecheckView {
    product,
    description: tracked.description_of(entry.version),
    unit: state.unit_of(tracked),
    shop: entry.shop,
    shop_name: shop.name,
    address: shop.address,
    claimed_by,
    claimed_until: if claimed_by is none { none } else { entry.recheck_hold?.until },
  }
}

// A collector is offered the rechecks of other people's reports, and an analyst sees them all.
fn list(
  caller: SignedIn<Text>,
  request: Request,
  month: YearMonth,
  wanted: Wanted,
) -> Page<RecheckView> {
  now = Clock.now()
  database.read(request, state => {
    state.check_open(month)
    rows = state.entries.all_with_key(it => it.recheck_due, month)
    page = rows.page(wanted.from, wanted.limit, ((_, product), entry) => {
      if entry.first.collector == caller.id and not roles.is_analyst(caller.role) { return none }
      view(state, product, entry, now)
    })

    Page { items: page.items, next: page.next }
  })
}

fn find_entry(state: State, month: YearMonth, product: Str) -> Entry {
  state.check_open(month)
  error.found(state.entries.get((month, product)))
}

fn check_due(entry: Entry) {
  if not entry.needs_recheck() {
    fail error.conflict("No recheck is due.", code: "no_recheck")
  }
}

// A report can't be edited, so this is how a slip that isn't an outlier gets put right.
fn ask_for(caller: SignedIn<Text>, request: Request, month: YearMonth, product: Str) -> Response {
  database.write(request, caller, (state, tx) => {
    var entry = find_entry(state, month, product)
    if entry.first.collector != tx.user_id and not roles.is_analyst(tx.role) {
      fail error.forbidden()
    }

    if entry.second is not none {
      fail error.conflict("That report has been rechecked.", code: "already_rechecked")
    }

    entry.is_recheck_pinned = true
    group_screening.save(edit state, month, product, entry)
    Created(view(state, product, entry, tx.now)).respond()
  })
}

fn claim_recheck(
  caller: SignedIn<Text>,
  request: Request,
  month: YearMonth,
  product: Str,
) -> Response {
  database.write(request, caller, (state, tx) => {
    var entry = find_entry(state, month, product)
    check_due(entry)
    check_not_own(entry, tx.user_id)
    entry.recheck_hold = holds.take_or_renew(entry.recheck_hold, tx.user_id, tx.now)
    entry.is_recheck_pinned = true
    group_screening.save(edit state, month, product, entry)
    http.json_of(200, view(state, product, entry, tx.now))
  })
}

fn check_not_own(entry: Entry, collector: Str) {
  if entry.first.collector == collector {
    fail error.new(403, "You can't recheck your own report.", code: "own_report")
  }
}

fn release(caller: SignedIn<Text>, request: Request, month: YearMonth, product: Str) -> Response {
  database.write(request, caller, (state, tx) => {
    var entry = find_entry(state, month, product)
    hold = error.found(entry.recheck_hold)
    if not roles.is_analyst(tx.role) { holds.check_held(hold, tx.user_id, tx.now) }
    entry.recheck_hold = none
    group_screening.save(edit state, month, product, entry)
    http.empty(204)
  })
}

fn report(
  caller: SignedIn<Text>,
  request: Request,
  month: YearMonth,
  product: Str,
  new: NewReport,
) -> Response {
  claim before save_second(_, in_month, of_product, second) {
    in_month == month and of_product == product and new.says(second.price)
  }

  claim never uses group_screening.save except [save_second]

  price = new.price()
  database.write(request, caller, (state, tx) => {
    second = Report { collector: tx.user_id, at: tx.now, price }
    save_second(edit state, month, product, second)
    Created(reports.report_view(second)).respond()
  })
}

fn save_second(edit state: State, month: YearMonth, product: Str, second: Report) {
  claim if succeeds { state.entries.row((month, product))?.second == second }

  // It's accepted whenever it's due, and comes from the recheck's holder.
  claim succeeds == is_second_due(old state, month, product, second)

  // A price that's an outlier, now or after later reports, is confirmed just if both collectors
  // reported the same in every respect.
  claim if succeeds and state.entries.row((month, product)) is some(saved) {
    Entry { ..saved, is_outlier: true }.confirmed_price()
      == if saved.first.price == second.price { second.price } else { none }
  }

  var entry = find_entry(state, month, product)
  check_due(entry)
  check_not_own(entry, second.collector)
  holds.check_held(entry.recheck_hold, second.collector, second.at)

  entry.finish_recheck(second)
  group_screening.save(edit state, month, product, entry)

  // Finding the product ends its run of absences. Missing it again doesn't count twice.
  var tracked = state.known_product(product)
  if second.price is not none and entry.version == tracked.version() {
    tracked.note_visit(was_found: true)
    state.products.put(product, tracked)
  }
}

spec fn is_second_due(state: State, month: YearMonth, product: Str, second: Report) -> Bool {
  state.rounds.row(month) == :open
    and state.entries.row((month, product)) is some(entry)
    and entry.second is none
    and (entry.is_outlier or entry.is_recheck_pinned)
    and entry.first.collector != second.collector
    and entry.recheck_hold is some(hold)
    and hold.collector == second.collector
    and second.at < hold.until
}

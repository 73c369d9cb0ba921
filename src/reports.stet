// Collectors' reports of prices and missing products.
import error
import json { Json }
import time { YearMonth }
import server/http { Created, Reply, Request, Response, SignedIn, Staff }
import server/verbs { Verbs }
import ./baselines
import ./entries { Entry, Report }
import ./group_screening
import ./holds
import ./paging { Page, Wanted }
import ./prices { Cents, PackageSize, Price }
import ./state { database, State }

pub fn add_routes(edit router: http.Router<Text>) {
  router.write("POST /rounds/:month/reports/:product", report)
  router.read("GET /products/:id/reports", history)
}

// A price always comes with its size. If that could be left out, nobody would notice it shrink.
pub data NewReport is Json {
  price_cents: Cents?,
  size: PackageSize?,
  on_sale: Bool = false,
  missing: Bool = false,
}

// Whether `price` is just what was sent, with nothing added or left out.
pub spec fn NewReport.says(self, price: Price?) -> Bool {
  @missing == (price is none)
    and @price_cents == price?.cents
    and @size == price?.size
    and @on_sale == (price?.on_sale == true)
}

// Returns none if the product was missing.
pub fn NewReport.price(self) -> Price? {
  claim if succeeds { @says(result) }
  claim if @missing {
    succeeds == (@price_cents is none and @size is none and not @on_sale)
  } else {
    succeeds == (@price_cents is not none and @size is not none)
  }

  if @missing {
    has_no_price = @price_cents is none and @size is none and not @on_sale
    error.check(has_no_price, "A missing product has no price, size or sale.")
    return none
  }

  Price {
    cents: error.check_field(
      "price_cents",
      @price_cents,
      "is needed unless the product is missing",
    ),
    size: error.check_field("size", @size, "is needed unless the product is missing"),
    on_sale: @on_sale,
  }
}

pub data ReportView is Json {
  collector: Text,
  at: Moment,
  missing: Bool,
  price_cents: Cents?,
  size: PackageSize?,
  on_sale: Bool?,
}

pub fn report_view(seen: Report) -> ReportView {
  claim result.collector == seen.collector and result.missing == (seen.price is none)
  claim result.price_cents == seen.price?.cents and result.size == seen.price?.size
  claim result.on_sale == seen.price?.on_sale

  ReportView {
    collector: seen.collector,
    at: seen.at,
    missing: seen.price is none,
    price_cents: seen.price?.cents,
    size: seen.price?.size,
    on_sale: seen.price?.on_sale,
  }
}

fn report(
  caller: SignedIn<Text>,
  request: Request,
  month: YearMonth,
  product: Str,
  new: NewReport,
) -> Response {
  claim before save_first(_, in_month, of_product, first) {
    in_month == month and of_product == product and new.says(first.price)
  }

  claim never uses group_screening.save except [save_first]

  price = new.price()
  database.write(request, caller, (state, tx) => {
    first = Report { collector: tx.user_id, at: tx.now, price }
    save_first(edit state, month, product, first)
    Created(report_view(first)).respond()
  })
}

fn save_first(edit state: State, month: YearMonth, product: Str, first: Report) {
  claim if succeeds { state.entries.row((month, product))?.first == first }

  // It's accepted whenever it's due, and comes from the list's holder.
  claim succeeds == is_first_due(old state, month, product, first)

  // An absence counts once, and a price ends a run of them.
  claim if succeeds and (old state).products.row(product) is some(was) {
    state.products.row(product)?.absences == if first.price is none { was.absences + 1 } else { 0 }
  }

  state.check_open(month)
  var tracked = error.found(state.products.get(product))
  tracked.check_followed()
  holds.check_held(state.list_holds.get((month, tracked.shop)), first.collector, first.at)
  if state.entries.has((month, product)) {
    fail error.conflict("That product has been reported this month.", code: "already_reported")
  }

  version = tracked.version()
  baseline = baselines.find(state, month, product, version, tracked.group)
  entry = Entry { shop: tracked.shop, group: tracked.group, version, baseline, first }
  group_screening.save(edit state, month, product, entry)
  tracked.note_visit(was_found: first.price is not none)
  state.products.put(product, tracked)
}

spec fn is_first_due(state: State, month: YearMonth, product: Str, first: Report) -> Bool {
  state.rounds.row(month) == :open
    and state.entries.row((month, product)) is none
    and state.products.row(product) is some(tracked)
    and tracked.retired_from is none
    and state.list_holds.row((month, tracked.shop)) is some(hold)
    and hold.collector == first.collector
    and first.at < hold.until
}

data EntryView is Json {
  month: YearMonth,
  description: Text,
  first: ReportView,
  second: ReportView?,
  outlier: Bool,
  unconfirmed: Bool,
}

fn history(_: Staff<Text>, request: Request, id: Str, wanted: Wanted) -> Page<EntryView> {
  database.read(request, state => {
    product = error.found(state.products.get(id))
    rows = state.entries.all_with_key(it => it.product, id)
    page = rows.page(wanted.from, wanted.limit, ((month, _), entry) => {
      EntryView {
        month,
        description: product.description_of(entry.version),
        first: report_view(entry.first),
        second: entry.second.map(second => report_view(second)),
        outlier: entry.is_outlier,
        unconfirmed: entry.is_unconfirmed(),
      }
    })

    Page { items: page.items, next: page.next }
  })
}

// The stored data, and the list of rules that every change to it has to follow.
import error
import json { Json }
import time { YearMonth }
import server/saved_state { Tx }
import server/store
import ./entries { Entry }
import ./holds { Hold }
import ./labels { Label }
import ./legacy
import ./prices { Change }
import ./products { Product }
import ./rules
import ./screening { Median }

pub data Shop { name: Label, address: Label }

pub type Unit = g | ml | m | piece
pub Unit is Json

// Similar products, whose packages are all measured in one unit.
pub data Group { name: Label, unit: Unit }

// These leave out the products that are retired.
pub data ProductIndexes {
  shop: store.Index<Text>,
  group: store.Index<Text>,
  replacement_due: store.Index<Text>,
}

pub ProductIndexes is store.Indexes<Text, Product> {
  fn add_keys(edit self, _id: Text, product: Product) {
    if product.retired_from is not none { return }
    @shop.add(product.shop)
    @group.add(product.group)
    if product.needs_replacement() { @replacement_due.add(product.shop) }
  }
}

// Rounds go month by month, and only the latest can be open.
pub type Round = open | closed
pub Round is Json

pub data EntryIndexes {
  product: store.Index<Text>,
  shop: store.Index<(YearMonth, Text)>,
  group: store.Index<(YearMonth, Text)>,
  recheck_due: store.Index<YearMonth>,
}

pub EntryIndexes is store.Indexes<(YearMonth, Text), Entry> {
  fn add_keys(edit self, key: (YearMonth, Text), entry: Entry) {
    (month, product) = key
    @product.add(product)
    @shop.add((month, entry.shop))
    @group.add((month, entry.group))
    if entry.needs_recheck() { @recheck_due.add(month) }
  }
}

// by month and product
pub type Entries = store.Table<(YearMonth, Text), Entry, store.InMemory, EntryIndexes>

// How a group changed in a month. Gaps are estimated by the mean, which is of its regular prices,
// and changes are screened by the median.
pub data GroupChange {
  mean: Change = prices.no_change,
  products: Size = 0,  // in the mean
  median: Median = screening.steady,
}

pub type Weight = Int where 1 <= it <= 1_000_000

// by group
pub type Weights = Map<Text, Weight> where 1 <= it.size <= 1_000, "must have 1 to 1,000 groups"

pub data Basket { weights: Weights }

pub type State {
  pub shops: store.Table<Text, Shop> = store.Table(),
  pub groups: store.Table<Text, Group> = store.Table(),
  pub products: store.Table<Text, Product, store.InMemory, ProductIndexes> = store.Table(),
  pub rounds: store.Table<YearMonth, Round> = store.Table(),
  pub list_holds: store.Table<(YearMonth, Text), Hold> = store.Table(),  // by month and shop
  pub entries: Entries = store.Table(),

  // by month and group
  pub group_changes: store.Table<(YearMonth, Text), GroupChange> = store.Table(),

  pub baskets: store.Table<YearMonth, Basket> = store.Table(),  // by the month that each begins

  // These are only for old data (see legacy.stet).
  // the first month that release 3 or a later one closed
  pub regular_linking_from: YearMonth? = none,
  pub move_rules_from: YearMonth? = none,  // the same for release 6
}

pub State is store.Tables

pub const database = saved_state.Database<State>.new()

// For an id that came from a stored row.
pub fn State.known_product(self, id: Str) -> Product {
  @products.get(id) else panic("a product is never removed")
}

pub fn State.unit_of(self, product: Product) -> Unit {
  @groups.get(product.group)?.unit else panic("a group is never removed")
}

pub fn State.latest_round(self) -> (YearMonth, Round)? {
  @rounds.all().reversed().limit(1).to_list().first()
}

pub fn State.closed_months(self) -> List<YearMonth> {
  @rounds.all().to_list().filter(((_, round)) => round is :closed).map(((month, _)) => month)
}

pub fn State.last_closed_month(self) -> YearMonth? {
  @rounds.all().to_list().last_where(((_, round)) => round is :closed)?.0
}

pub fn State.is_reported_in_open_round(self, product: Str) -> Bool {
  @rounds.all().to_list().any(((month, round)) => round is :open and @entries.has((month, product)))
}

// There's no row for a group that had no reports that month.
pub fn State.group_change(self, month: YearMonth, group: Str) -> GroupChange {
  @group_changes.get((month, group)) else GroupChange {}
}

pub fn State.check_open(self, month: YearMonth) {
  if error.found(@rounds.get(month)) is :closed {
    fail error.conflict("That round is closed.", code: "round_closed")
  }
}

pub fn State.is_after_closed_rounds(self, month: YearMonth) -> Bool {
  @rounds.all().to_list().all(((other, round)) => round is :open or other < month)
}

// Returns the basket that applies in a month, and the month that it began.
pub fn State.basket_in(self, month: YearMonth) -> (YearMonth, Basket)? {
  claim if result is some((from, basket)) { from <= month and @baskets.row(from) == basket }
  claim every other: YearMonth {
    if other <= month and @baskets.row(other) is not none {
      result is some((from, _)) and other <= from
    }
  }

  @baskets.all().through(month).reversed().limit(1).to_list().first()
}

// Any month will do until a basket applies to a closed one, which gives the overall index a point.
pub fn State.accepts_basket_from(self, month: YearMonth) -> Bool {
  claim result == not (@reaches_closed_month(month) and @has_overall_point())

  (earliest, _) = @baskets.all().limit(1).to_list().first() else return true
  @is_after_closed_rounds(month) or @is_after_closed_rounds(earliest)
}

// Whether `month` is closed, or is before one that is.
pub spec fn State.reaches_closed_month(self, month: YearMonth) -> Bool {
  any (other, round) in @rounds.entries() { round is :closed and month <= other }
}

pub spec fn State.has_overall_point(self) -> Bool {
  any (from, _) in @baskets.entries() { @reaches_closed_month(from) }
}

pub State is saved_state.Stored {
  keeps_members = true

  // Each is checked at every write, and is proved of every route. rules.stet has what each tests.
  fn rules(before: State, after: State, edit tx: Tx) {
    // A new field stops the build here, as a reminder to give it rules.
    State {
      shops: _,
      groups: _,
      products: _,
      rounds: _,
      list_holds: _,
      entries: _,
      group_changes: _,
      baskets: _,
      regular_linking_from: _,
      move_rules_from: _,
    } = after

    // ## Products, and their shops and groups
    kept_catalog_by_analyst = tx.keeps_rule(
      "only an analyst changes the catalog",
      rules.catalog_by_analyst(before, after, tx),
    )
    proved require kept_catalog_by_analyst

    kept_units_stay = tx.keeps_rule("a group keeps its unit", rules.units_stay(before, after))
    proved require kept_units_stay

    kept_history_stays = tx.keeps_rule(
      "a product keeps its shop and its earlier descriptions",
      rules.history_stays(before, after),
    )
    proved require kept_history_stays

    kept_replaced_when_due = tx.keeps_rule(
      "a product is replaced only after repeated absences",
      rules.replaced_when_due(before, after),
    )
    proved require kept_replaced_when_due

    kept_replaced_by_holder = tx.keeps_rule(
      "a replacement is named by whoever holds the product's list in the open round",
      rules.replaced_by_holder(before, after, tx),
    )
    proved require kept_replaced_by_holder

    kept_past_groups_stay = tx.keeps_rule(
      "a product keeps the group that it had in each closed month",
      rules.past_groups_stay(before, after),
    )
    proved require kept_past_groups_stay

    kept_moved_when_free = tx.keeps_rule(
      "a product is moved only within its unit, and not once it's retired or in this month's reports",
      rules.moved_when_free(before, after),
    )
    proved require kept_moved_when_free

    kept_retired_ahead = tx.keeps_rule(
      "a product is retired once, from a month that isn't closed and has no report on it",
      rules.retired_ahead(before, after),
    )
    proved require kept_retired_ahead

    // ## Rounds
    kept_opened_then_closed = tx.keeps_rule(
      "an analyst opens a round, and then closes it for good",
      rules.opened_then_closed(before, after, tx),
    )
    proved require kept_opened_then_closed

    kept_opened_last = tx.keeps_rule(
      "a round opens after the latest, once that's closed",
      rules.opened_last(before, after),
    )
    proved require kept_opened_last

    kept_only_open_figures_change = tx.keeps_rule(
      "only an open round's figures change",
      rules.only_open_figures_change(before, after),
    )
    proved require kept_only_open_figures_change

    kept_first_months = tx.keeps_rule(
      "a release's first month is recorded once, while its round is open",
      legacy.keeps_first_months(before, after),
    )
    proved require kept_first_months

    // ## Baskets
    kept_weighed_by_analyst =
      tx.keeps_rule("only an analyst changes a basket", rules.weighed_by_analyst(before, after, tx))
    proved require kept_weighed_by_analyst

    kept_weights_stay = tx.keeps_rule(
      "once the overall index has a point, closed months keep their baskets",
      rules.weights_stay(before, after),
    )
    proved require kept_weights_stay

    // ## Claims on lists and rechecks
    kept_claimed_fairly = tx.keeps_rule(
      "a claim is for whoever makes it, and lasts 48 hours",
      rules.claimed_fairly(before, after, tx),
    )
    proved require kept_claimed_fairly

    kept_lists_stay_held = tx.keeps_rule(
      "only an analyst can take a list from the collector who holds it",
      rules.lists_stay_held(before, after, tx),
    )
    proved require kept_lists_stay_held

    kept_rechecks_stay_held = tx.keeps_rule(
      "only an analyst can take a recheck from the collector who holds it",
      rules.rechecks_stay_held(before, after, tx),
    )
    proved require kept_rechecks_stay_held

    kept_recheck_held_by_another = tx.keeps_rule(
      "nobody claims the recheck of their own report",
      rules.recheck_held_by_another(before, after),
    )
    proved require kept_recheck_held_by_another

    // ## Reports
    kept_reports_stay =
      tx.keeps_rule("a report is never changed or removed", rules.reports_stay(before, after))
    proved require kept_reports_stay

    kept_tied_to_product = tx.keeps_rule(
      "an entry is about the version that was on the list",
      rules.tied_to_product(before, after),
    )
    proved require kept_tied_to_product

    kept_first_by_list_holder = tx.keeps_rule(
      "a first report comes from the collector who holds the list",
      rules.first_by_list_holder(before, after, tx),
    )
    proved require kept_first_by_list_holder

    kept_second_by_recheck_holder = tx.keeps_rule(
      "a second report comes from the collector who holds the recheck",
      rules.second_by_recheck_holder(before, after, tx),
    )
    proved require kept_second_by_recheck_holder
  }
}

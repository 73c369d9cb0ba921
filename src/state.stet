// The stored data, and the rules that every change to it has to follow.
import error
import json { Json }
import time { YearMonth }
import server/saved_state { Tx }
import server/store
import ./entries { Entry }
import ./holds { Hold }
import ./labels { Label }
import ./legacy
import ./prices { Change }
import ./products { Product }
import ./roles
import ./screening { Norm }

pub data Shop { name: Label, address: Label }

pub type Unit = g | ml | m | piece
pub Unit is Json

// Similar products, whose packages are all measured in one unit.
pub data Group { name: Label, unit: Unit }

// These leave out the products that are retired.
pub data ProductIndexes {
  shop: store.Index<Text>,
  group: store.Index<Text>,
  replacement_due: store.Index<Text>,
}

pub ProductIndexes is store.Indexes<Text, Product> {
  fn add_keys(edit self, _id: Text, product: Product) {
    if product.retired_from is not none { return }
    @shop.add(product.shop)
    @group.add(product.group)
    if product.needs_replacement() { @replacement_due.add(product.shop) }
  }
}

// Rounds go month by month, and only the latest can be open.
pub type Round = open | closed
pub Round is Json

pub data EntryIndexes {
  product: store.Index<Text>,
  shop: store.Index<(YearMonth, Text)>,
  group: store.Index<(YearMonth, Text)>,
  recheck_due: store.Index<YearMonth>,
}

pub EntryIndexes is store.Indexes<(YearMonth, Text), Entry> {
  fn add_keys(edit self, key: (YearMonth, Text), entry: Entry) {
    (month, product) = key
    @product.add(product)
    @shop.add((month, entry.shop))
    @group.add((month, entry.group))
    if entry.needs_recheck() { @recheck_due.add(month) }
  }
}

// by month and product
pub type Entries = store.Table<(YearMonth, Text), Entry, store.InMemory, EntryIndexes>

// How a group moved in a month. Gaps are estimated by the mean, which is of its regular prices, and
// changes are screened by the median.
pub data GroupChange {
  mean: Change = prices.no_change,
  products: Size = 0,  // in the mean
  median: Norm = screening.steady,
}

pub type Weight = Int where 1 <= it <= 1_000_000

// by group
pub type Weights = Map<Text, Weight> where 1 <= it.size <= 1_000, "must have 1 to 1,000 groups"

pub data Basket { weights: Weights }

pub type State {
  pub shops: store.Table<Text, Shop> = store.Table(),
  pub groups: store.Table<Text, Group> = store.Table(),
  pub products: store.Table<Text, Product, store.InMemory, ProductIndexes> = store.Table(),
  pub rounds: store.Table<YearMonth, Round> = store.Table(),
  pub list_holds: store.Table<(YearMonth, Text), Hold> = store.Table(),  // by month and shop
  pub entries: Entries = store.Table(),

  // by month and group
  pub group_changes: store.Table<(YearMonth, Text), GroupChange> = store.Table(),

  pub baskets: store.Table<YearMonth, Basket> = store.Table(),  // by the month that each begins

  // These are only for old data (see legacy.stet).
  // the first month that release 3 or a later one closed
  pub regular_linking_from: YearMonth? = none,
  pub move_rules_from: YearMonth? = none,  // the same for release 6
}

pub State is store.Tables

pub const database = saved_state.Database<State>.new()

// For an id that came from a stored row.
pub fn State.known_product(self, id: Str) -> Product {
  @products.get(id) else panic("a product is never removed")
}

pub fn State.unit_of(self, product: Product) -> Unit {
  @groups.get(product.group)?.unit else panic("a group is never removed")
}

pub fn State.latest_round(self) -> (YearMonth, Round)? {
  @rounds.all().reversed().limit(1).to_list().first()
}

pub fn State.closed_months(self) -> List<YearMonth> {
  @rounds.all().to_list().filter(((_, round)) => round is :closed).map(((month, _)) => month)
}

pub fn State.last_closed_month(self) -> YearMonth? {
  @rounds.all().to_list().last_where(((_, round)) => round is :closed)?.0
}

pub fn State.is_reported_in_open_round(self, product: Str) -> Bool {
  @rounds.all().to_list().any(((month, round)) => round is :open and @entries.has((month, product)))
}

// There's no row for a group that had no reports that month.
pub fn State.group_change(self, month: YearMonth, group: Str) -> GroupChange {
  @group_changes.get((month, group)) else GroupChange {}
}

pub fn State.check_open(self, month: YearMonth) {
  if error.found(@rounds.get(month)) is :closed {
    fail error.conflict("That round is closed.", code: "round_closed")
  }
}

fn State.is_after_closed_rounds(self, month: YearMonth) -> Bool {
  @rounds.all().to_list().all(((other, round)) => round is :open or other < month)
}

// Returns the basket that applies in a month, and the month that it began.
pub fn State.basket_in(self, month: YearMonth) -> (YearMonth, Basket)? {
  claim if result is some((from, basket)) { from <= month and @baskets.row(from) == basket }
  claim every other: YearMonth {
    if other <= month and @baskets.row(other) is not none {
      result is some((from, _)) and other <= from
    }
  }

  @baskets.all().through(month).reversed().limit(1).to_list().first()
}

// Any month will do until a basket applies to a closed one, which gives the overall index a point.
pub fn State.accepts_basket_from(self, month: YearMonth) -> Bool {
  claim result == not (@reaches_closed_month(month) and @has_overall_point())

  (earliest, _) = @baskets.all().limit(1).to_list().first() else return true
  @is_after_closed_rounds(month) or @is_after_closed_rounds(earliest)
}

// Whether `month` is closed, or is before one that is.
pub spec fn State.reaches_closed_month(self, month: YearMonth) -> Bool {
  any (other, round) in @rounds.entries() { round is :closed and month <= other }
}

pub spec fn State.has_overall_point(self) -> Bool {
  any (from, _) in @baskets.entries() { @reaches_closed_month(from) }
}

fn State.is_next_round(self, month: YearMonth) -> Bool {
  (latest, round) = @rounds.all().to_list().last() else return true
  round is :closed and latest < month
}

fn State.holds_open_list(self, collector: Str, shop: Str, now: Moment) -> Bool {
  @rounds.all().to_list().any(((month, round)) => {
    round is :open and holds.holder(@list_holds.get((month, shop)), now) == collector
  })
}

pub State is saved_state.Stored {
  keeps_members = true

  fn rules(before: State, after: State, edit tx: Tx) {
    State {
      shops,
      groups,
      products,
      rounds,
      list_holds,
      entries,
      group_changes,
      regular_linking_from: _,
      baskets,
      move_rules_from: _,
    } = after

    is_analyst = roles.is_analyst(tx.role)
    same_catalog = shops.all_changes(before.shops, (_, _, _) => false)
      and groups.all_changes(before.groups, (_, _, _) => false)
      and products.all_changes(before.products, (_, old_product, product) => {
        old_product?.shop == product?.shop
          and old_product?.group == product?.group
          and old_product?.earlier_groups == product?.earlier_groups
          and old_product?.retired_from == product?.retired_from
      })

    kept_catalog = tx.keeps_rule("only an analyst changes the catalog", is_analyst or same_catalog)
    proved require kept_catalog

    replaced_when_due = products.all_changes(before.products, (_, old_product, product) => {
      earlier = old_product else return true
      product?.descriptions == earlier.descriptions or earlier.needs_replacement()
    })

    kept_replaced_when_due =
      tx.keeps_rule("a product is replaced only after repeated absences", replaced_when_due)
    proved require kept_replaced_when_due

    // If anyone else named one, the holder's next report could be about the original, and the
    // difference between the two would later count as a change in price.
    replaced_by_holder = products.all_changes(before.products, (_, old_product, product) => {
      earlier = old_product else return true
      if product?.descriptions == earlier.descriptions { return true }
      earlier.retired_from is none and before.holds_open_list(tx.user_id, earlier.shop, tx.now)
    })

    kept_replaced_by_holder = tx.keeps_rule(
      "a replacement is named by whoever holds the product's list in the open round",
      replaced_by_holder,
    )
    proved require kept_replaced_by_holder

    // A closed month's point also depends on its product's row, and on its group's unit.
    history_stays = products.all_changes(before.products, (_, old_product, product) => {
      earlier = old_product else return true
      product is some(later) and later.keeps_history_of(earlier)
    })

    kept_history_stays =
      tx.keeps_rule("a product keeps its shop and its earlier descriptions", history_stays)
    proved require kept_history_stays

    past_groups_stay = products.all_changes(before.products, (_, old_product, product) => {
      (some(earlier), some(later)) = (old_product, product) else return true
      not later.was_moved_since(earlier) or rounds.all().to_list().all(((month, round)) => {
        round is :open or later.group_in(month) == earlier.group_in(month)
      })
    })

    kept_past_groups_stay =
      tx.keeps_rule("a product keeps the group that it had in each closed month", past_groups_stay)
    proved require kept_past_groups_stay

    // A report stays in the group that it was made in, and a size means nothing in another unit.
    moved_when_free = products.all_changes(before.products, (id, old_product, product) => {
      (some(earlier), some(later)) = (old_product, product) else return true
      if not later.was_moved_since(earlier) { return true }
      earlier.retired_from is none
        and not after.is_reported_in_open_round(id)
        and groups.get(later.group)?.unit == groups.get(earlier.group)?.unit
    })

    kept_moved_when_free = tx.keeps_rule(
      "a product is moved only within its unit, and not once it's retired or in this month's reports",
      moved_when_free,
    )
    proved require kept_moved_when_free

    units_stay = groups.all_changes(before.groups, (_, old_group, group) => {
      old_group is none or group?.unit == old_group?.unit
    })

    kept_units_stay = tx.keeps_rule("a group keeps its unit", units_stay)
    proved require kept_units_stay

    retired_ahead = products.all_changes(before.products, (id, old_product, product) => {
      if product?.retired_from == old_product?.retired_from { return true }
      month = product?.retired_from else return false
      old_product?.retired_from is none
        and after.is_after_closed_rounds(month)
        and not entries.has((month, id))
    })

    kept_retired_ahead = tx.keeps_rule(
      "a product is retired once, from a month that isn't closed and has no report on it",
      retired_ahead,
    )
    proved require kept_retired_ahead

    in_order = rounds.all_changes(before.rounds, (_, old_round, round) => {
      is_analyst and (old_round, round) is (none, some(:open)) | (some(:open), some(:closed))
    })

    kept_in_order = tx.keeps_rule("an analyst opens a round, and then closes it for good", in_order)
    proved require kept_in_order

    // A series links each month to those before it, so an earlier round would move closed ones.
    opened_last = rounds.all_changes(before.rounds, (month, old_round, _) => {
      old_round is not none or before.is_next_round(month)
    })

    kept_opened_last =
      tx.keeps_rule("a round opens after the latest, once that's closed", opened_last)
    proved require kept_opened_last

    kept_first_months = tx.keeps_rule(
      "a release's first month is recorded once, while its round is open",
      legacy.keeps_first_months(before, after),
    )
    proved require kept_first_months

    weighed_by_analyst = baskets.all_changes(before.baskets, (_, _, _) => is_analyst)
    kept_weighed_by_analyst = tx.keeps_rule("only an analyst changes a basket", weighed_by_analyst)
    proved require kept_weighed_by_analyst

    weights_stay =
      baskets.all_changes(before.baskets, (from, _, _) => before.accepts_basket_from(from))
    kept_weights_stay = tx.keeps_rule(
      "once the overall index has a point, closed months keep their baskets",
      weights_stay,
    )
    proved require kept_weights_stay

    lists_stay_held = list_holds.all_changes(before.list_holds, (_, old_hold, _) => {
      is_analyst or holds.is_free_for(old_hold, tx.user_id, tx.now)
    })

    kept_lists_stay_held = tx.keeps_rule(
      "only an analyst can take a list from the collector who holds it",
      lists_stay_held,
    )
    proved require kept_lists_stay_held

    reports_stay = entries.all_changes(before.entries, (_, old_entry, entry) => {
      earlier = old_entry else return true
      entry is some(later) and later.keeps_reports_of(earlier)
    })

    kept_reports_stay = tx.keeps_rule("a report is never changed or removed", reports_stay)
    proved require kept_reports_stay

    // The series tells a switch from a price change by an entry's version alone.
    tied_to_product = entries.all_changes(before.entries, ((_, id), old_entry, entry) => {
      later = entry else return true
      if old_entry is some(earlier) { return later.keeps_subject_of(earlier) }
      before.products.get(id) is some(product) and later.is_about(product)
    })

    kept_tied_to_product =
      tx.keeps_rule("an entry is about the version that was on the list", tied_to_product)
    proved require kept_tied_to_product

    only_open = entries.all_changes(
      before.entries,
      ((month, _), _, _) => before.rounds.get(month) == :open,
    )
      and group_changes.all_changes(
        before.group_changes,
        ((month, _), _, _) => before.rounds.get(month) == :open,
      )
    kept_only_open = tx.keeps_rule("only an open round's figures change", only_open)
    proved require kept_only_open

    by_list_holder = entries.all_changes(before.entries, ((month, _), old_entry, entry) => {
      if old_entry is not none { return true }
      added = entry else return true
      added.first.collector == tx.user_id
        and holds.holder(before.list_holds.get((month, added.shop)), tx.now) == tx.user_id
    })

    kept_by_list_holder =
      tx.keeps_rule("a first report comes from the collector who holds the list", by_list_holder)
    proved require kept_by_list_holder

    rechecks_stay_held = entries.all_changes(before.entries, (_, old_entry, entry) => {
      is_analyst
        or entry?.recheck_hold == old_entry?.recheck_hold
        or holds.is_free_for(old_entry?.recheck_hold, tx.user_id, tx.now)
    })

    kept_rechecks_stay_held = tx.keeps_rule(
      "only an analyst can take a recheck from the collector who holds it",
      rechecks_stay_held,
    )
    proved require kept_rechecks_stay_held

    claimed_fairly = list_holds.all_changes(before.list_holds, (_, old_hold, hold) => {
      holds.is_fair_change(old_hold, hold, tx.user_id, tx.now)
    })
      and entries.all_changes(before.entries, (_, old_entry, entry) => {
        holds.is_fair_change(old_entry?.recheck_hold, entry?.recheck_hold, tx.user_id, tx.now)
      })

    kept_claimed_fairly =
      tx.keeps_rule("a claim is for whoever makes it, and lasts 48 hours", claimed_fairly)
    proved require kept_claimed_fairly

    // Entry's `where` rules out their second report. A hold would still keep the others from it.
    held_by_another = entries.all_changes(before.entries, (_, old_entry, entry) => {
      later = entry else return true
      later.recheck_hold == old_entry?.recheck_hold
        or later.recheck_hold?.collector != later.first.collector
    })

    kept_held_by_another =
      tx.keeps_rule("nobody claims the recheck of their own report", held_by_another)
    proved require kept_held_by_another

    by_recheck_holder = entries.all_changes(before.entries, (_, old_entry, entry) => {
      if old_entry?.second is not none { return true }
      added = entry?.second else return true
      added.collector == tx.user_id and holds.holder(old_entry?.recheck_hold, tx.now) == tx.user_id
    })

    kept_by_recheck_holder = tx.keeps_rule(
      "a second report comes from the collector who holds the recheck",
      by_recheck_holder,
    )
    proved require kept_by_recheck_holder
  }
}

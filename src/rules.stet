// What each of the stored rules tests. `State.rules` in state.stet lists them, under the same
// headings. Each is given the data as it was before a change and after it.
import time { YearMonth }
import server/saved_state { Tx }
import ./holds
import ./roles
import ./state { State }

// ## Products, and their shops and groups

pub fn catalog_by_analyst(before: State, after: State, tx: Tx) -> Bool {
  same_catalog = after.shops.all_changes(before.shops, (_, _, _) => false)
    and after.groups.all_changes(before.groups, (_, _, _) => false)
    and after.products.all_changes(before.products, (_, old_product, product) => {
      old_product?.shop == product?.shop
        and old_product?.group == product?.group
        and old_product?.earlier_groups == product?.earlier_groups
        and old_product?.retired_from == product?.retired_from
    })

  roles.is_analyst(tx.role) or same_catalog
}

pub fn units_stay(before: State, after: State) -> Bool {
  after.groups.all_changes(before.groups, (_, old_group, group) => {
    old_group is none or group?.unit == old_group?.unit
  })
}

// A closed month's point also depends on its product's row, and on its group's unit.
pub fn history_stays(before: State, after: State) -> Bool {
  after.products.all_changes(before.products, (_, old_product, product) => {
    earlier = old_product else return true
    product is some(later) and later.keeps_history_of(earlier)
  })
}

pub fn replaced_when_due(before: State, after: State) -> Bool {
  after.products.all_changes(before.products, (_, old_product, product) => {
    earlier = old_product else return true
    product?.descriptions == earlier.descriptions or earlier.needs_replacement()
  })
}

// If anyone else named one, the holder's next report could be about the original, and the
// difference between the two would later count as a change in price.
pub fn replaced_by_holder(before: State, after: State, tx: Tx) -> Bool {
  after.products.all_changes(before.products, (_, old_product, product) => {
    earlier = old_product else return true
    if product?.descriptions == earlier.descriptions { return true }
    earlier.retired_from is none and holds_open_list(before, tx.user_id, earlier.shop, tx.now)
  })
}

fn holds_open_list(state: State, collector: Str, shop: Str, now: Moment) -> Bool {
  state.rounds.all().to_list().any(((month, round)) => {
    round is :open and holds.holder(state.list_holds.get((month, shop)), now) == collector
  })
}

pub fn past_groups_stay(before: State, after: State) -> Bool {
  after.products.all_changes(before.products, (_, old_product, product) => {
    (some(earlier), some(later)) = (old_product, product) else return true
    not later.was_moved_since(earlier) or after.rounds.all().to_list().all(((month, round)) => {
      round is :open or later.group_in(month) == earlier.group_in(month)
    })
  })
}

// A report stays in the group that it was made in, and a size means nothing in another unit.
pub fn moved_when_free(before: State, after: State) -> Bool {
  after.products.all_changes(before.products, (id, old_product, product) => {
    (some(earlier), some(later)) = (old_product, product) else return true
    if not later.was_moved_since(earlier) { return true }
    earlier.retired_from is none
      and not after.is_reported_in_open_round(id)
      and after.groups.get(later.group)?.unit == after.groups.get(earlier.group)?.unit
  })
}

pub fn retired_ahead(before: State, after: State) -> Bool {
  after.products.all_changes(before.products, (id, old_product, product) => {
    if product?.retired_from == old_product?.retired_from { return true }
    month = product?.retired_from else return false
    old_product?.retired_from is none
      and after.is_after_closed_rounds(month)
      and not after.entries.has((month, id))
  })
}

// ## Rounds

pub fn opened_then_closed(before: State, after: State, tx: Tx) -> Bool {
  after.rounds.all_changes(before.rounds, (_, old_round, round) => {
    roles.is_analyst(tx.role)
      and (old_round, round) is (none, some(:open)) | (some(:open), some(:closed))
  })
}

// A series links each month to those before it, so an earlier round would change closed ones.
pub fn opened_last(before: State, after: State) -> Bool {
  after.rounds.all_changes(before.rounds, (month, old_round, _) => {
    old_round is not none or is_next_round(before, month)
  })
}

fn is_next_round(state: State, month: YearMonth) -> Bool {
  (latest, round) = state.rounds.all().to_list().last() else return true
  round is :closed and latest < month
}

pub fn only_open_figures_change(before: State, after: State) -> Bool {
  after.entries.all_changes(before.entries, ((month, _), _, _) => before.rounds.get(month) == :open)
    and after.group_changes.all_changes(
      before.group_changes,
      ((month, _), _, _) => before.rounds.get(month) == :open,
    )
}

// ## Baskets

pub fn weighed_by_analyst(before: State, after: State, tx: Tx) -> Bool {
  after.baskets.all_changes(before.baskets, (_, _, _) => roles.is_analyst(tx.role))
}

pub fn weights_stay(before: State, after: State) -> Bool {
  after.baskets.all_changes(before.baskets, (from, _, _) => before.accepts_basket_from(from))
}

// ## Claims on lists and rechecks

pub fn claimed_fairly(before: State, after: State, tx: Tx) -> Bool {
  after.list_holds.all_changes(before.list_holds, (_, old_hold, hold) => {
    holds.is_fair_change(old_hold, hold, tx.user_id, tx.now)
  })
    and after.entries.all_changes(before.entries, (_, old_entry, entry) => {
      holds.is_fair_change(old_entry?.recheck_hold, entry?.recheck_hold, tx.user_id, tx.now)
    })
}

pub fn lists_stay_held(before: State, after: State, tx: Tx) -> Bool {
  after.list_holds.all_changes(before.list_holds, (_, old_hold, _) => {
    roles.is_analyst(tx.role) or holds.is_free_for(old_hold, tx.user_id, tx.now)
  })
}

pub fn rechecks_stay_held(before: State, after: State, tx: Tx) -> Bool {
  after.entries.all_changes(before.entries, (_, old_entry, entry) => {
    roles.is_analyst(tx.role)
      or entry?.recheck_hold == old_entry?.recheck_hold
      or holds.is_free_for(old_entry?.recheck_hold, tx.user_id, tx.now)
  })
}

// Entry's `where` rules out their second report. A hold would still keep the others from it.
pub fn recheck_held_by_another(before: State, after: State) -> Bool {
  after.entries.all_changes(before.entries, (_, old_entry, entry) => {
    later = entry else return true
    later.recheck_hold == old_entry?.recheck_hold
      or later.recheck_hold?.collector != later.first.collector
  })
}

// ## Reports

pub fn reports_stay(before: State, after: State) -> Bool {
  after.entries.all_changes(before.entries, (_, old_entry, entry) => {
    earlier = old_entry else return true
    entry is some(later) and later.keeps_reports_of(earlier)
  })
}

// The series tells a switch from a price change by an entry's version alone.
pub fn tied_to_product(before: State, after: State) -> Bool {
  after.entries.all_changes(before.entries, ((_, id), old_entry, entry) => {
    later = entry else return true
    if old_entry is some(earlier) { return later.keeps_subject_of(earlier) }
    before.products.get(id) is some(product) and later.is_about(product)
  })
}

pub fn first_by_list_holder(before: State, after: State, tx: Tx) -> Bool {
  after.entries.all_changes(before.entries, ((month, _), old_entry, entry) => {
    if old_entry is not none { return true }
    added = entry else return true
    added.first.collector == tx.user_id
      and holds.holder(before.list_holds.get((month, added.shop)), tx.now) == tx.user_id
  })
}

pub fn second_by_recheck_holder(before: State, after: State, tx: Tx) -> Bool {
  after.entries.all_changes(before.entries, (_, old_entry, entry) => {
    if old_entry?.second is not none { return true }
    added = entry?.second else return true
    added.collector == tx.user_id and holds.holder(old_entry?.recheck_hold, tx.now) == tx.user_id
  })
}

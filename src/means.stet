// Works out a group's mean change for a month, without sales and with them.
import time { YearMonth }
import ./legacy
import ./prices { Change }
import ./state { State }

pub data Mean { change: Change, products: Size }

fn Mean.of(changes: [Change]) -> Mean {
  Mean { change: prices.mean_change(changes), products: changes.size }
}

// This one is saved as each report comes in, so read it from `State.group_change`.
pub fn of_regular_prices(state: State, month: YearMonth, group: Str) -> Mean {
  var changes = List<Change>()
  for row in state.entries.all_with_key(it => it.group, (month, group)) {
    changes.push(row.value().regular_change() else continue)
  }

  Mean.of(changes)
}

// The mean as it would be if this month's sale prices counted. It isn't saved, so it costs a report
// nothing, and every closed month has one.
pub fn with_sales(state: State, month: YearMonth, group: Str) -> Mean {
  var changes = List<Change>()
  for row in state.entries.all_with_key(it => it.group, (month, group)) {
    ((_, product), entry) = (row.key(), row.value())
    change = entry.change_with_sales() else legacy.look_up_change(state, month, product, entry)
    changes.push(change else continue)
  }

  Mean.of(changes)
}

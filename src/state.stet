// The stored data, and the rules that every change to it has to follow.
import server/saved_state { Tx }
import server/store
import ./roles { Role }

pub type Label = Text where not it.is_blank() and it.size <= 200, "must be 1 to 200 bytes of text"

pub data Shop { name: Label, address: Label }

pub type State { pub shops: store.Table<Text, Shop> = store.Table() }
pub State is store.Tables

pub const database = saved_state.Database<State>.new()

pub State is saved_state.Stored {
  keeps_members = true

  fn rules(before: State, after: State, edit tx: Tx) {
    State { shops } = after

    is_analyst = tx.role >= Role.analyst.rank
    same_catalog = shops.all_changes(before.shops, (_, _, _) => false)
    tx.guard_rule("only an analyst changes the catalog", is_analyst or same_catalog)
  }
}

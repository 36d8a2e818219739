// The stored data, and the rules that every change to it has to follow.
import server/saved_state { Tx }
import server/store
import ./catalog { Store }

pub type State { pub stores: store.Table<Text, Store> = store.Table() }
pub State is store.Tables

pub const database = saved_state.Database<State>.new()

pub State is saved_state.Stored {
  keeps_members = true

  fn rules(before: State, after: State, edit tx: Tx) {
    // A new table won't compile until it's listed here. Give it a rule, or write `name: _`.
    State { stores } = after

    stores_remain = stores.all_changes(before.stores, (id, _, _) => stores.has(id))
    tx.guard_rule("a store is never deleted", stores_remain)
  }
}

// The stored data, and the rules that every change to it has to follow.
import server/saved_state { Tx }
import server/store
import ./catalog { Need, Product, Store }
import ./people { Job }

pub type State {
  pub jobs: store.Table<Text, Job> = store.Table(),  // by account id
  pub stores: store.Table<Text, Store> = store.Table(),
  pub needs: store.Table<Text, Need> = store.Table(),
  pub products: store.Table<Text, Product> = store.Table(),
}

pub State is store.Tables

pub const admin_role = 1

pub const database = saved_state.Database<State>.new()

pub State is saved_state.Stored {
  keeps_members = true

  fn rules(before: State, after: State, edit tx: Tx) {
    // A new table won't compile until it's listed here. Give it a rule, or write `name: _`.
    State { jobs, stores, needs, products } = after

    only_admins = jobs.all_changes(before.jobs, (_, _, _) => tx.role >= admin_role)
    tx.guard_rule("only an admin gives out jobs", only_admins)

    is_steward = before.jobs.get(tx.user_id)?.role == :steward
    only_stewards = stores.all_changes(before.stores, (id, _, _) => is_steward and stores.has(id))
      and needs.all_changes(before.needs, (id, _, _) => is_steward and needs.has(id))
      and products.all_changes(before.products, (id, _, _) => is_steward and products.has(id))
    tx.guard_rule("only a steward edits the catalog, and nothing in it is deleted", only_stewards)
  }
}

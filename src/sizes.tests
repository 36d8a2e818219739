// A national catalog has thousands of products that have nothing to do with a given store's case.
// Going through them once for each store would hold up every other write while a case is approved.
import error
import tasks
import server/saved_state { Tx }
import ./cases { Line, Proposal }
import ./catalog { Code, Listing, Need, Product, Store }
import ./people { Job }
import ./state { State }
import ./workflow

fn ids(prefix: Str, count: Size) -> List<Code> { List.filled_by(count, at => Code("{prefix}{at}")) }

// 2,000 stores sell "dropped" and "survivor". The catalog has 5,000 more products that are like
// them, and whose ids come before the survivor's.
fn chain(needs: [Code]) -> State {
  var state = State {}
  for need in needs {
    state.needs.put(need, Need { name: "N", is_essential: true })
  }

  product = Product { name: "P", category: "all", price: 1, cost: 1, needs: Set.of(needs) }
  for id in ids("other", 5_000) + ["dropped", "survivor"] { state.products.put(id, product) }
  for store in ids("store", 2_000) {
    state.stores.put(store, Store { name: "S", region: "all" })
    for id in ["dropped", "survivor"] {
      state.listings.put((store, id), Listing { yearly_units: 1, stock: 0 })
    }
  }

  state.jobs.put("planner", Job { role: :planner })
  state.jobs.put("supply", Job { role: :supply_manager })
  state.jobs.put("category", Job { role: :category_manager, areas: Set.of(["all"]) })
  state.jobs.put("region", Job { role: :regional_manager, areas: Set.of(["all"]) })
  state
}

fn tx_of(user: Str) -> Tx { saved_state.fake_tx(user, Moment.epoch()) }

fn drop_everywhere(edit state: State) -> Text {
  lines = state.stores.all().keys().map(store => Line { store, product: "dropped" })
  var tx = tx_of("planner")
  workflow.propose(edit state, edit tx, Proposal { title: "Trim", lines, sell_down_days: 0 })
}

// A test measures CPU time in steps, so this doesn't depend on the machine.
fn expect_quick(work: fn() fails error.Error) {
  tasks.isolated(limits: tasks.Limits { cpu: :total(5s) }, work)
}

test "a product can be dropped from every store, though thousands of others meet its needs" {
  set_time_limit(120s)
  var state = chain(ids("need", 20))
  id = drop_everywhere(edit state)
  expect_quick(() => {
    var draft = copy state
    workflow.approve(edit draft, tx_of("supply"), id, "", false)
  })
}

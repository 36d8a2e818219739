// Times cases that drop one product from every store, on the built server. Run it by slow/run.
import exec
import json
import web
import ../test/built_server { expect_that, get, hire, log_in, send, start }

data Team { steward: web.Client, planner: web.Client, managers: List<web.Client> }

fn hire_team() -> Team {
  admin = log_in("admin")
  Team {
    steward: hire(admin, "steward"),
    planner: hire(admin, "planner"),
    managers: [
      hire(admin, "supply_manager"),
      hire(admin, "category_manager", ["all"]),
      hire(admin, "regional_manager", ["north"]),
    ],
  }
}

fn timed<E>(what: Str, limit: Duration, request: fn() -> json.Doc fails E) -> json.Doc {
  began = Clock.monotonic()
  reply = request()
  taken = Clock.monotonic() - began
  Console.print("  {what} took {taken}")
  expect_that(taken <= limit, "it's in time")
  reply
}

fn Team.add_product(self, id: Text, needs: [Text] = []) {
  product = json.object().put("name", id).put("category", "all").put("price", 2).put("cost", 1)
  _ = send(@steward, "PUT", "/products/{id}", product.put("needs", needs).finish())
}

fn Team.add_store(self, id: Text, products: [Text]) {
  _ = send(@steward, "PUT", "/stores/{id}", `{"name":"S","region":"north"}`)
  listings = products.map(it => "\"{it}\":" + `{"yearly_units":1000,"stock":0}`).join(",")
  _ = send(@steward, "POST", "/stores/{id}/listings", `{"listings":{` + listings + "}}")
}

fn Team.propose(self, stores: [Text], products: [Text]) -> Text {
  lines = stores.flat_map(store => {
    products.map(product => json.object().put("store", store).put("product", product).finish())
  })

  body = `{"title":"Trim","sell_down_days":30,"lines":[` + lines.join(",") + "]}"
  send(@planner, "POST", "/cases", body).at("id").text()
}

fn Team.approve_in_time(self, id: Text) {
  for manager in @managers {
    _ = timed("an approval", 3s, () => send(manager, "POST", "/cases/{id}/approve"))
  }

  expect_that(get(@planner, "/cases/{id}").at("stage").text() == "approved", "it's approved")
}

// Returns the units of demand, and those that are inherited, transferred and lost.
fn Team.estimate_in_time(self, id: Text) -> List<Int> {
  estimate = timed("an estimate", 60s, () => get(@planner, "/cases/{id}/estimate"))
  ["demand", "inherited", "transferred", "lost"].map(
    name => estimate.at("totals").at("{name}_units").int()
  )
}

fn store_ids() -> List<Text> { List.filled_by(5_000, at => "s{at.zero_pad(4)}") }

// Every store lists 400 products, each with 20 alternatives, and 300 are approved to leave.
fn after_a_deep_cut(team: Team) {
  products = List.filled_by(400, at => "p{at.zero_pad(3)}")
  for id in products { team.add_product(id) }
  for at, id in products {
    shares = List.filled_by(20, j => "\"{products[(at + (j + 1) * (j + 2) / 2) % 400]}\":0.04")
    _ = send(team.steward, "PUT", "/products/{id}/shares", `{"shares":{` + shares.join(",") + "}}")
  }

  stores = store_ids()
  for store in stores { team.add_store(store, products) }
  cut = products.chunks(4).map(four => copy four[1..]).flat_map(three => copy three)
  earlier = stores.chunks(16).map(group => team.propose(group, cut))
  for id in earlier {
    for manager in team.managers { _ = send(manager, "POST", "/cases/{id}/approve") }
  }

  national = team.propose(stores, ["p000"])
  Console.print("During a deep range cut:")
  expect_that(
    team.estimate_in_time(national) == [11_205_000, 6_205_000, 4_270_000, 6_935_000],
    "it inherits from the cut",
  )
  for id in earlier {
    for step in ["stop-orders", "sell-down", "remove"] {
      _ = send(team.managers[0], "POST", "/cases/{id}/{step}")
    }
  }

  Console.print("Once the cut is over:")
  expect_that(
    team.estimate_in_time(national) == [5_000_000, 0, 1_910_000, 3_090_000],
    "it inherits nothing once the cut is over",
  )
  team.approve_in_time(national)
}

// Each store keeps the ten products of one of 200 suppliers for six essential needs, and lists
// 2,000 more that meet no need.
fn with_local_suppliers(team: Team) {
  needs = List.filled_by(6, at => "need{at}")
  for need in needs {
    _ = send(team.steward, "PUT", "/needs/{need}", `{"name":"N","is_essential":true}`)
  }

  locals = List.filled_by(2_000, at => "local{(at / 10).zero_pad(3)}-{at % 10}")
  fillers = List.filled_by(2_000, at => "filler{at}")
  for id in locals + ["national"] { team.add_product(id, needs) }
  for id in fillers { team.add_product(id) }
  stores = store_ids()
  for number, store in stores {
    first = 77 * number % 200 * 10
    team.add_store(store, locals[first..first + 10] + copy fillers + ["national"])
  }

  Console.print("With local suppliers:")
  team.approve_in_time(team.propose(stores, ["national"]))
}

fn main() {
  server = start()
  team = hire_team()
  after_a_deep_cut(team)
  with_local_suppliers(team)
  expect_that(exec.stop(server, :term, 60s) is :exited(0), "the server stops cleanly")
}

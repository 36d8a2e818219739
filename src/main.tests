// These tests try every route of the real server, on a simulated network, disk and clock. One tests
// who may send each request, and two search for requests that break a rule. Each feature has a file
// for its own tests.
import json
import server/access_test { Customer }
import server/request_search
import server/scenarios
import ./scenes { approve, hand_to, hire, id_of, lines, planner_job, with_server }
import ./team { hire_team, Product, Team }

with scenarios

// These tests set up twice on one server, so each name gets people and a store of its own.
fn open_store(name: Str) -> Team {
  team = hire_team("-{name}")
  team.save_store(name, "north")
  team
}

// Sends each route a request that works, for the next two tests to copy.
fn set_up_customer(name: Str) -> Customer {
  team = open_store(name)
  Team { admin, steward, planner, category, supply, north, .. } = team
  team.save_need("formula", is_essential: true)
  team.save_need("milk", is_essential: false)
  for product in ["a", "b", "c"] {
    team.save_product(product, Product { category: "baby", needs: ["formula", "milk"] })
    team.list(name, product, yearly_units: 3, stock: 2)
  }

  team.list(name, "a b", yearly_units: 3, stock: 2)
  team.save_product("scoop", Product { refill_for: ["a", "b"], refill_days: 30 })
  team.save_shares("a", `{"b":0.5,"c":0.2}`)
  _ = supply.post("{team.propose("{name}/a")}/reject", `{}`)

  // No other case takes d or e, so the search can make this proposal and amendment again.
  for product in ["d", "e"] { team.save_product(product) }
  team.list(name, "d e", yearly_units: 3, stock: 2)
  amended = team.propose("{name}/d")
  more = lines("{name}/e")
  _ = planner.post(
    "{amended}/amend",
    `{"take_out":[{"product":"d"}],"sell_down_days":20,"add":` + more + "}",
  )
  _ = planner.post("{amended}/withdraw", `{"comment":"Too soon"}`)

  finished = team.propose("{name}/c")
  team.approve_in_north(finished)
  for step in ["stop-orders", "sell-down"] { _ = supply.post("{finished}/{step}", `{}`) }
  _ = supply.post("{finished}/remove", `{"write_off_stock":true}`)
  _ = hire(admin, "pam-{name}", planner_job)
  for product in ["a", "b"] {
    case = team.propose("{name}/{product}")
    _ = hand_to(planner, case, id_of(admin, "pam-{name}"))
    _ = hand_to(admin, case, id_of(admin, "pat-{name}"))
    _ = approve(category, case)
    _ = supply.post("{case}/approve", `{"revision":1,"accept_refill_gaps":true}`)
  }

  change = json.object().put("old_password", "{name} password").put("password", "a new password")
  changed = hire(admin, name, planner_job).post("/password", change.finish())
  spare = "/people/{changed.text_at("id")}"
  _ = admin.put("{spare}/job", `{"role":"category_manager","areas":["baby"]}`)
  _ = admin.put("{spare}/job", `{"role":"regional_manager","areas":["north","south"]}`)
  for role in ["planner", "supply_manager"] {
    _ = admin.put("{spare}/job", json.object().put("role", role).finish())
  }

  _ = admin.delete(spare)

  Customer {
    people: [admin, steward, planner, category, supply, north],
    refused: [
      (steward, "POST PUT DELETE /cases/* /people/*"),
      (
        planner,
        "POST PUT DELETE /* except /cases /cases/:id/amend /cases/:id/withdraw /cases/:id/hand-over /login /logout /password",
      ),
      (
        supply,
        "POST PUT DELETE /stores/* /products/* /needs/* /people/* /cases /cases/:id/withdraw /cases/:id/hand-over",
      ),
      (
        north,
        "POST PUT DELETE /* except /cases/:id/amend /cases/:id/approve /cases/:id/reject /login /logout /password",
      ),
    ],
  }
}

test "strangers see nothing, and each role is refused what isn't its work" {
  set_time_limit(5m)
  access_test.run(with_server, set_up_customer, [:shared("/*")])
}

// A seed takes over ten seconds, so this is as many as a release tries, and not all 128.
type SearchSeed = request_search.Seed where it < 32

test "no sequence of requests breaks a rule or causes a panic" (seed: SearchSeed) {
  set_time_limit(10m)

  // The search seldom gets these to save anything. The next test is for the steps after approval.
  steps = ["POST /cases/:id/stop-orders", "POST /cases/:id/sell-down", "POST /cases/:id/remove"]
  except = steps[..] + ["POST /login", "POST /password"]
  request_search.run(with_server, seed, set_up_customer, except, requests: 150)
}

// Leaves a case at each stage after approval, and only the supply manager to send requests.
fn set_up_approved_cases(name: Str) -> Customer {
  team = open_store(name)
  steps = [("stop-orders", `{}`), ("sell-down", `{}`), ("remove", `{"write_off_stock":true}`)]
  for steps_taken, id in ["a", "b", "c", "d"] {
    team.save_product(id, Product { category: "baby" })
    team.list(name, id, yearly_units: 3, stock: 2)
    case = team.propose("{name}/{id}")
    team.approve_in_north(case)
    for (step, body) in steps[..steps_taken] {
      expect team.supply.post("{case}/{step}", body).status() == 200
    }
  }

  Customer { people: [team.supply] }
}

test "no sequence of requests after approval breaks a rule or causes a panic" (seed: SearchSeed) {
  set_time_limit(10m)

  // That's every write but the three steps, so the report has a note if one of those never saves.
  except = [
    "POST /login",
    "POST /logout",
    "POST /password",
    "POST /people",
    "PUT /people/:id/job",
    "DELETE /people/:id",
    "PUT /stores/:id",
    "PUT /needs/:id",
    "PUT /products/:id",
    "PUT /products/:id/shares",
    "POST /stores/:id/listings",
    "POST /cases",
    "POST /cases/:id/amend",
    "POST /cases/:id/approve",
    "POST /cases/:id/reject",
    "POST /cases/:id/withdraw",
    "POST /cases/:id/hand-over",
  ]

  request_search.run(with_server, seed, set_up_approved_cases, except, requests: 150)
}

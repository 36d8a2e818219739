// These tests run the real server on a simulated network, disk and clock.
import json
import tasks
import server/access_test { Customer }
import server/request_search
import server/scenarios { day, power_loss, start, wait }
import ./cases { Stage }
import ./scenes {
  accepting, approve, approve_by, hand_to, hire, id_of, ink_gap, is_refused, last_actions, lines,
  needs_ink_for, north_job, planner_job, supply_job, with_server,
}
import ./team { hire_team, Product, Team, with_groceries }
import ./walks

with scenarios

test "a manager has to accept that a recently sold device loses its refill" {
  with_groceries(team => {
    pods = Product { refill_for: ["brewer"] }
    expect is_refused(team.try_saving_product("pods", pods), 422, "unknown_product")
    team.save_product("brewer", Product { category: "home", refill_days: 10 })
    team.save_product("pods", pods)
    team.list("leeds", "brewer pods", sold_days_ago: 9)

    case = team.propose("leeds/pods")
    expect team.finding(case, "refill_gaps")
      == `[{"store":"leeds","refill":"pods","device":"brewer","needed_until":"2027-03-02"}]`
    expect is_refused(approve(team.supply, case), 409, "refill_needed")
    accepted = team.supply.post("{case}/approve", `{"accept_refill_gaps":true}`)
    expect accepted.text_at("history.1.action") == "accepted_refill_gaps"
    expect is_refused(approve(team.north, case), 409, "refill_needed")

    wait(day * 2)
    expect approve(team.north, case).status() == 200
  })
}

test "two cases that each count on the other's refill conflict, and the second is reviewed again" {
  with_groceries(team => {
    team.save_product("brewer", Product { category: "home" })
    for id in ["pods", "pads"] { team.save_product(id, Product { refill_for: ["brewer"] }) }
    team.list("leeds", "brewer pods pads", sold_days_ago: 9)

    (pods, pads) = (team.propose("leeds/pods"), team.propose("leeds/pads"))
    findings = team.north.get("{pods}/findings")
    expect findings.int_at("conflicts.size") == 1
    expect findings.text_at("relies_on.0.product") == "pads"
    expect findings.text_at("relies_on.0.device") == "brewer"

    approve_by([team.category, team.supply], pads)
    team.approve_in_north(pods)
    for manager in [team.north, team.category, team.supply] {
      expect is_refused(approve(manager, pads), 409, "refill_needed")
      expect manager.post("{pads}/approve", `{"accept_refill_gaps":true}`).status() == 200
    }

    expect team.status_of("leeds", "pads") == "leaving"
  })
}

test "a device that sells but has no date counts as sold today, until it's given one" {
  with_groceries(team => {
    case = team.propose_dropping_ink(none)
    expect team.finding(case, "refill_gaps") == ink_gap(365)
    expect is_refused(approve(team.supply, case), 409, "refill_needed")
    expect not team.planner.get("/stores/leeds/listings").contains("last_sold")
    wait(day)
    expect team.finding(case, "refill_gaps") == ink_gap(365)

    team.list("leeds", "printer", yearly_units: 0)
    expect team.finding(case, "refill_gaps") == "[]"
    team.list("leeds", "printer", sold_days_ago: 366)
    expect team.finding(case, "refill_gaps") == "[]"
    team.list("leeds", "printer", yearly_units: 0, sold_days_ago: 365)
    expect team.finding(case, "refill_gaps") == ink_gap(0)
  })
}

test "a device with no date links the cases that have its refills" {
  with_groceries(team => {
    ink = team.propose_dropping_ink(none)
    team.save_product("ink2", Product { refill_for: ["printer"] })
    team.list("leeds", "ink2")
    ink2 = team.propose("leeds/ink2")
    for (case, other) in [(ink, ink2), (ink2, ink)] {
      findings = team.north.get("{case}/findings")
      expect findings.json_at("refill_gaps") == "[]"
      expect findings.int_at("conflicts.size") == 1
      expect "/cases/{findings.text_at("conflicts.0")}" == other
      expect findings.text_at("relies_on.0.device") == "printer"
    }
  })
}

test "a gap that opens after approval holds up the next step, until it's accepted" {
  with_groceries(team => {
    case = team.propose_dropping_ink(400)
    team.approve_in_north(case)
    steps = [
      ("stop-orders", "approved", "stopped_orders"),
      ("sell-down", "orders_stopped", "began_sell_down"),
      ("remove", "selling_down", "removed"),
    ]
    next = each(0..3)
    for (step, _, _) in steps[..next] {
      expect team.supply.post("{case}/{step}", `{}`).status() == 200
    }

    team.list("leeds", "printer", sold_days_ago: 0)
    (held_up, stage, action) = steps[next]
    expect needs_ink_for("printer", team.supply.post("{case}/{held_up}", `{}`))
    expect team.supply.get(case).text_at("stage") == stage
    accepted = team.supply.post("{case}/{held_up}", accepting)
    expect accepted.status() == 200
      and last_actions(accepted, 2) == ["accepted_refill_gaps", action]

    power_loss()
    start([])
    for (step, _, _) in steps[next + 1..] {
      expect team.supply.post("{case}/{step}", `{}`).status() == 200
    }
  })
}

test "a later sale doesn't make an accepted gap new, but another device does" {
  with_groceries(team => {
    case = team.propose_dropping_ink(1)
    for manager in [team.category, team.supply, team.north] {
      expect manager.post("{case}/approve", accepting).status() == 200
    }

    team.list("leeds", "printer", sold_days_ago: 0)
    stopped = team.supply.post("{case}/stop-orders", each(`{}`, accepting))
    expect stopped.status() == 200 and last_actions(stopped, 2) == ["approved", "stopped_orders"]

    team.save_product("copier")
    team.list("leeds", "copier", sold_days_ago: 0)
    team.save_product("ink", Product { refill_for: ["printer", "copier"] })
    expect needs_ink_for("copier", team.supply.post("{case}/sell-down", `{}`))

    // The printer's gap is still accepted, though it was closed when the copier's was accepted.
    team.list("leeds", "printer", sold_days_ago: 400)
    expect team.supply.post("{case}/sell-down", accepting).status() == 200
    team.list("leeds", "printer", sold_days_ago: 0)
    expect team.supply.post("{case}/remove", `{}`).status() == 200
  })
}

test "a case hasn't accepted a gap that was closed when it won its last approval" {
  with_groceries(team => {
    case = team.propose_dropping_ink(0)
    for manager in [team.category, team.supply] {
      expect manager.post("{case}/approve", accepting).status() == 200
    }

    team.list("leeds", "printer", sold_days_ago: 400)
    expect team.north.post("{case}/approve", accepting).text_at("stage") == "approved"
    team.list("leeds", "printer", sold_days_ago: 0)
    expect needs_ink_for("printer", team.supply.post("{case}/stop-orders", `{}`))
  })
}

test "a gap is refused after the stage and essentials and before stock, and a refusal accepts nothing" {
  with_groceries(team => {
    case = team.propose_dropping_ink(400)
    team.approve_in_north(case)
    for step in ["stop-orders", "sell-down"] { _ = team.supply.post("{case}/{step}", `{}`) }
    team.list("leeds", "printer", sold_days_ago: 0)
    team.list("leeds", "ink", stock: 5)
    expect is_refused(team.supply.post("{case}/sell-down", `{}`), 409, "wrong_stage")

    team.save_need("ink", is_essential: true)
    team.save_product("ink", Product { needs: ["ink"], refill_for: ["printer"] })
    expect is_refused(team.supply.post("{case}/remove", `{}`), 409, "essential_need")
    team.save_need("ink", is_essential: false)

    expect needs_ink_for("printer", team.supply.post("{case}/remove", `{}`))
    expect is_refused(team.supply.post("{case}/remove", accepting), 409, "stock_left")
    expect needs_ink_for("printer", team.supply.post("{case}/remove", `{"write_off_stock":true}`))
    listings = team.supply.get("/stores/leeds/listings")
    expect listings.text_at("items.2.product") == "ink" and listings.int_at("items.2.stock") == 5

    removed =
      team.supply.post("{case}/remove", `{"accept_refill_gaps":true,"write_off_stock":true}`)
    expect removed.int_at("written_off_units") == 5
    expect last_actions(removed, 3) == ["began_sell_down", "accepted_refill_gaps", "removed"]
  })
}

test "when managers take a step at once, just one does, and that one has accepted the gap" {
  with_groceries(team => {
    case = team.propose_dropping_ink(400)
    team.approve_in_north(case)
    team.list("leeds", "printer", sold_days_ago: 0)
    other = hire(team.admin, "sid", supply_job)
    tries = [(team.supply, `{}`), (other, accepting), (team.supply, accepting)]
    statuses = simulate(only: [], () => {
      tasks.map_index(3, at => tries[at].0.post("{case}/stop-orders", tries[at].1).status())
    })

    expect statuses[0] == 409 and statuses.sorted() == [200, 409, 409]
    expect last_actions(other.get(case), 3)
      == ["approved", "accepted_refill_gaps", "stopped_orders"]
  })
}

// Green tea's shoppers would switch to mint, and mint's to green.
fn propose_rivals(team: Team) -> List<Text> {
  team.save_shares("mint", `{"green":0.9}`)
  [team.propose("leeds/green"), team.propose("leeds/mint")]
}

test "of two cases that rely on each other, the second waits until the first is over" {
  with_groceries(team => {
    [green, mint] = propose_rivals(team) else panic("there are two")
    expect "/cases/{team.north.get("{green}/findings").text_at("conflicts.0")}" == mint
    expect "/cases/{team.north.get("{mint}/findings").text_at("conflicts.0")}" == green

    expect approve(team.supply, mint).contains("approved_by")
    team.approve_in_north(green)
    waiting = team.supply.get(mint)
    expect not waiting.contains("approved_by")
    expect waiting.text_at("history.2.action") == "reset_approvals"

    for step in ["stop-orders", "sell-down"] {
      refused = approve(team.supply, mint)
      expect is_refused(refused, 409, "mutual_reliance")
        and "/cases/{refused.text_at("case")}" == green
      expect team.supply.post("{green}/{step}", `{}`).status() == 200
    }

    (who, ending, body) =
      each((team.supply, "remove", `{"write_off_stock":true}`), (team.planner, "withdraw", `{}`))
    expect who.post("{green}/{ending}", body).status() == 200
    team.approve_in_north(mint)
  })
}

test "a manager whose approval was reset can give it again, but not in another role" {
  with_groceries(team => {
    [green, mint] = propose_rivals(team) else panic("there are two")
    job = "/people/{approve(team.north, mint).text_at("history.1.by")}/job"
    team.approve_in_north(green)
    expect team.planner.post("{green}/withdraw", `{}`).status() == 200

    expect team.admin.put(job, supply_job).status() == 200
    expect is_refused(approve(team.north, mint), 403, "two_roles")
    expect team.admin.put(job, north_job).status() == 200
    team.approve_in_north(mint)
  })
}

test "a finished case no longer conflicts with the one that waited for it" {
  with_groceries(team => {
    [green, mint] = propose_rivals(team) else panic("there are two")
    team.approve_in_north(green)
    for step in ["stop-orders", "sell-down"] { _ = team.supply.post("{green}/{step}", `{}`) }
    expect team.supply.post("{green}/remove", `{"write_off_stock":true}`).status() == 200
    for case in [green, mint] {
      findings = team.north.get("{case}/findings")
      expect findings.json_at("conflicts") == "[]" and findings.json_at("relied_on_by") == "[]"
    }
  })
}

test "the same two products in different stores aren't a conflict" {
  with_groceries(team => {
    team.save_shares("mint", `{"green":0.9}`)
    (green, _) = (team.propose("leeds/green"), team.propose("bath/mint"))
    expect team.has_no_findings(green)
  })
}

test "when two cases that rely on each other get their last approvals at once, one wins" {
  with_groceries(team => {
    both = propose_rivals(team)
    for case in both { approve_by([team.category, team.supply], case) }

    statuses =
      simulate(only: [], () => tasks.map_index(2, at => approve(team.north, both[at]).status()))
    expect statuses.sorted() == [200, 409]
    expect team.north.get("/cases?stage=approved").int_at("items.size") == 1
  })
}

// This runs many times, each with a different crash, power loss or disk fault inside `simulate`.
test "whatever fails, an approval is saved whole or not at all, and a retry doesn't repeat it" {
  set_time_limit(120s)
  with_groceries(team => {
    [green, mint] = propose_rivals(team) else panic("there are two")
    for manager in [team.category, team.supply] {
      for case in [green, mint] { expect approve(manager, case).status() == 200 }
    }

    north = team.north.with_header("idempotency-key", "last")
    reply = simulate(() => approve(north, green))
    is_approved = team.planner.get(green).text_at("stage") == "approved"
    if reply.end is :status(200) { expect is_approved }
    expect team.status_of("leeds", "green") == if is_approved { "leaving" } else { "proposed" }
    expect team.planner.get(mint).contains("approved_by") != is_approved

    expect approve(north, green).status() == 200
    power_loss()
    start([])
    expect team.planner.get(green).int_at("history.size") == 4
    expect is_refused(approve(team.supply, mint), 409, "mutual_reliance")
  })
}

test "the server agrees with a plain model, whatever people do" (seed: u64) {
  set_time_limit(120s)
  with_server(() => { _ = walks.walk(seed, 100) })
}

// Walks that never got far would agree with any model.
test "a few walks reach every stage and every refusal" {
  set_time_limit(120s)
  var seen = Set<Text>()
  for seed in 0..16 { with_server(() => seen.add_all(walks.walk(u64(seed), 100))) }
  refusals =
    "wrong_role not_listed in_another_case not_author not_a_reviewer two_roles wrong_stage "
      + "already_approved essential_need mutual_reliance refill_needed stock_left own_refill "
      + "not_allowed not_in_case repeated_line no_lines no_change stale_revision not_a_planner "
      + "has_approved"
  expected = Stage.all.map(stage => copy stage.name)
    + refusals.words().map(code => copy code)
    + ["reset_approvals", "shared_need", "shared_device", "inherited_units", "late_gap"]
    + ["amended_removed", "amended_by_manager", "late_amendment"]
    + ["handed_over_removed", "own_proposal", "own_gap", "step_by_earlier_author"]
  expect expected.filter(kind => not seen.has(kind)) == []
}

// The next tests set up twice on one server, so each name gets people and a store of its own.
fn open_store(name: Str) -> Team {
  team = hire_team("-{name}")
  team.save_store(name, "north")
  team
}

// Sends each route a request that works, for the next two tests to copy.
fn set_up_customer(name: Str) -> Customer {
  team = open_store(name)
  Team { admin, steward, planner, category, supply, north, .. } = team
  team.save_need("formula", is_essential: true)
  team.save_need("milk", is_essential: false)
  for product in ["a", "b", "c"] {
    team.save_product(product, Product { category: "baby", needs: ["formula", "milk"] })
    team.list(name, product, yearly_units: 3, stock: 2)
  }

  team.list(name, "a b", yearly_units: 3, stock: 2)
  team.save_product("scoop", Product { refill_for: ["a", "b"], refill_days: 30 })
  team.save_shares("a", `{"b":0.5,"c":0.2}`)
  _ = supply.post("{team.propose("{name}/a")}/reject", `{}`)
  amended = team.propose("{name}/a")
  more = lines("{name}/b")
  _ = planner.post(
    "{amended}/amend",
    `{"take_out":[{"product":"a"}],"sell_down_days":20,"add":` + more + "}",
  )
  _ = planner.post("{amended}/withdraw", `{"comment":"Too soon"}`)
  finished = team.propose("{name}/c")
  team.approve_in_north(finished)
  for step in ["stop-orders", "sell-down"] { _ = supply.post("{finished}/{step}", `{}`) }
  _ = supply.post("{finished}/remove", `{"write_off_stock":true}`)
  _ = hire(admin, "pam-{name}", planner_job)
  for product in ["a", "b"] {
    case = team.propose("{name}/{product}")
    _ = hand_to(planner, case, id_of(admin, "pam-{name}"))
    _ = hand_to(admin, case, id_of(admin, "pat-{name}"))
    _ = approve(category, case)
    _ = supply.post("{case}/approve", `{"revision":1,"accept_refill_gaps":true}`)
  }

  change = json.object().put("old_password", "{name} password").put("password", "a new password")
  changed = hire(admin, name, planner_job).post("/password", change.finish())
  spare = "/people/{changed.text_at("id")}"
  _ = admin.put("{spare}/job", `{"role":"category_manager","areas":["baby"]}`)
  _ = admin.put("{spare}/job", `{"role":"regional_manager","areas":["north","south"]}`)
  for role in ["planner", "supply_manager"] {
    _ = admin.put("{spare}/job", json.object().put("role", role).finish())
  }

  _ = admin.delete(spare)

  Customer {
    people: [admin, steward, planner, category, supply, north],
    refused: [
      (steward, "POST PUT DELETE /cases/* /people/*"),
      (
        planner,
        "POST PUT DELETE /* except /cases /cases/:id/amend /cases/:id/withdraw /cases/:id/hand-over /login /logout /password",
      ),
      (
        supply,
        "POST PUT DELETE /stores/* /products/* /needs/* /people/* /cases /cases/:id/withdraw /cases/:id/hand-over",
      ),
      (
        north,
        "POST PUT DELETE /* except /cases/:id/amend /cases/:id/approve /cases/:id/reject /login /logout /password",
      ),
    ],
  }
}

test "strangers see nothing, and each role is refused what isn't its work" {
  set_time_limit(5m)
  access_test.run(with_server, set_up_customer, [:shared("/*")])
}

// A seed takes over ten seconds, so this is as many as a release tries, and not all 128.
type SearchSeed = request_search.Seed where it < 32

test "no sequence of requests breaks a rule or causes a panic" (seed: SearchSeed) {
  set_time_limit(10m)

  // The search seldom gets these to save anything. The next test is for the steps after approval.
  steps = ["POST /cases/:id/stop-orders", "POST /cases/:id/sell-down", "POST /cases/:id/remove"]
  except = steps[..] + ["POST /login", "POST /password"]
  request_search.run(with_server, seed, set_up_customer, except, requests: 150)
}

// Leaves a case at each stage after approval, and only the supply manager to send requests.
fn set_up_approved_cases(name: Str) -> Customer {
  team = open_store(name)
  steps = [("stop-orders", `{}`), ("sell-down", `{}`), ("remove", `{"write_off_stock":true}`)]
  for steps_taken, id in ["a", "b", "c", "d"] {
    team.save_product(id, Product { category: "baby" })
    team.list(name, id, yearly_units: 3, stock: 2)
    case = team.propose("{name}/{id}")
    team.approve_in_north(case)
    for (step, body) in steps[..steps_taken] {
      expect team.supply.post("{case}/{step}", body).status() == 200
    }
  }

  Customer { people: [team.supply] }
}

test "no sequence of requests after approval breaks a rule or causes a panic" (seed: SearchSeed) {
  set_time_limit(10m)

  // That's every write but the three steps, so the report has a note if one of those never saves.
  except = [
    "POST /login",
    "POST /logout",
    "POST /password",
    "POST /people",
    "PUT /people/:id/job",
    "DELETE /people/:id",
    "PUT /stores/:id",
    "PUT /needs/:id",
    "PUT /products/:id",
    "PUT /products/:id/shares",
    "POST /stores/:id/listings",
    "POST /cases",
    "POST /cases/:id/amend",
    "POST /cases/:id/approve",
    "POST /cases/:id/reject",
    "POST /cases/:id/withdraw",
    "POST /cases/:id/hand-over",
  ]

  request_search.run(with_server, seed, set_up_approved_cases, except, requests: 150)
}

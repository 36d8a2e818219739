// These tests open and accept refill gaps on the real server, on a simulated network, disk and
// clock.
import tasks
import server/scenarios { day, power_loss, start, wait }
import ./scenes {
  accepting, approve, approve_by, hire, ink_gap, is_refused, last_actions, needs_ink_for,
  supply_job,
}
import ./team { Product, with_groceries }

with scenarios

test "a manager has to accept that a recently sold device loses its refill" {
  with_groceries(team => {
    pods = Product { refill_for: ["brewer"] }
    expect is_refused(team.try_saving_product("pods", pods), 422, "unknown_product")
    team.save_product("brewer", Product { category: "home", refill_days: 10 })
    team.save_product("pods", pods)
    team.list("leeds", "brewer pods", sold_days_ago: 9)

    case = team.propose("leeds/pods")
    expect team.finding(case, "refill_gaps")
      == `[{"store":"leeds","refill":"pods","device":"brewer","needed_until":"2027-03-02"}]`
    expect is_refused(approve(team.supply, case), 409, "refill_needed")
    accepted = team.supply.post("{case}/approve", `{"accept_refill_gaps":true}`)
    expect accepted.text_at("history.1.action") == "accepted_refill_gaps"
    expect is_refused(approve(team.north, case), 409, "refill_needed")

    wait(day * 2)
    expect approve(team.north, case).status() == 200
  })
}

test "two cases that each count on the other's refill conflict, and the second is reviewed again" {
  with_groceries(team => {
    team.save_product("brewer", Product { category: "home" })
    for id in ["pods", "pads"] { team.save_product(id, Product { refill_for: ["brewer"] }) }
    team.list("leeds", "brewer pods pads", sold_days_ago: 9)

    (pods, pads) = (team.propose("leeds/pods"), team.propose("leeds/pads"))
    findings = team.north.get("{pods}/findings")
    expect findings.int_at("conflicts.size") == 1
    expect findings.text_at("relies_on.0.product") == "pads"
    expect findings.text_at("relies_on.0.device") == "brewer"

    approve_by([team.category, team.supply], pads)
    team.approve_in_north(pods)
    for manager in [team.north, team.category, team.supply] {
      expect is_refused(approve(manager, pads), 409, "refill_needed")
      expect manager.post("{pads}/approve", `{"accept_refill_gaps":true}`).status() == 200
    }

    expect team.status_of("leeds", "pads") == "leaving"
  })
}

test "a device that sells but has no date counts as sold today, until it's given one" {
  with_groceries(team => {
    case = team.propose_dropping_ink(none)
    expect team.finding(case, "refill_gaps") == ink_gap(365)
    expect is_refused(approve(team.supply, case), 409, "refill_needed")
    expect not team.planner.get("/stores/leeds/listings").contains("last_sold")
    wait(day)
    expect team.finding(case, "refill_gaps") == ink_gap(365)

    team.list("leeds", "printer", yearly_units: 0)
    expect team.finding(case, "refill_gaps") == "[]"
    team.list("leeds", "printer", sold_days_ago: 366)
    expect team.finding(case, "refill_gaps") == "[]"
    team.list("leeds", "printer", yearly_units: 0, sold_days_ago: 365)
    expect team.finding(case, "refill_gaps") == ink_gap(0)
  })
}

test "a device with no date links the cases that have its refills" {
  with_groceries(team => {
    ink = team.propose_dropping_ink(none)
    team.save_product("ink2", Product { refill_for: ["printer"] })
    team.list("leeds", "ink2")
    ink2 = team.propose("leeds/ink2")
    for (case, other) in [(ink, ink2), (ink2, ink)] {
      findings = team.north.get("{case}/findings")
      expect findings.json_at("refill_gaps") == "[]"
      expect findings.int_at("conflicts.size") == 1
      expect "/cases/{findings.text_at("conflicts.0")}" == other
      expect findings.text_at("relies_on.0.device") == "printer"
    }
  })
}

test "a gap that opens after approval holds up the next step, until it's accepted" {
  with_groceries(team => {
    case = team.propose_dropping_ink(400)
    team.approve_in_north(case)
    steps = [
      ("stop-orders", "approved", "stopped_orders"),
      ("sell-down", "orders_stopped", "began_sell_down"),
      ("remove", "selling_down", "removed"),
    ]
    next = each(0..3)
    for (step, _, _) in steps[..next] {
      expect team.supply.post("{case}/{step}", `{}`).status() == 200
    }

    team.list("leeds", "printer", sold_days_ago: 0)
    (held_up, stage, action) = steps[next]
    expect needs_ink_for("printer", team.supply.post("{case}/{held_up}", `{}`))
    expect team.supply.get(case).text_at("stage") == stage
    accepted = team.supply.post("{case}/{held_up}", accepting)
    expect accepted.status() == 200
      and last_actions(accepted, 2) == ["accepted_refill_gaps", action]

    power_loss()
    start([])
    for (step, _, _) in steps[next + 1..] {
      expect team.supply.post("{case}/{step}", `{}`).status() == 200
    }
  })
}

test "a later sale doesn't make an accepted gap new, but another device does" {
  with_groceries(team => {
    case = team.propose_dropping_ink(1)
    for manager in [team.category, team.supply, team.north] {
      expect manager.post("{case}/approve", accepting).status() == 200
    }

    team.list("leeds", "printer", sold_days_ago: 0)
    stopped = team.supply.post("{case}/stop-orders", each(`{}`, accepting))
    expect stopped.status() == 200 and last_actions(stopped, 2) == ["approved", "stopped_orders"]

    team.save_product("copier")
    team.list("leeds", "copier", sold_days_ago: 0)
    team.save_product("ink", Product { refill_for: ["printer", "copier"] })
    expect needs_ink_for("copier", team.supply.post("{case}/sell-down", `{}`))

    // The printer's gap is still accepted, though it was closed when the copier's was accepted.
    team.list("leeds", "printer", sold_days_ago: 400)
    expect team.supply.post("{case}/sell-down", accepting).status() == 200
    team.list("leeds", "printer", sold_days_ago: 0)
    expect team.supply.post("{case}/remove", `{}`).status() == 200
  })
}

test "a case hasn't accepted a gap that was closed when it won its last approval" {
  with_groceries(team => {
    case = team.propose_dropping_ink(0)
    for manager in [team.category, team.supply] {
      expect manager.post("{case}/approve", accepting).status() == 200
    }

    team.list("leeds", "printer", sold_days_ago: 400)
    expect team.north.post("{case}/approve", accepting).text_at("stage") == "approved"
    team.list("leeds", "printer", sold_days_ago: 0)
    expect needs_ink_for("printer", team.supply.post("{case}/stop-orders", `{}`))
  })
}

test "a gap is refused after the stage and essentials and before stock, and a refusal accepts nothing" {
  with_groceries(team => {
    case = team.propose_dropping_ink(400)
    team.approve_in_north(case)
    for step in ["stop-orders", "sell-down"] { _ = team.supply.post("{case}/{step}", `{}`) }
    team.list("leeds", "printer", sold_days_ago: 0)
    team.list("leeds", "ink", stock: 5)
    expect is_refused(team.supply.post("{case}/sell-down", `{}`), 409, "wrong_stage")

    team.save_need("ink", is_essential: true)
    team.save_product("ink", Product { needs: ["ink"], refill_for: ["printer"] })
    expect is_refused(team.supply.post("{case}/remove", `{}`), 409, "essential_need")
    team.save_need("ink", is_essential: false)

    expect needs_ink_for("printer", team.supply.post("{case}/remove", `{}`))
    expect is_refused(team.supply.post("{case}/remove", accepting), 409, "stock_left")
    expect needs_ink_for("printer", team.supply.post("{case}/remove", `{"write_off_stock":true}`))
    listings = team.supply.get("/stores/leeds/listings")
    expect listings.text_at("items.2.product") == "ink" and listings.int_at("items.2.stock") == 5

    removed =
      team.supply.post("{case}/remove", `{"accept_refill_gaps":true,"write_off_stock":true}`)
    expect removed.int_at("written_off_units") == 5
    expect last_actions(removed, 3) == ["began_sell_down", "accepted_refill_gaps", "removed"]
  })
}

test "when managers take a step at once, just one does, and that one has accepted the gap" {
  with_groceries(team => {
    case = team.propose_dropping_ink(400)
    team.approve_in_north(case)
    team.list("leeds", "printer", sold_days_ago: 0)
    other = hire(team.admin, "sid", supply_job)
    tries = [(team.supply, `{}`), (other, accepting), (team.supply, accepting)]
    statuses = simulate(only: [], () => {
      tasks.map_index(3, at => tries[at].0.post("{case}/stop-orders", tries[at].1).status())
    })

    expect statuses[0] == 409 and statuses.sorted() == [200, 409, 409]
    expect last_actions(other.get(case), 3)
      == ["approved", "accepted_refill_gaps", "stopped_orders"]
  })
}

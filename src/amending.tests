// These tests amend cases on the real server, on a simulated network, disk and clock.
import tasks
import server/scenarios { power_loss, start }
import ./scenes {
  add, amend, approve, approve_by, exchange, hire, is_refused, last_actions, lines, north_job,
  planner_job, reviews, sixty_days, steward_job, supply_job, take_out,
}
import ./team { Product, with_tea_shops }

with scenarios

// A revision's reply.
fn revision(added: Str, taken_out: Str, days: Int) -> Text {
  "\{\"added\":{lines(added)},\"taken_out\":{lines(taken_out)},\"sell_down_days\":{days}}"
}

test "a new case is at revision 1, which added its lines" {
  with_tea_shops(team => {
    case = team.propose("leeds/green bath/scone")
    expect team.south.get(case).int_at("revision") == 1
    expect team.south.get("{case}/revisions/1").body == revision("leeds/green bath/scone", "", 30)
    for n in ["0", "2", "-1", "one", "99999999999999999999"] {
      expect team.south.get("{case}/revisions/{n}").status() == 404
    }

    expect team.south.get("/cases/nothing/revisions/1").status() == 404
  })
}

test "an approval of another revision is refused, straight after a wrong stage" {
  with_tea_shops(team => {
    case = team.propose("leeds/green")
    stale = each(0, 2, -1)
    expect is_refused(approve(team.south, case, stale), 403, "not_a_reviewer")
    expect is_refused(approve(team.north, case, stale), 409, "stale_revision")
    expect reviews(approve(team.north, case, 1)) == "supply drinks north+"
    expect is_refused(approve(team.north, case, stale), 409, "stale_revision")
    approve_by([team.supply, team.category], case)
    expect is_refused(approve(team.north, case, stale), 409, "wrong_stage")
    expect team.supply.post("{case}/stop-orders", `{"revision":1}`).status() == 400
  })
}

test "taking out the store that has a gap lets the rest of the case go ahead" {
  with_tea_shops(team => {
    case = team.propose("leeds/green york/green bath/green")
    expect team.north.get("{case}/findings").int_at("essential_gaps.size") == 1
    amended = amend(team.planner, case, `{"take_out":[{"store":"york"}],"comment":"No mint"}`)
    expect amended.int_at("revision") == 2 and amended.int_at("history.1.revision") == 2
    expect ["action", "comment"].map(it => amended.text_at("history.1.{it}"))
      == ["amended", "No mint"]
    expect not amended.json_at("history.0").contains("revision")

    expect team.north.get("{case}/findings").json_at("essential_gaps") == "[]"
    estimate = team.north.get("{case}/estimate")
    expect ["demand", "transferred", "lost"].map(it => estimate.int_at("totals.{it}_units"))
      == [2_000, 1_200, 800]
    _ = team.propose("york/green")

    expect is_refused(team.supply.post("{case}/approve", `{}`), 409, "stale_revision")
    approve_by([team.supply, team.category, team.north, team.south], case, 2)
    expect team.north.get(case).text_at("stage") == "approved"
    expect team.north.get("{case}/revisions/1").body
      == revision("leeds/green york/green bath/green", "", 30)
    expect team.north.get("{case}/revisions/2").body == revision("", "york/green", 30)
    expect team.north.get("{case}/revisions/3").status() == 404
  })
}

test "an added line clears the approvals of every line in its store" {
  with_tea_shops(team => {
    case = team.propose("leeds/green bath/scone")
    approve_by([team.supply, team.category, team.bakery, team.south], case)
    expect reviews(add(team.planner, case, "york/scone")) == "supply drinks+ north bakery south+"
    amended = add(team.planner, case, "leeds/scone")
    expect reviews(amended) == "supply drinks north bakery south+"
    expect amended.json_at("lines") == lines("leeds/green bath/scone york/scone leeds/scone")
  })
}

test "a refused amendment changes nothing" {
  with_tea_shops(team => {
    (case, pat) = (team.propose("leeds/green"), team.planner)
    _ = team.propose("leeds/scone")
    before = pat.get(case).body
    expect is_refused(take_out(pat, case, "bath/"), 422, "not_in_case")
    expect is_refused(add(pat, case, "leeds/green"), 422, "repeated_line")
    expect is_refused(add(pat, case, "york/mint"), 422, "not_listed")
    expect is_refused(add(pat, case, "bath/green leeds/scone"), 409, "in_another_case")
    expect is_refused(take_out(pat, case, "/green"), 422, "no_lines")
    expect is_refused(amend(pat, case, `{"sell_down_days":30}`), 422, "no_change")
    expect is_refused(amend(pat, case, `{"comment":"Hello"}`), 422, "no_change")
    for other in [hire(team.admin, "pia", planner_job), team.admin] {
      expect is_refused(amend(other, case, sixty_days), 403, "not_allowed")
    }

    expect pat.get(case).body == before and pat.get("{case}/revisions/2").status() == 404
    expect reviews(exchange(pat, case, "/green", "bath/green")) == "supply drinks south"
  })
}

test "selectors may overlap, and a revision lists its lines in the case's order" {
  with_tea_shops(team => {
    case = team.propose("bath/scone york/scone leeds/green bath/green leeds/mint leeds/scone")
    amended = exchange(team.planner, case, "leeds/green /green bath/ bath/", "york/green bath/mint")
    expect amended.json_at("lines")
      == lines("york/scone leeds/mint leeds/scone york/green bath/mint")
    expect amend(team.planner, case, sixty_days).int_at("sell_down_days") == 60
    expect team.planner.post("{case}/withdraw", `{}`).status() == 200

    expect team.north.get("{case}/revisions/2").body
      == revision("york/green bath/mint", "bath/scone leeds/green bath/green", 30)
    expect team.north.get("{case}/revisions/3").body == revision("", "", 60)
    expect team.statuses("bath") == ["staying", "staying", "staying"]
  })
}

test "an amendment with two faults is refused for the earlier one" {
  with_tea_shops(team => {
    (case, pat) = (team.propose("leeds/green"), team.planner)
    _ = team.propose("leeds/scone")
    expect is_refused(take_out(team.steward, case, "bath/"), 403, "not_allowed")
    refused = exchange(pat, case, "/green bath/green", "bath/green bath/green")
    expect is_refused(refused, 422, "not_in_case") and refused.text_at("store") == "bath"
    expect is_refused(add(pat, case, "york/mint bath/mint bath/mint"), 422, "repeated_line")
    expect is_refused(exchange(pat, case, "/green", "leeds/green"), 422, "repeated_line")
    expect is_refused(add(pat, case, "york/mint leeds/scone"), 422, "not_listed")
    expect is_refused(add(pat, case, "leeds/scone york/mint"), 409, "in_another_case")

    expect pat.post("{case}/withdraw", `{}`).status() == 200
    expect is_refused(take_out(team.steward, case, "bath/"), 403, "not_allowed")
    expect is_refused(take_out(pat, case, "bath/"), 409, "wrong_stage")
    expect take_out(pat, "/cases/nothing", "bath/").status() == 404
  })
}

test "a selector needs a store or a product, no field is null, and no list has over 5,000" {
  with_tea_shops(team => {
    (case, pat) = (team.propose("leeds/green bath/green"), team.planner)
    for body in [
      `{"take_out":[{}]}`,
      `{"take_out":[{"store":null,"product":"green"}]}`,
      `{"take_out":null}`,
      `{"add":[{"store":"york"}]}`,
      `{"sell_down_days":null}`,
      `{"sell_down_days":3651}`,
      `{"title":"Another"}`,
    ] {
      expect amend(pat, case, body).status() == 400
    }

    expect add(pat, case, "york/green ".repeat(5_001)).status() == 400
    expect is_refused(add(pat, case, "york/green ".repeat(5_000)), 422, "repeated_line")
    expect take_out(pat, case, "bath/ ".repeat(5_001)).status() == 400
    expect take_out(pat, case, "bath/ ".repeat(5_000)).json_at("lines") == lines("leeds/green")
  })
}

test "a review that was dropped comes back without its approval" {
  with_tea_shops(team => {
    case = team.propose("leeds/green bath/scone")
    approve_by([team.supply, team.bakery, team.north, team.south], case)
    expect reviews(take_out(team.planner, case, "bath/")) == "supply+ drinks north+"
    expect reviews(add(team.planner, case, "bath/scone")) == "supply drinks north+ bakery south"
  })
}

test "a manager who objects to one store takes it out, and supply has the last word" {
  with_tea_shops(team => {
    case = team.propose("leeds/green bath/green")
    approve_by([team.supply, team.category, team.north], case)
    expect is_refused(take_out(team.south, case, "/green"), 403, "not_allowed")
    amended = take_out(team.south, case, "bath/")
    expect reviews(amended) == "supply drinks+ north+" and amended.text_at("stage") == "in_review"

    team.give_job("sol", supply_job)
    expect is_refused(approve(team.south, case, 2), 403, "two_roles")
    expect approve(team.supply, case, 2).text_at("stage") == "approved"
  })
}

test "a line keeps the region that it joined with, and a new line takes today's" {
  with_tea_shops(team => {
    case = team.propose("leeds/green bath/green")
    approve_by([team.supply, team.north, team.south], case)
    team.save_store("leeds", "south")
    expect reviews(amend(team.planner, case, sixty_days)) == "supply drinks north+ south+"
    expect reviews(add(team.planner, case, "leeds/scone")) == "supply drinks north south bakery"
    expect is_refused(take_out(team.south, case, "leeds/green"), 403, "not_allowed")
    expect take_out(team.south, case, "leeds/scone").status() == 200
  })
}

test "a manager may only take lines out, and only of a case that they may review" {
  with_tea_shops(team => {
    case = team.propose("leeds/green york/green leeds/scone york/scone")
    for manager in [team.supply, team.category, team.north] {
      expect is_refused(add(manager, case, "leeds/mint"), 403, "not_allowed")
      expect is_refused(amend(manager, case, sixty_days), 403, "not_allowed")
      expect is_refused(take_out(manager, case, "bath/"), 422, "not_in_case")
    }

    expect is_refused(take_out(team.south, case, "bath/"), 403, "not_allowed")
    expect is_refused(take_out(team.category, case, "york/ bath/"), 403, "not_allowed")
    expect take_out(team.category, case, "york/green").status() == 200
    same_days = `{"take_out":[{"store":"york"}],"add":[],"sell_down_days":30}`
    expect amend(team.supply, case, same_days).status() == 200

    // Bakery's own amendment drops its review.
    expect reviews(take_out(team.bakery, case, "/scone")) == "supply drinks north"
    expect is_refused(take_out(team.bakery, case, "/scone"), 403, "not_allowed")
  })
}

test "an author amends only while a planner" {
  with_tea_shops(team => {
    case = team.propose("leeds/green bath/green")
    team.give_job("pat", steward_job)
    expect is_refused(take_out(team.planner, case, "bath/"), 403, "not_allowed")
    team.give_job("pat", supply_job)
    expect is_refused(take_out(team.planner, case, "bath/"), 403, "two_roles")
    team.give_job("pat", planner_job)
    expect take_out(team.planner, case, "bath/").status() == 200
  })
}

test "an approval that was cleared or dropped still counts as acting in its role" {
  with_tea_shops(team => {
    case = team.propose("leeds/green bath/green")
    approve_by([team.south], case)
    (taken_out, added) = each(("bath/", ""), ("", "bath/scone"))
    expect not exchange(team.planner, case, taken_out, added).contains("approved_by")
    team.give_job("sol", supply_job)
    expect is_refused(approve(team.south, case, 2), 403, "two_roles")
    expect is_refused(take_out(team.south, case, "leeds/"), 403, "two_roles")
    expect is_refused(amend(team.south, case, sixty_days), 403, "two_roles")
  })
}

test "a case that's under way can lose the lines that hold it up, and gain nothing" {
  with_tea_shops(team => {
    case = team.propose("leeds/green bath/green bath/scone")
    approve_by([team.supply, team.category, team.bakery, team.north, team.south], case)
    stopped = team.supply.post("{case}/stop-orders", `{}`)
    team.save_product("mint")
    expect is_refused(team.supply.post("{case}/sell-down", `{}`), 409, "essential_need")

    amended = take_out(team.supply, case, "leeds/")
    expect amended.text_at("stage") == "orders_stopped"
    expect amended.json_at("reviews") == stopped.json_at("reviews")
    expect team.supply.get("{case}/findings").json_at("essential_gaps")
      == `[{"store":"bath","need":"tea"}]`
    expect is_refused(add(team.planner, case, "york/scone"), 409, "wrong_stage")
    expect is_refused(amend(team.planner, case, sixty_days), 409, "wrong_stage")
    expect is_refused(amend(team.supply, case, sixty_days), 403, "not_allowed")
    expect take_out(team.planner, case, "/green").status() == 200

    power_loss()
    start([])
    expect team.supply.get(case).int_at("revision") == 3
    for step in ["sell-down", "remove"] {
      expect team.supply.post("{case}/{step}", `{}`).status() == 200
    }

    expect team.statuses("bath") == ["staying", "staying", "removed"]
    expect team.statuses("leeds") == ["staying", "staying", "staying"]
    expect is_refused(take_out(team.planner, case, "bath/"), 409, "wrong_stage")
  })
}

test "taking a line out of an approved case frees the case that conflicted with it" {
  with_tea_shops(team => {
    team.save_shares("green", `{"mint":0.6,"scone":0.2}`)
    team.save_shares("scone", `{"green":0.5}`)
    first = team.propose("leeds/green bath/green")
    approve_by([team.supply, team.category, team.north, team.south], first)
    second = team.propose("leeds/scone")
    expect is_refused(approve(team.supply, second, 1), 409, "mutual_reliance")

    expect take_out(team.planner, first, "leeds/").status() == 200
    expect team.supply.get("{second}/findings").json_at("conflicts") == "[]"
    estimate = team.supply.get("{second}/estimate")
    expect estimate.int_at("totals.inherited_units") == 0
    expect estimate.json_at("survivors") == `[{"product":"green","units":500,"sales":1000.00}]`
    approve_by([team.supply, team.bakery, team.north], second)
    expect team.supply.get(second).text_at("stage") == "approved"
  })
}

test "neither a gap nor a conflict stops a line from leaving an approved case" {
  with_tea_shops(team => {
    first = team.propose("leeds/green bath/green")
    approve_by([team.supply, team.category, team.north, team.south], first)
    approve_by([team.supply, team.bakery, team.north], team.propose("leeds/scone"))
    team.save_shares("green", `{"scone":0.2}`)
    team.save_shares("scone", `{"green":0.5}`)
    team.save_product("mint")

    expect take_out(team.south, first, "bath/").text_at("stage") == "approved"
    findings = team.south.get("{first}/findings")
    expect findings.int_at("conflicts.size") == 1 and findings.int_at("essential_gaps.size") == 1
  })
}

test "an amendment accepts no refill gap" {
  with_tea_shops(team => {
    team.save_product("printer")
    team.save_product("ink", Product { refill_for: ["printer"] })
    for store in ["leeds", "bath"] {
      team.list(store, "printer", sold_days_ago: 400)
      team.list(store, "ink")
    }

    case = team.propose("leeds/ink bath/ink")
    approve_by([team.supply, team.category, team.north, team.south], case)
    for store in ["leeds", "bath"] { team.list(store, "printer", sold_days_ago: 0) }
    amended = take_out(team.supply, case, "leeds/")
    expect last_actions(amended, 2) == ["approved", "amended"]
    expect amended.int_at("history.5.revision") == 2
    refused = team.supply.post("{case}/stop-orders", `{}`)
    expect is_refused(refused, 409, "refill_needed") and refused.text_at("store") == "bath"
  })
}

test "nobody both carries a case out and amends it in another role" {
  with_tea_shops(team => {
    case = team.propose("leeds/green bath/green leeds/scone")
    approve_by([team.supply, team.category, team.bakery, team.north, team.south], case)
    (sid, nat) = (hire(team.admin, "sid", supply_job), hire(team.admin, "nat", north_job))
    expect sid.post("{case}/stop-orders", `{}`).status() == 200
    expect take_out(nat, case, "leeds/scone").status() == 200

    team.give_job("sid", north_job)
    team.give_job("nat", supply_job)
    expect is_refused(take_out(sid, case, "leeds/"), 403, "two_roles")
    expect is_refused(nat.post("{case}/sell-down", `{}`), 403, "two_roles")

    // For a review, what matters is that it's too late.
    for review in ["approve", "reject"] {
      expect is_refused(sid.post("{case}/{review}", `{}`), 409, "wrong_stage")
    }
  })
}

test "when a line is added as the last approval is given, just one of them happens" {
  with_tea_shops(team => {
    case = team.propose("leeds/green")
    approve_by([team.supply, team.category], case)
    [approval, amendment] = simulate(only: [], () => tasks.map_index(2, at => {
      if at == 0 { approve(team.north, case, 1) } else { add(team.planner, case, "leeds/scone") }
    })) else panic("there are two")

    if approval.status() == 200 {
      expect is_refused(amendment, 409, "wrong_stage")
      expect team.statuses("leeds") == ["leaving", "staying", "staying"]
    } else {
      expect is_refused(approval, 409, "stale_revision")
      expect reviews(amendment) == "supply drinks north bakery"
      expect team.statuses("leeds") == ["proposed", "staying", "proposed"]
    }
  })
}

test "amendments that race can't empty a case, or give one listing to two cases" {
  with_tea_shops(team => {
    both = [team.propose("leeds/green bath/green"), team.propose("york/green")]
    statuses = simulate(
      only: [],
      () => tasks.map_index(2, at => {
        (manager, store) = if at == 0 { (team.north, "leeds/") } else { (team.south, "bath/") }
        take_out(manager, both[0], store).status()
      }) + tasks.map_index(2, at => add(team.planner, both[at], "york/scone").status()),
    )

    expect statuses[..2].sorted() == [200, 422] and statuses[2..].sorted() == [200, 409]
  })
}

test "whatever fails, an amendment is saved whole or not at all, and a retry doesn't repeat it" {
  set_time_limit(120s)
  with_tea_shops(team => {
    case = team.propose("leeds/green")
    pat = team.planner.with_header("idempotency-key", "once")
    reply = simulate(() => exchange(pat, case, "/green", "leeds/scone"))
    is_amended = pat.get(case).int_at("revision") == 2
    if reply.end is :status(200) { expect is_amended }
    expect team.statuses("leeds")
      == if is_amended {
        ["staying", "staying", "proposed"]
      } else {
        ["proposed", "staying", "staying"]
      }

    expect pat.get("{case}/revisions/2").status() == if is_amended { 200 } else { 404 }

    expect exchange(pat, case, "/green", "leeds/scone").status() == 200
    power_loss()
    start([])
    expect pat.get(case).int_at("revision") == 2
    expect pat.get("{case}/revisions/2").body == revision("leeds/scone", "leeds/green", 30)
  })
}

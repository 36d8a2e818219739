// These tests amend cases on the real server, on a simulated network, disk and clock.
import tasks
import server/scenarios { power_loss, start }
import ./main
import ./scenes { approve, approve_by, is_refused, lines, server_settings }
import ./teashops {
  add, amend, exchange, open_shops, reviews, revision, Shops, sixty_days, take_out,
}

with scenarios

fn with_shops(scene: fn(Shops)) {
  scenarios.run(main.main, settings: server_settings, () => scene(open_shops()))
}

test "a new case is at revision 1, which added its lines" {
  with_shops(shops => {
    case = shops.propose("leeds/green bath/scone")
    expect shops.south.get(case).int_at("revision") == 1
    expect shops.south.get("{case}/revisions/1").body == revision("leeds/green bath/scone", "", 30)
    for n in ["0", "2", "-1", "one", "99999999999999999999"] {
      expect shops.south.get("{case}/revisions/{n}").status() == 404
    }

    expect shops.south.get("/cases/nothing/revisions/1").status() == 404
  })
}

test "an approval of another revision is refused, straight after a wrong stage" {
  with_shops(shops => {
    case = shops.propose("leeds/green")
    stale = each(0, 2, -1)
    expect is_refused(approve(shops.south, case, stale), 403, "not_a_reviewer")
    expect is_refused(approve(shops.north, case, stale), 409, "stale_revision")
    expect reviews(approve(shops.north, case, 1)) == "supply drinks north+"
    expect is_refused(approve(shops.north, case, stale), 409, "stale_revision")
    approve_by([shops.supply, shops.drinks], case)
    expect is_refused(approve(shops.north, case, stale), 409, "wrong_stage")
    expect shops.supply.post("{case}/stop-orders", `{"revision":1}`).status() == 400
  })
}

test "taking out the store that has a gap lets the rest of the case go ahead" {
  with_shops(shops => {
    case = shops.propose("leeds/green york/green bath/green")
    expect shops.north.get("{case}/findings").int_at("essential_gaps.size") == 1
    amended = amend(shops.planner, case, `{"take_out":[{"store":"york"}],"comment":"No mint"}`)
    expect amended.int_at("revision") == 2 and amended.int_at("history.1.revision") == 2
    expect ["action", "comment"].map(it => amended.text_at("history.1.{it}"))
      == ["amended", "No mint"]
    expect not amended.json_at("history.0").contains("revision")

    expect shops.north.get("{case}/findings").json_at("essential_gaps") == "[]"
    estimate = shops.north.get("{case}/estimate")
    expect ["demand", "transferred", "lost"].map(it => estimate.int_at("totals.{it}_units"))
      == [2_000, 1_200, 800]
    _ = shops.propose("york/green")

    expect is_refused(shops.supply.post("{case}/approve", `{}`), 409, "stale_revision")
    approve_by([shops.supply, shops.drinks, shops.north, shops.south], case, 2)
    expect shops.north.get(case).text_at("stage") == "approved"
    expect shops.north.get("{case}/revisions/1").body
      == revision("leeds/green york/green bath/green", "", 30)
    expect shops.north.get("{case}/revisions/2").body == revision("", "york/green", 30)
    expect shops.north.get("{case}/revisions/3").status() == 404
  })
}

test "an added line clears the approvals of every line in its store" {
  with_shops(shops => {
    case = shops.propose("leeds/green bath/scone")
    approve_by([shops.supply, shops.drinks, shops.bakery, shops.south], case)
    expect reviews(add(shops.planner, case, "york/scone")) == "supply drinks+ north bakery south+"
    amended = add(shops.planner, case, "leeds/scone")
    expect reviews(amended) == "supply drinks north bakery south+"
    expect amended.json_at("lines") == lines("leeds/green bath/scone york/scone leeds/scone")
  })
}

test "a refused amendment changes nothing" {
  with_shops(shops => {
    (case, pat) = (shops.propose("leeds/green"), shops.planner)
    _ = shops.propose("leeds/scone")
    before = pat.get(case).body
    expect is_refused(take_out(pat, case, "bath/"), 422, "not_in_case")
    expect is_refused(add(pat, case, "leeds/green"), 422, "repeated_line")
    expect is_refused(add(pat, case, "york/mint"), 422, "not_listed")
    expect is_refused(add(pat, case, "bath/green leeds/scone"), 409, "in_another_case")
    expect is_refused(take_out(pat, case, "/green"), 422, "no_lines")
    expect is_refused(amend(pat, case, `{"sell_down_days":30}`), 422, "no_change")
    expect is_refused(amend(pat, case, `{"comment":"Hello"}`), 422, "no_change")
    for other in [scenes.hire(shops.admin, "pia", `{"role":"planner"}`), shops.admin] {
      expect is_refused(amend(other, case, sixty_days), 403, "not_allowed")
    }

    expect pat.get(case).body == before and pat.get("{case}/revisions/2").status() == 404
    expect reviews(exchange(pat, case, "/green", "bath/green")) == "supply drinks south"
  })
}

test "selectors may overlap, and a revision lists its lines in the case's order" {
  with_shops(shops => {
    case = shops.propose("bath/scone york/scone leeds/green bath/green leeds/mint leeds/scone")
    amended =
      exchange(shops.planner, case, "leeds/green /green bath/ bath/", "york/green bath/mint")
    expect amended.json_at("lines")
      == lines("york/scone leeds/mint leeds/scone york/green bath/mint")
    expect amend(shops.planner, case, sixty_days).int_at("sell_down_days") == 60
    expect shops.planner.post("{case}/withdraw", `{}`).status() == 200

    expect shops.north.get("{case}/revisions/2").body
      == revision("york/green bath/mint", "bath/scone leeds/green bath/green", 30)
    expect shops.north.get("{case}/revisions/3").body == revision("", "", 60)
    expect shops.statuses("bath") == ["staying", "staying", "staying"]
  })
}

test "an amendment with two faults is refused for the earlier one" {
  with_shops(shops => {
    (case, pat) = (shops.propose("leeds/green"), shops.planner)
    _ = shops.propose("leeds/scone")
    expect is_refused(take_out(shops.steward, case, "bath/"), 403, "not_allowed")
    refused = exchange(pat, case, "/green bath/green", "bath/green bath/green")
    expect is_refused(refused, 422, "not_in_case") and refused.text_at("store") == "bath"
    expect is_refused(add(pat, case, "york/mint bath/mint bath/mint"), 422, "repeated_line")
    expect is_refused(exchange(pat, case, "/green", "leeds/green"), 422, "repeated_line")
    expect is_refused(add(pat, case, "york/mint leeds/scone"), 422, "not_listed")
    expect is_refused(add(pat, case, "leeds/scone york/mint"), 409, "in_another_case")

    expect pat.post("{case}/withdraw", `{}`).status() == 200
    expect is_refused(take_out(shops.steward, case, "bath/"), 403, "not_allowed")
    expect is_refused(take_out(pat, case, "bath/"), 409, "wrong_stage")
    expect take_out(pat, "/cases/nothing", "bath/").status() == 404
  })
}

test "a selector needs a store or a product, no field is null, and no list has over 5,000" {
  with_shops(shops => {
    (case, pat) = (shops.propose("leeds/green bath/green"), shops.planner)
    for body in [
      `{"take_out":[{}]}`,
      `{"take_out":[{"store":null,"product":"green"}]}`,
      `{"take_out":null}`,
      `{"add":[{"store":"york"}]}`,
      `{"sell_down_days":null}`,
      `{"sell_down_days":3651}`,
      `{"title":"Another"}`,
    ] {
      expect amend(pat, case, body).status() == 400
    }

    expect add(pat, case, "york/green ".repeat(5_001)).status() == 400
    expect is_refused(add(pat, case, "york/green ".repeat(5_000)), 422, "repeated_line")
    expect take_out(pat, case, "bath/ ".repeat(5_001)).status() == 400
    expect take_out(pat, case, "bath/ ".repeat(5_000)).json_at("lines") == lines("leeds/green")
  })
}

test "a review that was dropped comes back without its approval" {
  with_shops(shops => {
    case = shops.propose("leeds/green bath/scone")
    approve_by([shops.supply, shops.bakery, shops.north, shops.south], case)
    expect reviews(take_out(shops.planner, case, "bath/")) == "supply+ drinks north+"
    expect reviews(add(shops.planner, case, "bath/scone")) == "supply drinks north+ bakery south"
  })
}

const supply_job = `{"role":"supply_manager"}`

test "a manager who objects to one store takes it out, and supply has the last word" {
  with_shops(shops => {
    case = shops.propose("leeds/green bath/green")
    approve_by([shops.supply, shops.drinks, shops.north], case)
    expect is_refused(take_out(shops.south, case, "/green"), 403, "not_allowed")
    amended = take_out(shops.south, case, "bath/")
    expect reviews(amended) == "supply drinks+ north+" and amended.text_at("stage") == "in_review"

    shops.give_job("sol", supply_job)
    expect is_refused(approve(shops.south, case, 2), 403, "two_roles")
    expect approve(shops.supply, case, 2).text_at("stage") == "approved"
  })
}

test "a line keeps the region that it joined with, and a new line takes today's" {
  with_shops(shops => {
    case = shops.propose("leeds/green bath/green")
    approve_by([shops.supply, shops.north, shops.south], case)
    shops.save_store("leeds", "south")
    expect reviews(amend(shops.planner, case, sixty_days)) == "supply drinks north+ south+"
    expect reviews(add(shops.planner, case, "leeds/scone")) == "supply drinks north south bakery"
    expect is_refused(take_out(shops.south, case, "leeds/green"), 403, "not_allowed")
    expect take_out(shops.south, case, "leeds/scone").status() == 200
  })
}

test "a manager may only take lines out, and only of a case that they may review" {
  with_shops(shops => {
    case = shops.propose("leeds/green york/green leeds/scone york/scone")
    for manager in [shops.supply, shops.drinks, shops.north] {
      expect is_refused(add(manager, case, "leeds/mint"), 403, "not_allowed")
      expect is_refused(amend(manager, case, sixty_days), 403, "not_allowed")
      expect is_refused(take_out(manager, case, "bath/"), 422, "not_in_case")
    }

    expect is_refused(take_out(shops.south, case, "bath/"), 403, "not_allowed")
    expect is_refused(take_out(shops.drinks, case, "york/ bath/"), 403, "not_allowed")
    expect take_out(shops.drinks, case, "york/green").status() == 200
    same_days = `{"take_out":[{"store":"york"}],"add":[],"sell_down_days":30}`
    expect amend(shops.supply, case, same_days).status() == 200

    // Bakery's own amendment drops its review.
    expect reviews(take_out(shops.bakery, case, "/scone")) == "supply drinks north"
    expect is_refused(take_out(shops.bakery, case, "/scone"), 403, "not_allowed")
  })
}

test "an author amends only while a planner" {
  with_shops(shops => {
    case = shops.propose("leeds/green bath/green")
    shops.give_job("pat", `{"role":"steward"}`)
    expect is_refused(take_out(shops.planner, case, "bath/"), 403, "not_allowed")
    shops.give_job("pat", supply_job)
    expect is_refused(take_out(shops.planner, case, "bath/"), 403, "two_roles")
    shops.give_job("pat", `{"role":"planner"}`)
    expect take_out(shops.planner, case, "bath/").status() == 200
  })
}

test "an approval that was cleared or dropped still counts as acting in its role" {
  with_shops(shops => {
    case = shops.propose("leeds/green bath/green")
    approve_by([shops.south], case)
    (taken_out, added) = each(("bath/", ""), ("", "bath/scone"))
    expect not exchange(shops.planner, case, taken_out, added).contains("approved_by")
    shops.give_job("sol", supply_job)
    expect is_refused(approve(shops.south, case, 2), 403, "two_roles")
    expect is_refused(take_out(shops.south, case, "leeds/"), 403, "two_roles")
    expect is_refused(amend(shops.south, case, sixty_days), 403, "two_roles")
  })
}

test "a case that's under way can lose the lines that hold it up, and gain nothing" {
  with_shops(shops => {
    case = shops.propose("leeds/green bath/green bath/scone")
    approve_by([shops.supply, shops.drinks, shops.bakery, shops.north, shops.south], case)
    stopped = shops.supply.post("{case}/stop-orders", `{}`)
    shops.save_product("mint", "drinks")
    expect is_refused(shops.supply.post("{case}/sell-down", `{}`), 409, "essential_need")

    amended = take_out(shops.supply, case, "leeds/")
    expect amended.text_at("stage") == "orders_stopped"
    expect amended.json_at("reviews") == stopped.json_at("reviews")
    expect shops.supply.get("{case}/findings").json_at("essential_gaps")
      == `[{"store":"bath","need":"tea"}]`
    expect is_refused(add(shops.planner, case, "york/scone"), 409, "wrong_stage")
    expect is_refused(amend(shops.planner, case, sixty_days), 409, "wrong_stage")
    expect is_refused(amend(shops.supply, case, sixty_days), 403, "not_allowed")
    expect take_out(shops.planner, case, "/green").status() == 200

    power_loss()
    start([])
    expect shops.supply.get(case).int_at("revision") == 3
    for step in ["sell-down", "remove"] {
      expect shops.supply.post("{case}/{step}", `{}`).status() == 200
    }

    expect shops.statuses("bath") == ["staying", "staying", "removed"]
    expect shops.statuses("leeds") == ["staying", "staying", "staying"]
    expect is_refused(take_out(shops.planner, case, "bath/"), 409, "wrong_stage")
  })
}

test "taking a line out of an approved case frees the case that conflicted with it" {
  with_shops(shops => {
    shops.save("/products/green/shares", `{"shares":{"mint":0.6,"scone":0.2}}`)
    shops.save("/products/scone/shares", `{"shares":{"green":0.5}}`)
    first = shops.propose("leeds/green bath/green")
    approve_by([shops.supply, shops.drinks, shops.north, shops.south], first)
    second = shops.propose("leeds/scone")
    expect is_refused(approve(shops.supply, second, 1), 409, "mutual_reliance")

    expect take_out(shops.planner, first, "leeds/").status() == 200
    expect shops.supply.get("{second}/findings").json_at("conflicts") == "[]"
    estimate = shops.supply.get("{second}/estimate")
    expect estimate.int_at("totals.inherited_units") == 0
    expect estimate.json_at("survivors") == `[{"product":"green","units":500,"sales":1000.00}]`
    approve_by([shops.supply, shops.bakery, shops.north], second)
    expect shops.supply.get(second).text_at("stage") == "approved"
  })
}

test "neither a gap nor a conflict stops a line from leaving an approved case" {
  with_shops(shops => {
    first = shops.propose("leeds/green bath/green")
    approve_by([shops.supply, shops.drinks, shops.north, shops.south], first)
    approve_by([shops.supply, shops.bakery, shops.north], shops.propose("leeds/scone"))
    shops.save("/products/green/shares", `{"shares":{"scone":0.2}}`)
    shops.save("/products/scone/shares", `{"shares":{"green":0.5}}`)
    shops.save_product("mint", "drinks")

    expect take_out(shops.south, first, "bath/").text_at("stage") == "approved"
    findings = shops.south.get("{first}/findings")
    expect findings.int_at("conflicts.size") == 1 and findings.int_at("essential_gaps.size") == 1
  })
}

test "an amendment accepts no refill gap" {
  with_shops(shops => {
    shops.save_product("printer", "drinks")
    shops.save_product("ink", "drinks", refill_for: ["printer"])
    for store in ["leeds", "bath"] {
      shops.list(store, "printer", sold_days_ago: 400)
      shops.list(store, "ink")
    }

    case = shops.propose("leeds/ink bath/ink")
    approve_by([shops.supply, shops.drinks, shops.north, shops.south], case)
    for store in ["leeds", "bath"] { shops.list(store, "printer", sold_days_ago: 0) }
    amended = take_out(shops.supply, case, "leeds/")
    expect scenes.last_actions(amended, 2) == ["approved", "amended"]
    expect amended.int_at("history.5.revision") == 2
    refused = shops.supply.post("{case}/stop-orders", `{}`)
    expect is_refused(refused, 409, "refill_needed") and refused.text_at("store") == "bath"
  })
}

test "nobody both carries a case out and amends it in another role" {
  with_shops(shops => {
    case = shops.propose("leeds/green bath/green leeds/scone")
    approve_by([shops.supply, shops.drinks, shops.bakery, shops.north, shops.south], case)
    north_job = `{"role":"regional_manager","areas":["north"]}`
    (sid, nat) =
      (scenes.hire(shops.admin, "sid", supply_job), scenes.hire(shops.admin, "nat", north_job))
    expect sid.post("{case}/stop-orders", `{}`).status() == 200
    expect take_out(nat, case, "leeds/scone").status() == 200

    shops.give_job("sid", north_job)
    shops.give_job("nat", supply_job)
    expect is_refused(take_out(sid, case, "leeds/"), 403, "two_roles")
    expect is_refused(nat.post("{case}/sell-down", `{}`), 403, "two_roles")
  })
}

test "when a line is added as the last approval is given, just one of them happens" {
  with_shops(shops => {
    case = shops.propose("leeds/green")
    approve_by([shops.supply, shops.drinks], case)
    [approval, amendment] = simulate(only: [], () => tasks.map_index(2, at => {
      if at == 0 { approve(shops.north, case, 1) } else { add(shops.planner, case, "leeds/scone") }
    })) else panic("there are two")

    if approval.status() == 200 {
      expect is_refused(amendment, 409, "wrong_stage")
      expect shops.statuses("leeds") == ["leaving", "staying", "staying"]
    } else {
      expect is_refused(approval, 409, "stale_revision")
      expect reviews(amendment) == "supply drinks north bakery"
      expect shops.statuses("leeds") == ["proposed", "staying", "proposed"]
    }
  })
}

test "amendments that race can't empty a case, or give one listing to two cases" {
  with_shops(shops => {
    both = [shops.propose("leeds/green bath/green"), shops.propose("york/green")]
    statuses = simulate(
      only: [],
      () => tasks.map_index(2, at => {
        (manager, store) = if at == 0 { (shops.north, "leeds/") } else { (shops.south, "bath/") }
        take_out(manager, both[0], store).status()
      }) + tasks.map_index(2, at => add(shops.planner, both[at], "york/scone").status()),
    )

    expect statuses[..2].sorted() == [200, 422] and statuses[2..].sorted() == [200, 409]
  })
}

test "whatever fails, an amendment is saved whole or not at all, and a retry doesn't repeat it" {
  set_time_limit(120s)
  with_shops(shops => {
    case = shops.propose("leeds/green")
    pat = shops.planner.with_header("idempotency-key", "once")
    reply = simulate(() => exchange(pat, case, "/green", "leeds/scone"))
    is_amended = pat.get(case).int_at("revision") == 2
    if reply.end is :status(200) { expect is_amended }
    expect shops.statuses("leeds")
      == if is_amended {
        ["staying", "staying", "proposed"]
      } else {
        ["proposed", "staying", "staying"]
      }

    expect pat.get("{case}/revisions/2").status() == if is_amended { 200 } else { 404 }

    expect exchange(pat, case, "/green", "leeds/scone").status() == 200
    power_loss()
    start([])
    expect pat.get(case).int_at("revision") == 2
    expect pat.get("{case}/revisions/2").body == revision("leeds/scone", "leeds/green", 30)
  })
}

// These tests hand cases over on the real server, on a simulated network, disk and clock.
import json
import tasks
import server/scenarios { Reply, TestClient, power_loss, start }
import ./cases { Event }
import ./scenes {
  accepting, add, amend, approve, approve_by, disable, hand_to, hire, id_of, is_refused, north_job,
  planner_job, reviews, sixty_days, steward_job, supply_job, take_out,
}
import ./team { Product, Team, with_tea_shops }

with scenarios

// The tea shops, with Bath in the north too, and three planners. `case` is the path of Pat's
// proposal to drop green from Leeds and Bath.
data Office { team: Team, pat: TestClient, pam: TestClient, pia: TestClient, case: Text }

fn with_office(scene: fn(Office)) {
  with_tea_shops(team => {
    team.save_store("bath", "north")
    (pam, pia) = (hire(team.admin, "pam", planner_job), hire(team.admin, "pia", planner_job))
    case = team.propose("leeds/green bath/green")
    scene(Office { team, pat: team.planner, pam, pia, case })
  })
}

fn Office.id(self, name: Str) -> Text { id_of(@team.admin, name) }
fn Office.hand(self, from: TestClient, to: Str) -> Reply { hand_to(from, @case, @id(to)) }
fn Office.show(self) -> Reply { @team.steward.get(@case) }

fn Office.disable(self, name: Str) { expect disable(@team.admin, name).status() == 204 }

fn history(case: Reply) -> List<Event> { json.decode<List<Event>>(case.json_at("history")) }

test "the new author takes the earlier one's place, and the history says so" {
  with_office(office => {
    Office { team: _, pat, pam, pia: _, case } = office
    proposed = office.show().json_at("history.0")
    body = json.object().put("to", office.id("pam")).put("comment", "On leave").finish()
    handed = pat.post("{case}/hand-over", body)
    expect handed.status() == 200 and handed.text_at("author") == office.id("pam")
    expect pat.get("/cases").text_at("items.0.author") == office.id("pam")
    expect handed.int_at("history.size") == 2 and handed.json_at("history.0") == proposed
    expect ["action", "by"].map(it => handed.text_at("history.0.{it}"))
      == ["proposed", office.id("pat")]
    expect not proposed.contains(`"to"`)
    expect ["action", "by", "comment", "to"].map(it => handed.text_at("history.1.{it}"))
      == ["handed_over", office.id("pat"), "On leave", office.id("pam")]

    expect is_refused(amend(pat, case, sixty_days), 403, "not_allowed")
    expect is_refused(pat.post("{case}/withdraw", `{}`), 403, "not_author")
    expect is_refused(office.hand(pat, "pia"), 403, "not_author")
    expect amend(pam, case, sixty_days).int_at("revision") == 2
    expect pam.post("{case}/withdraw", `{}`).text_at("stage") == "withdrawn"
  })
}

test "an admin hands over the case of a planner who has left, and its approvals stand" {
  with_office(office => {
    (team, case) = (office.team, office.case)
    approve_by([team.supply, team.category], case)
    office.disable("pat")
    handed = office.hand(team.admin, "pam")
    expect reviews(handed) == "supply+ drinks+ north" and handed.int_at("revision") == 1
    expect handed.text_at("history.3.by") == office.id("admin")
    estimate = office.pam.get("{case}/estimate")
    expect ["demand", "transferred", "lost"].map(it => estimate.int_at("totals.{it}_units"))
      == [2_000, 1_200, 800]
    expect approve(team.north, case).text_at("stage") == "approved"
  })
}

test "a case that's under way can be handed over, and goes on from where it was" {
  with_office(office => {
    Office { team, pat, pam, pia: _, case } = office
    approve_by([team.supply, team.category, team.north], case)
    expect team.supply.post("{case}/stop-orders", `{}`).status() == 200
    expect office.hand(pat, "pam").status() == 200

    power_loss()
    start([])
    saved = office.show()
    expect saved.text_at("author") == office.id("pam")
      and saved.text_at("stage") == "orders_stopped"
    expect reviews(saved) == "supply+ drinks+ north+"
    expect take_out(pam, case, "bath/").status() == 200
    for step in ["sell-down", "remove"] {
      expect team.supply.post("{case}/{step}", `{}`).status() == 200
    }

    expect is_refused(office.hand(pam, "pia"), 409, "wrong_stage")
  })
}

test "a refused hand-over changes nothing, and is refused for its first fault" {
  with_office(office => {
    Office { team, pat, pam, pia: _, case } = office
    before = office.show().body
    for other in [pam, team.supply] {
      expect is_refused(office.hand(other, "pam"), 403, "not_author")
    }

    office.disable("pia")
    for id in [office.id("pia"), office.id("sam"), "nobody"] {
      expect is_refused(hand_to(pat, case, id), 422, "not_a_planner")
    }

    expect is_refused(office.hand(pat, "pat"), 422, "no_change")
    expect pat.post("{case}/hand-over", `{}`).status() == 400
    expect office.show().body == before

    expect team.supply.post("{case}/reject", `{}`).status() == 200
    expect is_refused(hand_to(pat, case, "nobody"), 409, "wrong_stage")
    expect is_refused(hand_to(pam, case, "nobody"), 403, "not_author")
  })
}

test "a case can go round and come back, and its first author's other case stays put" {
  with_office(office => {
    Office { team, pat, pam, pia, case } = office
    second = team.propose("bath/mint")
    untouched = pat.get(second).body
    expect office.hand(pat, "pam").status() == 200 and pat.get(second).body == untouched
    expect amend(pam, case, `{"sell_down_days":45}`).status() == 200
    expect office.hand(pam, "pia").status() == 200 and pat.get(second).body == untouched
    back = office.hand(pia, "pat")
    expect history(back).count(it => it.action is :handed_over) == 3
      and back.int_at("revision") == 2

    for other in [pam, pia] {
      expect is_refused(amend(other, case, sixty_days), 403, "not_allowed")
    }

    expect amend(pat, case, sixty_days).status() == 200
    expect pat.get(second).text_at("author") == office.id("pat")
  })
}

test "an author who is no longer a planner can still hand the case over" {
  with_office(office => {
    office.team.give_job("pat", steward_job)
    expect is_refused(office.hand(office.pat, "pat"), 422, "not_a_planner")
    expect office.hand(office.pat, "pam").status() == 200
    expect add(office.pam, office.case, "leeds/mint").status() == 200
  })
}

table manager_job(area: Str) -> Str {
  "drinks" => `{"role":"category_manager","areas":["drinks"]}`
  "north"  => north_job
  else     => supply_job
}

test "handing a case over doesn't let those who wrote it approve it" {
  with_office(office => {
    Office { team, pat, pam, pia, case } = office
    expect office.hand(pat, "pam").status() == 200
    expect add(pam, case, "leeds/scone").status() == 200
    expect office.hand(pam, "pia").status() == 200
    power_loss()
    start([])

    job = manager_job(each("supply", "drinks", "north"))
    for (name, person) in [("pat", pat), ("pam", pam), ("pia", pia)] {
      team.give_job(name, job)
      expect is_refused(approve(person, case, 2), 403, "two_roles")
    }

    expect reviews(office.show()) == "supply drinks north bakery"
  })
}

test "a planner who only held a case may approve it once they've passed it on" {
  with_office(office => {
    Office { team, pat, pam, pia: _, case } = office
    expect office.hand(pat, "pam").status() == 200
    team.give_job("pam", supply_job)
    expect is_refused(approve(pam, case, 1), 403, "two_roles")
    expect office.hand(pam, "pia").status() == 200
    expect reviews(approve(pam, case, 1)) == "supply+ drinks north"
  })
}

test "apart from signing it off, an earlier author may do whatever their job allows" {
  with_office(office => {
    Office { team, pat, pam: _, pia: _, case } = office
    expect add(pat, case, "leeds/scone").status() == 200
    team.give_job("pat", supply_job)
    expect is_refused(take_out(pat, case, "bath/"), 403, "two_roles")
    expect office.hand(pat, "pam").status() == 200
    expect is_refused(amend(pat, case, sixty_days), 403, "not_allowed")
    expect take_out(pat, case, "bath/").status() == 200

    if each(true, false) {
      expect pat.post("{case}/reject", `{}`).text_at("stage") == "rejected"
      return
    }

    approve_by([team.supply, team.category, team.bakery, team.north], case, 3)
    for step in ["stop-orders", "sell-down", "remove"] {
      expect pat.post("{case}/{step}", `{}`).status() == 200
    }
  })
}

test "a former manager may take a case once their approval is cleared, and then can't review it" {
  with_office(office => {
    (team, case) = (office.team, office.case)
    ned = team.north
    approve_by([ned], case)
    team.give_job("ned", planner_job)
    expect add(office.pat, case, "leeds/scone").status() == 200
    expect reviews(office.hand(office.pat, "ned")) == "supply drinks north bakery"
    expect reviews(add(ned, case, "york/scone")) == "supply drinks north bakery"

    expect office.hand(ned, "pam").status() == 200
    team.give_job("ned", manager_job("north"))
    expect is_refused(approve(ned, case, 3), 403, "two_roles")
    team.give_job("ned", supply_job)
    expect is_refused(ned.post("{case}/reject", `{}`), 403, "two_roles")
  })
}

test "a case can't go to someone whose approval stands on it" {
  with_office(office => {
    Office { team, pat, pam: _, pia: _, case } = office
    approve_by([team.category], case)
    expect is_refused(office.hand(pat, "cat"), 422, "not_a_planner")

    team.give_job("cat", planner_job)
    before = office.show().body
    for person in [pat, team.admin] {
      expect is_refused(office.hand(person, "cat"), 422, "has_approved")
    }

    expect office.show().body == before
    expect reviews(add(pat, case, "leeds/scone")) == "supply drinks north bakery"
    expect office.hand(pat, "cat").status() == 200
  })
}

test "an approval bars a hand-over at every open stage, after the other refusals" {
  with_office(office => {
    Office { team, pat, pam, pia: _, case } = office
    approve_by([team.supply, team.category, team.north], case)
    team.give_job("ned", planner_job)
    expect is_refused(office.hand(pam, "ned"), 403, "not_author")
    for step in ["stop-orders", "sell-down", "remove"] {
      expect is_refused(office.hand(pat, "ned"), 422, "has_approved")
      expect team.supply.post("{case}/{step}", `{}`).status() == 200
    }

    expect is_refused(office.hand(pat, "ned"), 409, "wrong_stage")
  })
}

test "an approval that was dropped doesn't bar a hand-over" {
  with_office(office => {
    Office { team, pat, pam: _, pia: _, case } = office
    expect add(pat, case, "leeds/scone").status() == 200
    approve_by([team.bakery], case, 2)
    team.give_job("bob", planner_job)
    expect is_refused(office.hand(pat, "bob"), 422, "has_approved")
    expect reviews(take_out(pat, case, "/scone")) == "supply drinks north"
    expect office.hand(pat, "bob").status() == 200
  })
}

// Green becomes the only refill for a brewer that Leeds sold today.
fn Office.open_a_refill_gap(self) {
  @team.save_product("brewer")
  @team.list("leeds", "brewer", sold_days_ago: 0)
  @team.save_product("green", Product { needs: ["tea"], refill_for: ["brewer"] })
}

test "nobody accepts a refill gap in their own proposal, but they may go on once another has" {
  with_office(office => {
    Office { team, pat, pam: _, pia: _, case } = office
    approve_by([team.supply, team.category, team.north], case)
    expect office.hand(pat, "pam").status() == 200
    team.give_job("pat", supply_job)
    steps = ["stop-orders", "sell-down", "remove"]
    next = each(0..3)
    for step in steps[..next] { expect pat.post("{case}/{step}", accepting).status() == 200 }

    office.open_a_refill_gap()
    before = office.show().body
    expect is_refused(pat.post("{case}/{steps[next]}", `{}`), 409, "refill_needed")
    expect is_refused(pat.post("{case}/{steps[next]}", accepting), 403, "two_roles")
    expect office.show().body == before and not before.contains("accepted_refill_gaps")

    expect team.supply.post("{case}/{steps[next]}", accepting).status() == 200
    for step in steps[next + 1..] { expect pat.post("{case}/{step}", accepting).status() == 200 }
  })
}

test "an amender can't accept a gap either, and is told so after the stage and essentials" {
  with_office(office => {
    Office { team, pat, pam, pia, case } = office
    expect office.hand(pat, "pam").status() == 200
    expect amend(pam, case, sixty_days).status() == 200
    expect office.hand(pam, "pia").status() == 200
    expect office.hand(pia, "pat").status() == 200
    approve_by([team.supply, team.category, team.north], case, 2)
    for name in ["pam", "pia"] { team.give_job(name, supply_job) }
    office.open_a_refill_gap()

    expect is_refused(pam.post("{case}/remove", accepting), 409, "wrong_stage")
    team.save_product("mint")
    expect is_refused(pam.post("{case}/stop-orders", accepting), 409, "essential_need")
    team.save_product("mint", Product { needs: ["tea"] })
    expect is_refused(pam.post("{case}/stop-orders", accepting), 403, "two_roles")

    // Pia only held it.
    expect pia.post("{case}/stop-orders", accepting).status() == 200
  })
}

test "`to` has to be text, and any text but an active planner's id is refused alike" {
  with_office(office => {
    Office { team, pat, pam: _, pia: _, case } = office
    long_comment = json.object().put("to", office.id("pam")).put("comment", "x".repeat(2_001))
    for body in [`{"to":null}`, `{"to":7}`, `{"comment":"Hello"}`, long_comment.finish()] {
      expect pat.post("{case}/hand-over", body).status() == 400
    }

    for id in ["", "pam", "x".repeat(1_000_000), office.id("admin"), office.id("sue")] {
      expect is_refused(hand_to(pat, case, id), 422, "not_a_planner")
    }

    expect hand_to(pat, "/cases/nothing", office.id("pam")).status() == 404
    expect is_refused(office.hand(team.admin, "pat"), 422, "no_change")
    office.disable("pat")
    expect is_refused(office.hand(team.admin, "pat"), 422, "not_a_planner")
    expect team.admin.post("{case}/withdraw", `{}`).status() == 200
    expect is_refused(office.hand(team.admin, "pam"), 409, "wrong_stage")
  })
}

test "when an author hands a case to two planners and amends it at once, one of them gets it" {
  with_office(office => {
    ids = [office.id("pam"), office.id("pia")]
    replies = simulate(only: [], () => tasks.map_index(3, at => {
      if at < 2 {
        hand_to(office.pat, office.case, ids[at])
      } else {
        amend(office.pat, office.case, sixty_days)
      }
    }))

    winner = if replies[0].status() == 200 { 0 } else { 1 }
    expect is_refused(replies[1 - winner], 403, "not_author")
    saved = office.show()
    expect saved.text_at("author") == ids[winner] and saved.body == replies[winner].body
    if replies[2].status() == 200 {
      expect history(saved).map(it => it.action) == [:proposed, :amended, :handed_over]
    } else {
      expect is_refused(replies[2], 403, "not_allowed") and history(saved).size == 2
    }
  })
}

test "when a case is handed over as its last approval is given, both happen" {
  with_office(office => {
    (team, case, pam_id) = (office.team, office.case, office.id("pam"))
    approve_by([team.supply, team.category], case)
    statuses = simulate(only: [], () => tasks.map_index(2, at => {
      (if at == 0 {
        approve(team.north, case, 1)
      } else {
        hand_to(office.pat, case, pam_id)
      }).status()
    }))

    saved = office.show()
    expect statuses == [200, 200]
    expect saved.text_at("author") == pam_id and saved.text_at("stage") == "approved"
  })
}

test "whatever fails, a hand-over is saved whole or not at all, and a retry doesn't repeat it" {
  set_time_limit(120s)
  with_office(office => {
    (pat, pam_id) = (office.pat.with_header("idempotency-key", "once"), office.id("pam"))
    reply = simulate(() => hand_to(pat, office.case, pam_id))
    is_handed_over = office.show().text_at("author") == pam_id
    if reply.end is :status(200) { expect is_handed_over }
    expect history(office.show()).size == if is_handed_over { 2 } else { 1 }

    expect hand_to(pat, office.case, pam_id).status() == 200
    power_loss()
    start([])
    expect office.show().text_at("author") == pam_id and history(office.show()).size == 2
  })
}

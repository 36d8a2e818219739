// These tests approve rival cases on the real server, on a simulated network, disk and clock.
import tasks
import server/scenarios { power_loss, start }
import ./scenes { approve, approve_by, is_refused, north_job, supply_job }
import ./team { Team, with_groceries }

with scenarios

// Green tea's shoppers would switch to mint, and mint's to green.
fn propose_rivals(team: Team) -> List<Text> {
  team.save_shares("mint", `{"green":0.9}`)
  [team.propose("leeds/green"), team.propose("leeds/mint")]
}

test "of two cases that rely on each other, the second waits until the first is over" {
  with_groceries(team => {
    [green, mint] = propose_rivals(team) else panic("there are two")
    expect "/cases/{team.north.get("{green}/findings").text_at("conflicts.0")}" == mint
    expect "/cases/{team.north.get("{mint}/findings").text_at("conflicts.0")}" == green

    expect approve(team.supply, mint).contains("approved_by")
    team.approve_in_north(green)
    waiting = team.supply.get(mint)
    expect not waiting.contains("approved_by")
    expect waiting.text_at("history.2.action") == "reset_approvals"

    for step in ["stop-orders", "sell-down"] {
      refused = approve(team.supply, mint)
      expect is_refused(refused, 409, "mutual_reliance")
        and "/cases/{refused.text_at("case")}" == green
      expect team.supply.post("{green}/{step}", `{}`).status() == 200
    }

    (who, ending, body) =
      each((team.supply, "remove", `{"write_off_stock":true}`), (team.planner, "withdraw", `{}`))
    expect who.post("{green}/{ending}", body).status() == 200
    team.approve_in_north(mint)
  })
}

test "a manager whose approval was reset can give it again, but not in another role" {
  with_groceries(team => {
    [green, mint] = propose_rivals(team) else panic("there are two")
    job = "/people/{approve(team.north, mint).text_at("history.1.by")}/job"
    team.approve_in_north(green)
    expect team.planner.post("{green}/withdraw", `{}`).status() == 200

    expect team.admin.put(job, supply_job).status() == 200
    expect is_refused(approve(team.north, mint), 403, "two_roles")
    expect team.admin.put(job, north_job).status() == 200
    team.approve_in_north(mint)
  })
}

test "a finished case no longer conflicts with the one that waited for it" {
  with_groceries(team => {
    [green, mint] = propose_rivals(team) else panic("there are two")
    team.approve_in_north(green)
    for step in ["stop-orders", "sell-down"] { _ = team.supply.post("{green}/{step}", `{}`) }
    expect team.supply.post("{green}/remove", `{"write_off_stock":true}`).status() == 200
    for case in [green, mint] {
      findings = team.north.get("{case}/findings")
      expect findings.json_at("conflicts") == "[]" and findings.json_at("relied_on_by") == "[]"
    }
  })
}

test "the same two products in different stores aren't a conflict" {
  with_groceries(team => {
    team.save_shares("mint", `{"green":0.9}`)
    (green, _) = (team.propose("leeds/green"), team.propose("bath/mint"))
    expect team.has_no_findings(green)
  })
}

test "when two cases that rely on each other get their last approvals at once, one wins" {
  with_groceries(team => {
    both = propose_rivals(team)
    for case in both { approve_by([team.category, team.supply], case) }

    statuses =
      simulate(only: [], () => tasks.map_index(2, at => approve(team.north, both[at]).status()))
    expect statuses.sorted() == [200, 409]
    expect team.north.get("/cases?stage=approved").int_at("items.size") == 1
  })
}

// This runs many times, each with a different crash, power loss or disk fault inside `simulate`.
test "whatever fails, an approval is saved whole or not at all, and a retry doesn't repeat it" {
  set_time_limit(120s)
  with_groceries(team => {
    [green, mint] = propose_rivals(team) else panic("there are two")
    for manager in [team.category, team.supply] {
      for case in [green, mint] { expect approve(manager, case).status() == 200 }
    }

    north = team.north.with_header("idempotency-key", "last")
    reply = simulate(() => approve(north, green))
    is_approved = team.planner.get(green).text_at("stage") == "approved"
    if reply.end is :status(200) { expect is_approved }
    expect team.status_of("leeds", "green") == if is_approved { "leaving" } else { "proposed" }
    expect team.planner.get(mint).contains("approved_by") != is_approved

    expect approve(north, green).status() == 200
    power_loss()
    start([])
    expect team.planner.get(green).int_at("history.size") == 4
    expect is_refused(approve(team.supply, mint), 409, "mutual_reliance")
  })
}

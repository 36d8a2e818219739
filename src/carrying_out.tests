// These tests take approved cases on to removal on the real server, on a simulated network, disk
// and clock.
import server/scenarios
import ./scenes { approve, approve_by, is_refused, supply_job }
import ./team { with_groceries }

with scenarios

test "an approved case goes through stopping orders, selling down and removal, in that order" {
  with_groceries(team => {
    case = team.propose("leeds/green leeds/mint")
    expect is_refused(team.supply.post("{case}/stop-orders", `{}`), 409, "wrong_stage")
    team.approve_in_north(case)
    team.list("leeds", "green mint", yearly_units: 730, stock: 0)

    steps = [
      ("stop-orders", "orders_stopped"),
      ("sell-down", "selling_down"),
      ("remove", "removed"),
    ]
    for (step, stage) in steps {
      expect team.status_of("leeds", "mint") == "leaving"
      for (other, _) in steps {
        if other != step {
          expect is_refused(team.supply.post("{case}/{other}", `{}`), 409, "wrong_stage")
        }
      }

      expect is_refused(team.planner.post("{case}/{step}", `{}`), 403, "wrong_role")
      expect team.supply.post("{case}/{step}", `{}`).text_at("stage") == stage
    }

    // Neither a withdrawal nor new figures bring it back.
    expect is_refused(team.planner.post("{case}/withdraw", `{}`), 409, "wrong_stage")
    team.list("leeds", "mint", yearly_units: 5, stock: 5)
    expect team.status_of("leeds", "mint") == "removed"
  })
}

test "stock that's left has to be written off on purpose" {
  with_groceries(team => {
    case = team.propose("leeds/black leeds/green")
    team.approve_in_north(case)
    for step in ["stop-orders", "sell-down"] { _ = team.supply.post("{case}/{step}", `{}`) }
    expect is_refused(team.supply.post("{case}/remove", `{}`), 409, "stock_left")

    removed = team.supply.post("{case}/remove", `{"write_off_stock":true}`)
    expect removed.int_at("written_off_units") == 200
    expect team.supply.get("/stores/leeds/listings").int_at("items.0.stock") == 0
  })
}

test "a need that becomes essential after approval holds up the next step" {
  with_groceries(team => {
    case = team.propose("leeds/green leeds/mint leeds/black")
    team.approve_in_north(case)
    steps = ["stop-orders", "sell-down", "remove"]
    next = each(0..3)
    for step in steps[..next] {
      expect team.supply.post("{case}/{step}", `{}`).status() == 200
    }

    team.save_need("tea", is_essential: true)
    expect is_refused(team.supply.post("{case}/{steps[next]}", `{}`), 409, "essential_need")
    expect team.planner.post("{case}/withdraw", `{}`).status() == 200
    expect team.status_of("leeds", "mint") == "staying"
  })
}

test "a change of job doesn't let a case's author or reviewer carry it out" {
  with_groceries(team => {
    case = team.propose("leeds/green")
    history = approve(team.north, case)
    approve_by([team.category, team.supply], case)
    for at in 0..2 {
      job = "/people/{history.text_at("history.{at}.by")}/job"
      expect team.admin.put(job, supply_job).status() == 200
    }

    for step in ["stop-orders", "sell-down", "remove"] {
      for person in [team.planner, team.north] {
        expect is_refused(person.post("{case}/{step}", `{}`), 403, "two_roles")
      }

      if step != "remove" {
        expect team.supply.post("{case}/{step}", `{}`).status() == 200
      }
    }

    expect team.planner.post("{case}/withdraw", `{}`).status() == 200
  })
}

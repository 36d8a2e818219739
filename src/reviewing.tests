// These tests propose and review cases on the real server, on a simulated network, disk and clock.
import tasks
import server/scenarios
import ./scenes { approve, approve_by, hire, is_refused, planner_job, supply_job }
import ./team { with_groceries }

with scenarios

test "a product in a store is in one case at a time" {
  with_groceries(team => {
    case = team.propose("leeds/green bath/green")
    expect team.steward.get(case).text_at("stage") == "in_review"
    expect team.status_of("leeds", "green") == "proposed"

    refused = team.try_proposing("leeds/mint bath/green")
    expect is_refused(refused, 409, "in_another_case")
      and "/cases/{refused.text_at("case")}" == case
    expect team.status_of("leeds", "mint") == "staying"
    expect is_refused(team.try_proposing("leeds/mint leeds/mint"), 422, "repeated_line")
    expect is_refused(team.try_proposing("york/mint"), 422, "not_listed")
    expect team.try_proposing("").status() == 400

    // New figures don't take it out of its case.
    team.list("leeds", "green", yearly_units: 1, stock: 1)
    expect team.status_of("leeds", "green") == "proposed"
  })
}

test "a case's author or an admin can withdraw it, which frees its products" {
  with_groceries(team => {
    first = team.propose("leeds/green")
    other_planner = hire(team.admin, "pia", planner_job)
    expect is_refused(other_planner.post("{first}/withdraw", `{}`), 403, "not_author")
    withdrawn = team.planner.post("{first}/withdraw", `{"comment":"Too soon"}`)
    expect withdrawn.text_at("history.1.comment") == "Too soon"

    second = team.propose("leeds/green")
    expect is_refused(team.planner.post("{first}/withdraw", `{}`), 409, "wrong_stage")
    expect "/cases/{team.planner.get("/cases").text_at("items.0.id")}" == second
    expect team.planner.get("/cases?stage=withdrawn").int_at("items.size") == 1
    expect team.admin.post("{second}/withdraw", `{}`).status() == 200
    expect team.status_of("leeds", "green") == "staying"
  })
}

test "a case is approved once every manager has approved it, in any order" {
  with_groceries(team => {
    case = team.propose("leeds/green bath/powder")
    expect team.planner.get(case).int_at("reviews.size") == 5  // supply, 2 categories, 2 regions

    managers = [team.category, team.supply, team.north, team.south]
    last = each(0..4)
    for at, manager in managers {
      if at == last { continue }
      expect approve(manager, case).text_at("stage") == "in_review"
      expect is_refused(approve(manager, case), 409, "already_approved")
    }

    expect approve(managers[last], case).text_at("stage") == "approved"
    expect team.status_of("bath", "powder") == "leaving"
    expect team.status_of("leeds", "powder") == "staying"
    expect is_refused(team.supply.post("{case}/reject", `{}`), 409, "wrong_stage")
  })
}

test "any of a case's reviewers can reject it, and nobody else" {
  with_groceries(team => {
    case = team.propose("leeds/green")
    toys = hire(team.admin, "tom", `{"role":"category_manager","areas":["toys","north"]}`)
    for outsider in [team.south, toys, team.planner, team.steward] {
      expect is_refused(approve(outsider, case), 403, "not_a_reviewer")
      expect is_refused(outsider.post("{case}/reject", `{}`), 403, "not_a_reviewer")
    }

    expect approve(team.north, case).status() == 200
    expect team.north.post("{case}/reject", `{"comment":"No"}`).text_at("stage") == "rejected"
    expect is_refused(approve(team.supply, case), 409, "wrong_stage")
    expect team.status_of("leeds", "green") == "staying"
  })
}

test "a change of job doesn't let one person act on a case twice" {
  with_groceries(team => {
    case = team.propose("leeds/green")
    history = approve(team.north, case)
    for at, person in [team.planner, team.north] {
      job = "/people/{history.text_at("history.{at}.by")}/job"
      expect team.admin.put(job, supply_job).status() == 200
      expect is_refused(approve(person, case), 403, "two_roles")
    }
  })
}

test "a case can't take all of a store's products for an essential need" {
  with_groceries(team => {
    teas = team.propose("leeds/green leeds/mint leeds/black")
    team.approve_in_north(teas)

    case = team.propose("bath/powder leeds/powder leeds/liquid")
    gaps = team.finding(case, "essential_gaps")
    expect gaps == `[{"store":"leeds","need":"formula"}]`
    refused = approve(team.supply, case)
    expect is_refused(refused, 409, "essential_need") and refused.text_at("store") == "leeds"
  })
}

test "removals that are already approved count against a case, until they're withdrawn" {
  with_groceries(team => {
    (powder, liquid) = (team.propose("leeds/powder"), team.propose("leeds/liquid"))
    approve_by([team.category, team.supply], liquid)
    team.approve_in_north(powder)
    expect is_refused(approve(team.north, liquid), 409, "essential_need")

    expect team.planner.post("{powder}/withdraw", `{}`).status() == 200
    expect approve(team.north, liquid).status() == 200
  })
}

test "when the last two products for a need get their last approvals at once, one stays" {
  with_groceries(team => {
    both = [team.propose("leeds/powder"), team.propose("leeds/liquid")]
    for case in both { approve_by([team.category, team.supply], case) }

    statuses =
      simulate(only: [], () => tasks.map_index(2, at => approve(team.north, both[at]).status()))
    expect statuses.sorted() == [200, 409]
    fates = [team.status_of("leeds", "powder"), team.status_of("leeds", "liquid")]
    expect fates.sorted() == ["leaving", "proposed"]
  })
}

// A listing with no yearly units and no stock is dead. These tests run on the real server, on a
// simulated network, disk and clock.
import server/scenarios
import ./scenes { approve, approve_by, ink_gap, is_refused, reviews }
import ./team { Product, Team, with_tea_shops }

with scenarios

fn Team.list_formulas(self) {
  @save_need("formula", is_essential: true)
  for id in ["a", "b"] {
    @save_product(id, Product { needs: ["formula"] })
    @list("leeds", id)
  }
}

const formula_gap = `[{"store":"leeds","need":"formula"}]`

test "a dead listing doesn't cover an essential need, and either figure brings it to life" {
  with_tea_shops(team => {
    team.list_formulas()
    team.save_shares("a", `{"b":0.5}`)
    team.list("leeds", "b", yearly_units: 0)
    case = team.propose("leeds/a")
    expect team.finding(case, "essential_gaps") == formula_gap
    expect is_refused(approve(team.supply, case, 1), 409, "essential_need")
    estimate = team.planner.get("{case}/estimate")
    expect estimate.text_at("survivors.0.product") == "b"
      and estimate.int_at("survivors.0.units") == 500

    team.list("leeds", "b", yearly_units: 0, stock: 1)
    expect team.has_no_findings(case)
    team.list("leeds", "b", yearly_units: 1)
    expect team.has_no_findings(case)
    approve_by([team.supply, team.category, team.north], case)

    team.list("leeds", "b", yearly_units: 0)
    expect is_refused(team.supply.post("{case}/stop-orders", `{}`), 409, "essential_need")
  })
}

test "two cases are linked over a device only if both drop a live refill for it" {
  with_tea_shops(team => {
    team.save_product("printer")
    team.list("leeds", "printer", sold_days_ago: 0)
    for id in ["ink1", "ink2", "ink3"] {
      team.save_product(id, Product { refill_for: ["printer"] })
      team.list("leeds", id)
    }

    team.list("leeds", "ink3", yearly_units: 0)
    (first, second) = (team.propose("leeds/ink1"), team.propose("leeds/ink2"))
    for (case, other) in [(first, second), (second, first)] {
      findings = team.planner.get("{case}/findings")
      expect findings.json_at("refill_gaps") == "[]" and findings.int_at("conflicts.size") == 1
      expect "/cases/{findings.text_at("conflicts.0")}" == other
      expect findings.text_at("relies_on.0.device") == "printer"
    }

    expect team.planner.post("{second}/withdraw", `{}`).status() == 200
    third = team.propose("leeds/ink3")
    expect team.has_no_findings(first) and team.has_no_findings(third)

    team.list("leeds", "ink2", yearly_units: 0)
    expect team.finding(first, "refill_gaps") == ink_gap(365).replace(`"ink"`, `"ink1"`)
    expect is_refused(approve(team.supply, first, 1), 409, "refill_needed")
    expect team.has_no_findings(third)
  })
}

test "dropping a dead listing is checked like any other, but resets nobody's approvals" {
  with_tea_shops(team => {
    team.list_formulas()
    team.list("leeds", "b", yearly_units: 0)
    (live, dead) = (team.propose("leeds/a"), team.propose("leeds/b"))
    expect team.has_no_findings(dead) and team.finding(live, "conflicts") == "[]"
    approve_by([team.supply, team.category], dead)

    team.list("leeds", "a", yearly_units: 0)
    expect team.finding(dead, "essential_gaps") == formula_gap
    expect is_refused(approve(team.north, dead, 1), 409, "essential_need")

    team.list("leeds", "a", yearly_units: 1)
    team.list("leeds", "b", yearly_units: 1)
    approve_by([team.supply], live)
    team.list("leeds", "b", yearly_units: 0)
    approve_by([team.north], dead)
    expect reviews(team.planner.get(live)) == "supply+ drinks north"
  })
}

test "cases that drop dead listings are still linked by their shares" {
  with_tea_shops(team => {
    team.list_formulas()
    team.save_need("formula", is_essential: false)
    team.save_shares("a", `{"b":0.5}`)
    team.save_shares("b", `{"a":0.5}`)
    for id in ["a", "b"] { team.list("leeds", id, yearly_units: 0) }
    (first, second) = (team.propose("leeds/a"), team.propose("leeds/b"))
    expect "/cases/{team.planner.get("{first}/findings").text_at("conflicts.0")}" == second
  })
}

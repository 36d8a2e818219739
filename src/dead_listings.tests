// A listing with no yearly units and no stock is dead. These tests run on the real server, on a
// simulated network, disk and clock.
import json
import server/scenarios
import ./main
import ./scenes { approve, approve_by, is_refused, server_settings, set_figures }
import ./teashops { open_shops, reviews, Shops }

with scenarios

fn with_shops(scene: fn(Shops)) {
  scenarios.run(main.main, settings: server_settings, () => scene(open_shops()))
}

fn Shops.set(self, product: Str, yearly_units: Int, stock: Int = 0) {
  figures = json.object().put("yearly_units", yearly_units).put("stock", stock)
  expect set_figures(@steward, "leeds", product, figures.finish()).status() == 204
}

fn Shops.finding(self, case: Str, name: Str) -> Text {
  @planner.get("{case}/findings").json_at(name)
}

fn Shops.has_no_findings(self, case: Str) -> Bool {
  @planner.get("{case}/findings").body
    == `{"essential_gaps":[],"refill_gaps":[],"conflicts":[],"relies_on":[],"relied_on_by":[]}`
}

fn Shops.list_formulas(self) {
  @save("/needs/formula", `{"name":"Formula","is_essential":true}`)
  for id in ["a", "b"] {
    @save_product(id, "drinks", needs: ["formula"])
    @list("leeds", id)
  }
}

const formula_gap = `[{"store":"leeds","need":"formula"}]`

test "a dead listing doesn't cover an essential need, and either figure brings it to life" {
  with_shops(shops => {
    shops.list_formulas()
    shops.save("/products/a/shares", `{"shares":{"b":0.5}}`)
    shops.set("b", 0)
    case = shops.propose("leeds/a")
    expect shops.finding(case, "essential_gaps") == formula_gap
    expect is_refused(approve(shops.supply, case, 1), 409, "essential_need")
    estimate = shops.planner.get("{case}/estimate")
    expect estimate.text_at("survivors.0.product") == "b"
      and estimate.int_at("survivors.0.units") == 500

    shops.set("b", 0, stock: 1)
    expect shops.has_no_findings(case)
    shops.set("b", 1)
    expect shops.has_no_findings(case)
    approve_by([shops.supply, shops.drinks, shops.north], case)

    shops.set("b", 0)
    expect is_refused(shops.supply.post("{case}/stop-orders", `{}`), 409, "essential_need")
  })
}

test "two cases are linked over a device only if both drop a live refill for it" {
  with_shops(shops => {
    shops.save_product("printer", "drinks")
    shops.list("leeds", "printer", sold_days_ago: 0)
    for id in ["ink1", "ink2", "ink3"] {
      shops.save_product(id, "drinks", refill_for: ["printer"])
      shops.list("leeds", id)
    }

    shops.set("ink3", 0)
    (first, second) = (shops.propose("leeds/ink1"), shops.propose("leeds/ink2"))
    for (case, other) in [(first, second), (second, first)] {
      findings = shops.planner.get("{case}/findings")
      expect findings.json_at("refill_gaps") == "[]" and findings.int_at("conflicts.size") == 1
      expect "/cases/{findings.text_at("conflicts.0")}" == other
      expect findings.text_at("relies_on.0.device") == "printer"
    }

    expect shops.planner.post("{second}/withdraw", `{}`).status() == 200
    third = shops.propose("leeds/ink3")
    expect shops.has_no_findings(first) and shops.has_no_findings(third)

    shops.set("ink2", 0)
    expect shops.finding(first, "refill_gaps") == scenes.ink_gap(365).replace(`"ink"`, `"ink1"`)
    expect is_refused(approve(shops.supply, first, 1), 409, "refill_needed")
    expect shops.has_no_findings(third)
  })
}

test "dropping a dead listing is checked like any other, but resets nobody's approvals" {
  with_shops(shops => {
    shops.list_formulas()
    shops.set("b", 0)
    (live, dead) = (shops.propose("leeds/a"), shops.propose("leeds/b"))
    expect shops.has_no_findings(dead) and shops.finding(live, "conflicts") == "[]"
    approve_by([shops.supply, shops.drinks], dead)

    shops.set("a", 0)
    expect shops.finding(dead, "essential_gaps") == formula_gap
    expect is_refused(approve(shops.north, dead, 1), 409, "essential_need")

    shops.set("a", 1)
    shops.set("b", 1)
    approve_by([shops.supply], live)
    shops.set("b", 0)
    approve_by([shops.north], dead)
    expect reviews(shops.planner.get(live)) == "supply+ drinks north"
  })
}

test "cases that drop dead listings are still linked by their shares" {
  with_shops(shops => {
    shops.list_formulas()
    shops.save("/needs/formula", `{"name":"Formula","is_essential":false}`)
    shops.save("/products/a/shares", `{"shares":{"b":0.5}}`)
    shops.save("/products/b/shares", `{"shares":{"a":0.5}}`)
    for id in ["a", "b"] { shops.set(id, 0) }
    (first, second) = (shops.propose("leeds/a"), shops.propose("leeds/b"))
    expect "/cases/{shops.planner.get("{first}/findings").text_at("conflicts.0")}" == second
  })
}

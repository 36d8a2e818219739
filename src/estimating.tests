// These tests read estimates on the real server, on a simulated network, disk and clock.
import server/scenarios { day, wait }
import ./scenes { is_refused }
import ./team { with_groceries }

with scenarios

test "an estimate has lost sales, the survivors' gains and leftover stock" {
  with_groceries(team => {
    case = team.propose("leeds/green bath/green bath/mint", sell_down_days: 10)

    // Leeds sends 365 of its 730 green teas to mint and 146 to black. Bath drops mint too, so it
    // only sends the 146. In 10 days, each line sells 20 of its 100 units.
    estimate = team.north.get("{case}/estimate")
    expect estimate.json_at("totals")
      == `{"demand_units":2190,"inherited_units":0,"transferred_units":657,"lost_units":1533,`
        + `"lost_sales":4234.00,"net_sales_change":-4708.50,"leftover_units":240,`
        + `"leftover_cost":320.00}`
    expect estimate.json_at("survivors")
      == `[{"product":"mint","units":365,"sales":912.50},{"product":"black","units":292,"sales":584.00}]`

    first = team.north.get("{case}/estimate/lines?limit=1")
    expect first.int_at("items.size") == 1 and first.int_at("items.0.impact.lost_units") == 219
    rest = team.north.get("{case}/estimate/lines?from={first.text_at("next")}")
    expect rest.json_at("items.0.transfers") == `[{"product":"black","units":146,"sales":292.00}]`
    expect rest.int_at("items.size") == 2 and rest.json_at("next") == "null"
    expect team.north.get("{case}/estimate/lines?from=9").int_at("items.size") == 0

    _ = team.planner.post("{case}/withdraw", `{}`)
    expect is_refused(team.north.get("{case}/estimate"), 409, "wrong_stage")
  })
}

test "an approved case's estimate stops counting on a product once that is leaving too" {
  with_groceries(team => {
    (green, mint) = (team.propose("leeds/green"), team.propose("leeds/mint"))
    team.approve_in_north(green)
    expect team.north.get("{green}/estimate").contains("mint")
    team.approve_in_north(mint)
    expect not team.north.get("{green}/estimate").contains("mint")
  })
}

test "an estimate counts the shoppers that an approved case was sending to its product" {
  with_groceries(team => {
    (green, mint) = (team.propose("leeds/green"), team.propose("leeds/mint"))
    expect team.north.get("{mint}/estimate").int_at("totals.demand_units") == 730
    team.approve_in_north(green)
    estimate = team.north.get("{mint}/estimate")
    expect estimate.int_at("totals.inherited_units") == 365
    expect estimate.int_at("totals.lost_units") == 730 + 365
    expect team.north.get("{mint}/estimate/lines").json_at("items.0.impact")
      == estimate.json_at("totals")
  })
}

test "two approved cases don't both count the same shoppers" {
  with_groceries(team => {
    team.save_shares("mint", `{"black":0.4}`)
    both = [team.propose("leeds/green"), team.propose("leeds/mint")]
    for case in both { team.approve_in_north(case) }

    // Black gains 40% of each tea's 730 units. Half of green's gain comes by way of mint.
    estimates = both.map(case => team.north.get("{case}/estimate"))
    expect estimates.map(it => it.int_at("totals.transferred_units")) == [292, 292]
    expect estimates.map(it => it.int_at("totals.lost_units")) == [438, 438]
  })
}

test "leftover stock grows as the days for selling down run out" {
  with_groceries(team => {
    case = team.propose("leeds/green", sell_down_days: 10)
    team.approve_in_north(case)
    _ = team.supply.post("{case}/stop-orders", `{}`)
    wait(day)
    _ = team.supply.post("{case}/sell-down", `{}`)
    for (days, leftover) in [(0, 80), (4, 88), (7, 100)] {
      wait(day * days)
      expect team.supply.get("{case}/estimate").int_at("totals.leftover_units") == leftover
    }

    quick = team.propose("bath/green", sell_down_days: 10)
    team.list("bath", "green", yearly_units: 730, stock: 3)
    expect team.supply.get("{quick}/estimate").int_at("totals.leftover_units") == 0
  })
}

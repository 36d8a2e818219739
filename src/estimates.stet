// What a case would do to sales and stock. Units of demand and sales are for a year.
import json { Json }
import ./cases { Case, Line }
import ./catalog { Days, Listing, Money }
import ./demand
import ./state { State }

// `inherited_units` is the part of `demand_units` that comes from other approved cases.
// `net_sales_change` is what the survivors gain, less all of the dropped products' sales.
pub data Impact {
  demand_units: Int = 0,
  inherited_units: Int = 0,
  transferred_units: Int = 0,
  lost_units: Int = 0,
  lost_sales: Money = 0,
  net_sales_change: Money = 0,
  leftover_units: Int = 0,
  leftover_cost: Money = 0,
}

pub Impact is Json

fn Impact.add(edit self, other: Impact) {
  @demand_units += other.demand_units
  @inherited_units += other.inherited_units
  @transferred_units += other.transferred_units
  @lost_units += other.lost_units
  @lost_sales += other.lost_sales
  @net_sales_change += other.net_sales_change
  @leftover_units += other.leftover_units
  @leftover_cost += other.leftover_cost
}

// The extra demand for a surviving product.
pub data Gain { product: Text, units: Int, sales: Money }
pub Gain is Json

fn gains(state: State, transfers: Map<Text, Int>) -> List<Gain> {
  claim result.sum(gain => gain.units) == transfers.values().sum()
  claim every gain in result { transfers.get(gain.product) == gain.units }

  transfers.entry_list().map(entry => {
    Gain { product: entry.key, units: entry.value, sales: state.price_of(entry.key) * entry.value }
  })
}

pub data LineEstimate { store: Text, product: Text, impact: Impact, transfers: List<Gain> }
pub LineEstimate is Json

fn for_line(
  state: State,
  case_id: Str,
  line: Line,
  inherited_units: Size,
  days_left: Days,
) -> LineEstimate {
  claim state.listings.row((result.store, result.product)) is some(listed)
    and result.impact.demand_units == listed.yearly_units + result.impact.inherited_units
  claim result.impact.transferred_units + result.impact.lost_units == result.impact.demand_units
  claim result.impact.transferred_units == result.transfers.sum(gain => gain.units)
  claim result.impact.lost_units >= 0
  claim every gain in result.transfers {
    gain.units > 0 and demand.stays(state, case_id, result.store, gain.product)
  }

  (listing, product) = (state.listing(line), state.product(line.product))
  demand_units = listing.yearly_units + inherited_units
  outcome = demand.follow(state, case_id, line.store, line.product, demand_units)
  transfers = gains(state, outcome.transfers)
  leftover_units = leftover(listing, days_left)
  impact = Impact {
    demand_units,
    inherited_units,
    transferred_units: transfers.sum(gain => gain.units),
    lost_units: outcome.lost,
    lost_sales: product.price * outcome.lost,
    net_sales_change: transfers.sum(gain => gain.sales) - product.price * demand_units,
    leftover_units,
    leftover_cost: product.cost * leftover_units,
  }

  LineEstimate { store: line.store, product: line.product, impact, transfers }
}

pub fn for_lines(state: State, id: Str, lines: [Line], days_left: Days) -> List<LineEstimate> {
  inherited = demand.inherited(state, id, lines)
  lines.map(line => for_line(state, id, line, inherited.get(line.key()) else 0, days_left))
}

// The stock that's left if it goes on selling at its usual rate.
fn leftover(listing: Listing, days_left: Days) -> Int {
  claim 0 <= result <= listing.stock

  max(listing.stock - listing.yearly_units * days_left / 365, 0)
}

// `survivors` adds up each product's gains in all of the case's stores.
pub data Estimate { totals: Impact, survivors: List<Gain> }
pub Estimate is Json

pub fn for_case(state: State, id: Str, case: Case, now: Moment) -> Estimate {
  claim result.totals.transferred_units + result.totals.lost_units == result.totals.demand_units
  claim result.totals.transferred_units == result.survivors.sum(gain => gain.units)

  days_left = case.sell_down_days_left(now)
  inherited = demand.inherited(state, id, case.proposal.lines)
  var totals = Impact {}, transfers = Map<Text, Int>()
  for line in case.proposal.lines {
    invariant totals.transferred_units == transfers.values().sum()

    estimate = for_line(state, id, line, inherited.get(line.key()) else 0, days_left)
    totals.add(estimate.impact)
    add_gains(edit transfers, estimate.transfers)
  }

  Estimate { totals, survivors: gains(state, transfers).sorted_by(gain => -gain.units) }
}

fn add_gains(edit transfers: Map<Text, Int>, more: [Gain]) {
  claim transfers.values().sum() == (old transfers).values().sum() + more.sum(gain => gain.units)

  for gain in more { transfers.get_or_insert(gain.product, 0) += gain.units }
}

// What a case would do to sales and stock. Units of demand and sales are for a year.
import json { Json }
import ./cases { Case, Line }
import ./catalog { Days, Listing, Money }
import ./demand
import ./inheritance
import ./state { State }
import ./switches

// `inherited_units` is the part of `demand_units` that comes from other approved cases.
// `net_sales_change` is what the survivors gain, less all of the dropped products' sales.
pub data Impact {
  demand_units: Int = 0,
  inherited_units: Int = 0,
  transferred_units: Int = 0,
  lost_units: Int = 0,
  lost_sales: Money = 0,
  net_sales_change: Money = 0,
  leftover_units: Int = 0,
  leftover_cost: Money = 0,
}

pub Impact is Json

fn Impact.add(edit self, other: Impact) {
  @demand_units += other.demand_units
  @inherited_units += other.inherited_units
  @transferred_units += other.transferred_units
  @lost_units += other.lost_units
  @lost_sales += other.lost_sales
  @net_sales_change += other.net_sales_change
  @leftover_units += other.leftover_units
  @leftover_cost += other.leftover_cost
}

// The extra demand for a surviving product.
pub data Gain { product: Text, units: Int, sales: Money }
pub Gain is Json

pub spec fn Gain.is_priced(self, state: State) -> Bool {
  state.products.row(@product) is some(product) and @sales == product.price * @units
}

fn gains(state: State, transfers: Map<Text, Int>) -> List<Gain> {
  claim result.sum(gain => gain.units) == transfers.values().sum()
  claim every gain in result {
    transfers.get(gain.product) == gain.units and gain.is_priced(state)
  }

  transfers.entry_list().map(entry => {
    Gain { product: entry.key, units: entry.value, sales: state.price_of(entry.key) * entry.value }
  })
}

pub data LineEstimate { store: Text, product: Text, impact: Impact, transfers: List<Gain> }
pub LineEstimate is Json

// The estimate is for this line, and its demand is the listing's own plus what it inherits.
pub spec fn LineEstimate.is_for(self, state: State, line: Line) -> Bool {
  (@store, @product) == (line.store, line.product)
    and state.listings.row((line.store, line.product)) is some(listing)
    and @impact.demand_units == listing.yearly_units + @impact.inherited_units
    and @impact.inherited_units >= 0
}

// Every unit is either lost, or goes to a product that stays in the store.
pub spec fn LineEstimate.adds_up(self, state: State, case_id: Str) -> Bool {
  @impact.transferred_units + @impact.lost_units == @impact.demand_units
    and @impact.transferred_units == @transfers.sum(gain => gain.units)
    and @impact.lost_units >= 0
    and every gain in @transfers {
      gain.units > 0 and demand.stays(state, case_id, @store, gain.product)
    }
}

// Sales are at each product's own price, and leftover stock is at cost.
pub spec fn LineEstimate.is_priced(self, state: State) -> Bool {
  state.products.row(@product) is some(dropped)
    and @impact.lost_sales == dropped.price * @impact.lost_units
    and @impact.leftover_cost == dropped.cost * @impact.leftover_units
    and @impact.net_sales_change + dropped.price * @impact.demand_units
      == @transfers.sum(gain => gain.sales)
    and every gain in @transfers { gain.is_priced(state) }
}

// What's left over is the stock, less the whole units that would sell in these days.
pub spec fn is_leftover(units: Int, listing: Listing, days_left: Int) -> Bool {
  sold = listing.stock - units
  can_sell = listing.yearly_units * days_left
  0 <= units <= listing.stock
    and sold * 365 <= can_sell
    and (units == 0 or can_sell < (sold + 1) * 365)
}

pub spec fn LineEstimate.is_right(
  self,
  state: State,
  case_id: Str,
  line: Line,
  days_left: Int,
) -> Bool {
  @is_for(state, line)
    and @adds_up(state, case_id)
    and @is_priced(state)
    and state.listings.row((line.store, line.product)) is some(listing)
    and is_leftover(@impact.leftover_units, listing, days_left)
}

fn for_line(
  state: State,
  case_id: Str,
  line: Line,
  inherited_units: Size,
  days_left: Days,
) -> LineEstimate {
  claim result.is_right(state, case_id, line, days_left)
  claim result.impact.inherited_units == inherited_units

  (listing, product) = (state.listing(line), state.product(line.product))
  demand_units = listing.yearly_units + inherited_units
  outcome = demand.follow(state, case_id, line.store, line.product, demand_units)
  transfers = gains(state, outcome.transfers)
  leftover_units = leftover(listing, days_left)
  impact = Impact {
    demand_units,
    inherited_units,
    transferred_units: transfers.sum(gain => gain.units),
    lost_units: outcome.lost,
    lost_sales: product.price * outcome.lost,
    net_sales_change: transfers.sum(gain => gain.sales) - product.price * demand_units,
    leftover_units,
    leftover_cost: product.cost * leftover_units,
  }

  LineEstimate { store: line.store, product: line.product, impact, transfers }
}

pub fn for_lines(state: State, id: Str, lines: [Line], days_left: Days) -> List<LineEstimate> {
  claim result.size == lines.size
  claim every at, line in lines { result[at].is_right(state, id, line, days_left) }

  // No estimate sends demand to a product that's approved to leave, so it inherits none.
  claim every at, line in lines {
    if switches.is_gone(state, line.store, line.product) { result[at].impact.inherited_units == 0 }
  }

  inherited = inheritance.of_lines(state, id, lines)
  lines.map(line => for_line(state, id, line, inherited.get(line.key()) else 0, days_left))
}

// The stock that's left if it goes on selling at its usual rate.
fn leftover(listing: Listing, days_left: Days) -> Int {
  claim is_leftover(result, listing, days_left)

  max(listing.stock - listing.yearly_units * days_left / 365, 0)
}

// `survivors` adds up each product's gains in all of the case's stores.
pub data Estimate { totals: Impact, survivors: List<Gain> }
pub Estimate is Json

pub spec fn Impact.is_total_of(self, estimates: [LineEstimate]) -> Bool {
  @demand_units == estimates.sum(it => it.impact.demand_units)
    and @inherited_units == estimates.sum(it => it.impact.inherited_units)
    and @transferred_units == estimates.sum(it => it.impact.transferred_units)
    and @lost_units == estimates.sum(it => it.impact.lost_units)
    and @lost_sales == estimates.sum(it => it.impact.lost_sales)
    and @net_sales_change == estimates.sum(it => it.impact.net_sales_change)
    and @leftover_units == estimates.sum(it => it.impact.leftover_units)
    and @leftover_cost == estimates.sum(it => it.impact.leftover_cost)
}

spec fn units_for(transfers: [Gain], product: Str) -> Int {
  transfers.sum(gain => if gain.product == product { gain.units } else { 0 })
}

spec fn stays_somewhere(state: State, id: Str, lines: [Line], product: Str) -> Bool {
  any line in lines { demand.stays(state, id, line.store, product) }
}

pub fn for_case(state: State, id: Str, case: Case, now: Moment) -> Estimate {
  claim if for_lines(
    state,
    id,
    case.proposal.lines,
    case.sell_down_days_left(now),
  ) returns estimates {
    result.totals.is_total_of(estimates) and every gain in result.survivors {
      gain.units == estimates.sum(it => units_for(it.transfers, gain.product))
    }
  }

  claim every gain in result.survivors {
    gain.units > 0
      and gain.is_priced(state)
      and stays_somewhere(state, id, case.proposal.lines, gain.product)
  }

  claim result.totals.transferred_units + result.totals.lost_units == result.totals.demand_units
  claim result.totals.transferred_units == result.survivors.sum(gain => gain.units)

  days_left = case.sell_down_days_left(now)
  inherited = inheritance.of_lines(state, id, case.proposal.lines)
  var totals = Impact {}, transfers = Map<Text, Int>()
  for at, line in case.proposal.lines {
    invariant totals.transferred_units == transfers.values().sum()
    invariant if for_lines(state, id, case.proposal.lines, days_left) returns estimates {
      totals.is_total_of(estimates[..at])
    }

    invariant if for_lines(state, id, case.proposal.lines, days_left) returns estimates {
      every product: Text {
        (transfers.get(product) else 0)
          == estimates[..at].sum(it => units_for(it.transfers, product))
      }
    }

    invariant every product, units in transfers {
      units > 0 and stays_somewhere(state, id, case.proposal.lines, product)
    }

    estimate = for_line(state, id, line, inherited.get(line.key()) else 0, days_left)
    totals.add(estimate.impact)
    add_gains(edit transfers, estimate.transfers)
  }

  Estimate { totals, survivors: gains(state, transfers).sorted_by(gain => -gain.units) }
}

fn add_gains(edit transfers: Map<Text, Int>, more: [Gain]) {
  claim transfers.values().sum() == (old transfers).values().sum() + more.sum(gain => gain.units)
  claim every product: Text {
    (transfers.get(product) else 0)
      == ((old transfers).get(product) else 0) + units_for(more, product)
  }

  claim every product, units in transfers {
    (old transfers).get(product) == units or any gain in more { gain.product == product }
  }

  claim if (every _, units in old transfers { units > 0 })
      and (every gain in more { gain.units > 0 }) {
    every _, units in transfers { units > 0 }
  }

  for gain in more { transfers.get_or_insert(gain.product, 0) += gain.units }
}

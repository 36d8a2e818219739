// What the model expects of an estimate. Like the model, this calls none of the service's code.
import ./catalog { Money }
import ./estimates { Estimate, Gain, Impact, LineEstimate }
import ./model { Model }

// Divides whole units by largest remainder. The first part is those who give up, and the earlier
// of two parts wins a tie.
fn divide(units: Int, shares: [Int]) -> List<Int> {
  weights = [10_000 - shares.sum()] + shares
  var parts = weights.map(weight => units * weight / 10_000)
  var remainders = weights.map(weight => units * weight % 10_000)
  while parts.sum() < units {
    largest = remainders.find_where(one => remainders.all(other => other <= one)) else break
    parts[largest] += 1
    remainders[largest] = -1
  }

  parts
}

// The units that end up with each product, when these are what shoppers first came for.
fn follow(model: Model, line: (Text, Text), units: Int, gone: [(Text, Text)]) -> Map<Text, Int> {
  (store, first_choice) = line
  var bought = Map<Text, Int>(), searching = Map.of_pairs([(copy first_choice, units)])
  for _ in 0..3 {
    for product, group in replace(edit searching, Map()) {
      shares = model.shares[product]
      parts = divide(group, shares.map(share => share.1))
      for at, share in shares {
        (next, part) = (share.0, parts[at + 1])
        if part == 0 or next == first_choice or not model.listings.has((store, next)) { continue }
        edit destination = if gone.has((store, next)) { searching } else { bought }
        destination.get_or_insert(next, 0) += part
      }
    }
  }

  bought
}

// What the approved cases send to this line.
fn inherited(model: Model, line: (Text, Text)) -> Int {
  gone = model.gone_with([])
  gone.sum(source => {
    is_leaving = model.cases.any(other => other.is_under_way() and other.lines.has(source))
    if source.0 != line.0 or not is_leaving { return 0 }
    follow(model, source, model.listings[source].yearly_units, gone).get(line.1) else 0
  })
}

fn days_left(model: Model, at: Int) -> Int {
  case = model.cases[at]
  if case.stage is :removed { return 0 }
  max((case.sell_down_began else model.today) + case.sell_down_days - model.today, 0)
}

// In the order of their products.
fn gains(model: Model, bought: Map<Text, Int>) -> List<Gain> {
  bought.keys().sorted().map(product => {
    units = bought[product]
    Gain { product, units, sales: Money.units(units * model.products[product].price) }
  })
}

pub fn for_line(model: Model, at: Int, line: (Text, Text)) -> LineEstimate {
  (listing, product) = (model.listings[line], model.products[line.1])
  inherited_units = inherited(model, line)
  demand_units = listing.yearly_units + inherited_units
  transfers = gains(model, follow(model, line, demand_units, model.gone_with([at])))
  transferred_units = transfers.sum(gain => gain.units)
  lost_units = demand_units - transferred_units
  leftover_units =
    listing.stock - min(listing.stock, listing.yearly_units * days_left(model, at) / 365)
  impact = Impact {
    demand_units,
    inherited_units,
    transferred_units,
    lost_units,
    lost_sales: Money.units(lost_units * product.price),
    net_sales_change: Money.units(
      transfers.sum(gain => gain.sales.units) - demand_units * product.price
    ),
    leftover_units,
    leftover_cost: Money.units(leftover_units * product.cost),
  }

  LineEstimate { store: line.0, product: line.1, impact, transfers }
}

pub fn total_of(model: Model, lines: [LineEstimate]) -> Estimate {
  var bought = Map<Text, Int>()
  for line in lines {
    for gain in line.transfers { bought.get_or_insert(gain.product, 0) += gain.units }
  }

  totals = Impact {
    demand_units: lines.sum(line => line.impact.demand_units),
    inherited_units: lines.sum(line => line.impact.inherited_units),
    transferred_units: lines.sum(line => line.impact.transferred_units),
    lost_units: lines.sum(line => line.impact.lost_units),
    lost_sales: lines.sum(line => line.impact.lost_sales),
    net_sales_change: lines.sum(line => line.impact.net_sales_change),
    leftover_units: lines.sum(line => line.impact.leftover_units),
    leftover_cost: lines.sum(line => line.impact.leftover_cost),
  }

  Estimate { totals, survivors: gains(model, bought) }
}

// Works out the demand that approved cases' estimates send to the products of a case in review.
// It follows shoppers by the same rules as demand.stet. But after a deep range cut, each store has
// hundreds of products to follow, so this leaves out the shoppers who could no longer arrive.
import ./cases { Line }
import ./catalog { Units, whole_share }
import ./demand { max_tries }
import ./state { State }
import ./switches { is_gone, Search }

// By store and product, the demand that other approved cases' estimates send to these lines. It
// isn't in their own figures yet. Once the lines are approved too, those estimates follow it past
// them.
pub fn of_lines(state: State, case_id: Str, lines: [Line]) -> Map<(Text, Text), Size> {
  claim every key, _ in result { not is_gone(state, key.0, key.1) }

  var found = Map<(Text, Text), Size>(), search = Search()
  for store, products in cases.products_by_store(lines) {
    invariant search.is_true_of(state)
    invariant every key, _ in found { not is_gone(state, key.0, key.1) }

    heirs = products.filter(product => state.survives(store, product, []))
    sources = search.spread(state, store, :against_shoppers, heirs)
    inherited = follow_all(map_out(state, case_id, store, heirs, sources), heirs.size)
    for at, heir in heirs {
      invariant every key, _ in found { not is_gone(state, key.0, key.1) }

      if inherited[at] > 0 { found[(store, heir)] = Size(inherited[at]) }
    }
  }

  found
}

// A product that shoppers may try: an heir, where they stay, or one that's gone, where they turn
// to another stop. `distance` is the fewest tries that it takes to get from it to an heir.
data Stop {
  distance: Int,
  leaving_units: Units = 0,  // its own demand, if another case is still dropping it
  weights: Weights = [0; lanes],
  turns: List<Turn> = [],
}

// A weight for those who give up, and one for each of up to 20 shares. Zeros fill it out to a whole
// number of vectors.
type Weights = [Weight; lanes]
type Weight = u32 where it <= whole_share

const lanes = 24

fn padded(weights: [Int]) -> Weights {
  var all: Weights = [0; lanes]
  for at, weight in weights { all[at] = u32(weight) }
  all
}

// Those who take the weight `at` go to the stop `to`.
data Turn { at: Size, to: Size }

// The heirs come first. `sources` have to be nearest first, so that each one's distance is known
// from those before it.
fn map_out(state: State, case_id: Str, store: Str, heirs: [Text], sources: [Text]) -> List<Stop> {
  var stops = heirs.map(_ => Stop { distance: 0 }), positions = Map<Text, Size>()
  for at, heir in heirs { positions[heir] = at }

  var alternatives = List<List<Text>>()
  for product in sources {
    listing = state.listings.get((store, product)) else continue
    if listing.fate.survives([]) { continue }
    shares = state.shares.get(product) else panic("a source has shares")
    nearest = shares
      .filter_map((id, share) => if share > 0 { positions.get(id) } else { none })
      .map(at => stops[at].distance)
      .min()
    positions[product] = stops.size
    alternatives.push(shares.keys())
    stops.push(Stop {
      distance: (nearest else panic("a source leads to an heir")) + 1,
      leaving_units: if listing.fate is :leaving(id) and id != case_id {
        listing.yearly_units
      } else {
        0
      },
      weights: padded(demand.weights_of(shares.values())),
    })
  }

  for number, ids in alternatives {
    for at, id in ids {
      if positions.get(id) is some(to) {
        stops[heirs.size + number].turns.push(Turn { at: at + 1, to })
      }
    }
  }

  stops
}

// Returns the units that end up at each heir. The heirs are the first `heir_count` stops.
fn follow_all(stops: [Stop], heir_count: Size) -> List<Int> {
  var inherited = List.filled(heir_count, 0)

  // Scratch space, for the units that reach each other stop on one try. It's all 0 between tries.
  var waiting = List.filled(stops.size, 0)
  for first_choice, start in stops {
    if start.leaving_units == 0 { continue }
    var searching: List<(Size, Units)> = [(first_choice, start.leaving_units)]
    for tries_left in reverse 0..max_tries {
      // Shoppers who find the same product gone on the same try move on as one group.
      var reached = List<Size>()
      for (from, units) in searching {
        for Turn { at, to } in stops[from].turns {
          if to == first_choice or stops[to].distance > tries_left { continue }
          part = part_of(units, stops[from].weights, at)
          if to < heir_count {
            inherited[to] += part
          } else {
            if waiting[to] == 0 and part > 0 { reached.push(to) }
            waiting[to] += part
          }
        }
      }

      searching = reached.map(to => (to, Units(replace(edit waiting[to], 0))))
    }
  }

  inherited
}

// One part of a split by largest remainder, found without sorting the others. It has to round just
// as `split` in demand.stet does.
simd fn part_of(units: Units, weights: Weights, at: Size) -> Int {
  // Each whole share's worth of units divides exactly, so only the rest leave remainders.
  rest = u32(units % whole_share)
  remainder = rest * weights[at] % whole_share
  var all_remainders: u32 = 0, ahead: u32 = 0
  place = u32(at)
  for other in 0..lanes {
    theirs = rest * weights[other] % whole_share
    all_remainders += theirs
    ahead += u32(theirs + u32(u32(other) < place) > remainder)  // The earlier of two wins a tie.
  }

  spare_units = all_remainders / whole_share
  units * Int(weights[at]) / whole_share + Int(ahead < spare_units)
}

// Finds the essential needs that a case would leave a store unable to meet.
import json { Json }
import ./cases { Line }
import ./demand
import ./state { State }

pub data StoreNeed { store: Text, need: Text }
pub StoreNeed is Json

// The store sells a product for the need, and no approved case is taking that product away.
pub spec fn is_met(state: State, store: Str, need: Str) -> Bool {
  any product: Text {
    meets(state, product, need)
      and state.listings.row((store, product))?.fate is some(:staying | :proposed(_))
  }
}

pub spec fn meets(state: State, product: Str, need: Str) -> Bool {
  state.products.row(product) is some(row) and row.needs.has(need)
}

pub spec fn is_essential(state: State, need: Str) -> Bool {
  state.needs.row(need) is some(row) and row.is_essential
}

// Each essential need that these lines meet has a product that would outlast the case `id`.
pub spec fn are_covered(state: State, id: Str, lines: [Line]) -> Bool {
  every line in lines {
    every need: Text {
      if is_essential(state, need) and meets(state, line.product, need) {
        any other: Text {
          meets(state, other, need) and demand.stays(state, id, line.store, other)
        }
      }
    }
  }
}

pub spec fn is_at_stake(state: State, lines: [Line], store: Str, need: Str) -> Bool {
  is_essential(state, need)
    and any line in lines { line.store == store and meets(state, line.product, need) }
}

// The store would still sell a product for the need if these cases went ahead too.
pub spec fn has_survivor(state: State, store: Str, need: Str, case_ids: [Str]) -> Bool {
  any product: Text {
    meets(state, product, need) and state.survives(store, product, case_ids)
  }
}

// The essential needs that these lines' products meet, in these lines' stores.
pub fn at_stake(state: State, lines: [Line]) -> Set<StoreNeed> {
  claim every line in lines {
    every need: Text {
      if is_essential(state, need) and meets(state, line.product, need) {
        result.has(StoreNeed { store: line.store, need })
      }
    }
  }

  claim every wanted in result { is_at_stake(state, lines, wanted.store, wanted.need) }

  var found = Set<StoreNeed>()
  for line in lines {
    for need in state.product(line.product).needs {
      if state.is_essential(need) { found.add(StoreNeed { store: line.store, need }) }
    }
  }

  found
}

// A product for the need that the store would still sell if these cases went ahead too.
pub fn survivor_for(state: State, wanted: StoreNeed, case_ids: [Str]) -> Text? {
  claim if result is some(product) {
    meets(state, product, wanted.need) and state.survives(wanted.store, product, case_ids)
  }

  claim if result is none { not has_survivor(state, wanted.store, wanted.need, case_ids) }

  for row in state.products.all_with_key(it => it.need, wanted.need) {
    if state.survives(wanted.store, row.key(), case_ids) { return row.key() }
  }

  none
}

pub fn gaps(state: State, id: Str, lines: [Line]) -> List<StoreNeed> {
  claim result.is_empty() == are_covered(state, id, lines)
  claim every wanted: StoreNeed {
    result.has(wanted)
      == (is_at_stake(state, lines, wanted.store, wanted.need)
        and not has_survivor(state, wanted.store, wanted.need, [id]))
  }

  at_stake(state, lines).into_list().filter(wanted => survivor_for(state, wanted, [id]) is none)
}

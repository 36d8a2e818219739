// Finds the essential needs that a case would leave a store unable to meet.
import json { Json }
import ./cases { Line }
import ./state { State }

pub data StoreNeed { store: Text, need: Text }
pub StoreNeed is Json

// The essential needs that these lines' products meet, in these lines' stores.
pub fn at_stake(state: State, lines: [Line]) -> Set<StoreNeed> {
  var found = Set<StoreNeed>()
  for line in lines {
    for need in state.product(line.product).needs {
      if state.is_essential(need) { found.add(StoreNeed { store: line.store, need }) }
    }
  }

  found
}

// A product for the need that the store would still sell if these cases went ahead too.
pub fn survivor_for(state: State, wanted: StoreNeed, case_ids: [Str]) -> Text? {
  for row in state.products.all_with_key(it => it.need, wanted.need) {
    if state.survives(wanted.store, row.key(), case_ids) { return row.key() }
  }

  none
}

pub fn gaps(state: State, id: Str, lines: [Line]) -> List<StoreNeed> {
  at_stake(state, lines).into_list().filter(wanted => survivor_for(state, wanted, [id]) is none)
}

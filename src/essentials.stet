// Finds the essential needs that a case would leave a store unable to meet.
import json { Json }
import ./cases { Line }
import ./demand
import ./state { State }
import ./survivors { Finder, has_survivor, is_live }

pub data StoreNeed { store: Text, need: Text }
pub StoreNeed is Json

// The store has a live product for the need, and no approved case is taking that product away.
pub spec fn is_met(state: State, store: Str, need: Str) -> Bool {
  any product: Text {
    meets(state, product, need)
      and is_live(state, store, product)
      and state.listings.row((store, product))?.fate is some(:staying | :proposed(_))
  }
}

// Each store that could meet an essential need before a change still can.
pub spec fn stay_met(before: State, after: State) -> Bool {
  every store: Text, need: Text {
    if is_essential(before, need) and is_met(before, store, need) { is_met(after, store, need) }
  }
}

pub spec fn meets(state: State, product: Str, need: Str) -> Bool {
  state.products.row(product) is some(row) and row.needs.has(need)
}

pub spec fn is_essential(state: State, need: Str) -> Bool {
  state.needs.row(need) is some(row) and row.is_essential
}

// Each essential need that these lines meet has a live product that would outlast the case `id`.
pub spec fn are_covered(state: State, id: Str, lines: [Line]) -> Bool {
  every line in lines {
    every need: Text {
      if is_essential(state, need) and meets(state, line.product, need) {
        any other: Text {
          meets(state, other, need)
            and is_live(state, line.store, other)
            and demand.stays(state, id, line.store, other)
        }
      }
    }
  }
}

pub spec fn is_at_stake(state: State, lines: [Line], store: Str, need: Str) -> Bool {
  is_essential(state, need)
    and any line in lines { line.store == store and meets(state, line.product, need) }
}

// The essential needs that these lines' products meet, in these lines' stores. A line counts even
// if its listing is dead, since dropping that is checked like any other.
pub fn needs_at_stake(state: State, lines: [Line]) -> Set<StoreNeed> {
  claim every line in lines {
    every need: Text {
      if is_essential(state, need) and meets(state, line.product, need) {
        result.has(StoreNeed { store: line.store, need })
      }
    }
  }

  claim every wanted in result { is_at_stake(state, lines, wanted.store, wanted.need) }

  var found = Set<StoreNeed>()
  for line in lines {
    for need in state.product(line.product).needs {
      if state.is_essential(need) { found.add(StoreNeed { store: line.store, need }) }
    }
  }

  found
}

pub fn gaps(state: State, id: Str, lines: [Line]) -> List<StoreNeed> {
  claim result.is_empty() == are_covered(state, id, lines)
  claim every wanted: StoreNeed {
    result.has(wanted)
      == (is_at_stake(state, lines, wanted.store, wanted.need)
        and not has_survivor(state, wanted.store, :need(wanted.need), [id]))
  }

  var found = List<StoreNeed>(), finder = Finder()
  needed = needs_at_stake(state, lines)
  for wanted in needed {
    invariant finder.is_true_of(state)
    invariant every done: StoreNeed {
      found.has(done)
        == (needed.has(done)
          and not _rest.has(done)
          and not has_survivor(state, done.store, :need(done.need), [id]))
    }

    if finder.find(state, wanted.store, :need(wanted.need), [id]) is none { found.push(wanted) }
  }

  found
}

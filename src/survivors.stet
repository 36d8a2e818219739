// Finds a product that a store would still sell for a need, or as a device's refill.
import ./catalog { Product }
import ./state { State }

pub type Purpose = need(Text) | refill_for(Text)

pub fn Purpose.suits(self, id: Str, product: Product) -> Bool {
  match self {
    :need(need) => product.needs.has(need)
    :refill_for(device) => id != device and product.refill_for.has(device)
  }
}

// The store's shoppers buy the product, or it has some for them.
pub spec fn is_live(state: State, store: Str, product: Str) -> Bool {
  state.listings.row((store, product)) is some(listing) and listing.yearly_units + listing.stock > 0
}

// The store would still sell this product for the purpose, if these cases went ahead too.
pub spec fn is_survivor(
  state: State,
  store: Str,
  purpose: Purpose,
  case_ids: [Str],
  product: Str,
) -> Bool {
  state.products.row(product) is some(row)
    and purpose.suits(product, row)
    and state.survives(store, product, case_ids)
    and is_live(state, store, product)
}

pub spec fn has_survivor(state: State, store: Str, purpose: Purpose, case_ids: [Str]) -> Bool {
  any product: Text { is_survivor(state, store, purpose, case_ids, product) }
}

// A chain's stores sell much the same products, so this first tries those that it found in others.
pub type Finder { found: Map<Purpose, List<Text>> = Map() }

pub fn Finder.new() -> Finder { Finder {} }

// This keeps guessing cheap where each store has a survivor of its own.
const max_guesses = 50

pub fn Finder.find(
  edit self,
  state: State,
  store: Str,
  purpose: Purpose,
  case_ids: [Str],
) -> Text? {
  claim if result is some(product) { is_survivor(state, store, purpose, case_ids, product) }
  claim (result is not none) == has_survivor(state, store, purpose, case_ids)

  edit earlier = @found.get_or_insert(purpose, [])
  for guess in earlier.last_items(max_guesses) {
    if would_do(state, store, purpose, case_ids, guess) { return guess }
  }

  product = try search(state, store, purpose, case_ids)
  earlier.push(product)
  product
}

fn would_do(state: State, store: Str, purpose: Purpose, case_ids: [Str], product: Str) -> Bool {
  claim result == is_survivor(state, store, purpose, case_ids, product)

  state.listings.get((store, product)) is some(listing)
    and listing.is_live()
    and listing.fate.survives(case_ids)
    and state.products.read(product, row => purpose.suits(product, row)) == true
}

// Goes through the store's listings or the catalog's products for the purpose, whichever are fewer.
fn search(state: State, store: Str, purpose: Purpose, case_ids: [Str]) -> Text? {
  claim if result is some(product) { is_survivor(state, store, purpose, case_ids, product) }
  claim if result is none { not has_survivor(state, store, purpose, case_ids) }

  in_catalog = match purpose {
    :need(need) => state.products.count_by(it => it.need, need)
    :refill_for(device) => state.products.count_by(it => it.device, device)
  }

  if state.listings.count_under(store) < in_catalog {
    for row in state.listings.all().under(store) {
      invariant every left: Text {
        if is_survivor(state, store, purpose, case_ids, left) {
          _rest.rows_left().has((store, left))
        }
      }

      (_, product) = row.key()
      if would_do(state, store, purpose, case_ids, product) { return product }
    }
  } else {
    rows = match purpose {
      :need(need) => state.products.all_with_key(it => it.need, need)
      :refill_for(device) => state.products.all_with_key(it => it.device, device)
    }

    for row in take rows {
      if would_do(state, store, purpose, case_ids, row.key()) { return row.key() }
    }
  }

  none
}

// Finds a product that a store would still sell for a need, or as a device's refill.
import ./catalog { Product }
import ./shortlists { Shortlist }
import ./state { State }

pub type Purpose = need(Text) | refill_for(Text)

pub fn Purpose.suits(self, id: Str, product: Product) -> Bool {
  match self {
    :need(need) => product.needs.has(need)
    :refill_for(device) => id != device and product.refill_for.has(device)
  }
}

// The store's shoppers buy the product, or it has some for them.
pub spec fn is_live(state: State, store: Str, product: Str) -> Bool {
  state.listings.row((store, product)) is some(listing) and listing.yearly_units + listing.stock > 0
}

// The store would still sell this product for the purpose, if these cases went ahead too.
pub spec fn is_survivor(
  state: State,
  store: Str,
  purpose: Purpose,
  case_ids: [Str],
  product: Str,
) -> Bool {
  state.products.row(product) is some(row)
    and purpose.suits(product, row)
    and state.survives(store, product, case_ids)
    and is_live(state, store, product)
}

pub spec fn has_survivor(state: State, store: Str, purpose: Purpose, case_ids: [Str]) -> Bool {
  any product: Text { is_survivor(state, store, purpose, case_ids, product) }
}

// A chain's stores sell much the same products, so this first tries those that it found in others.
// Where they don't, it reads each store's listings once for all the purposes that it's asked about.
pub type Finder {
  found: Map<Purpose, List<Text>> = Map(),
  searched: Set<Purpose> = Set(),
  shortlist: Shortlist = Shortlist(),
}

pub fn Finder.new() -> Finder { Finder {} }

pub spec fn Finder.is_true_of(self, state: State) -> Bool { @shortlist.is_true_of(state) }

// This keeps guessing cheap where each store has a survivor of its own.
const max_guesses = 50

pub fn Finder.find(
  edit self,
  state: State,
  store: Str,
  purpose: Purpose,
  case_ids: [Str],
) -> Text? {
  proved require @is_true_of(state)
  claim @is_true_of(state)
  claim if result is some(product) { is_survivor(state, store, purpose, case_ids, product) }
  claim (result is not none) == has_survivor(state, store, purpose, case_ids)

  if @found.get(purpose) is some(earlier) {
    for guess in earlier.last_items(max_guesses) {
      if @shortlist.rules_out(store, guess, purpose) { continue }
      if would_do(state, store, purpose, case_ids, guess) { return guess }
    }
  }

  product = try @search(state, store, purpose, case_ids)
  @found.get_or_insert(purpose, []).push(product)
  product
}

fn would_do(state: State, store: Str, purpose: Purpose, case_ids: [Str], product: Str) -> Bool {
  claim result == is_survivor(state, store, purpose, case_ids, product)

  state.listings.get((store, product)) is some(listing)
    and listing.is_live()
    and listing.fate.survives(case_ids)
    and state.products.read(product, row => purpose.suits(product, row)) == true
}

// Reading a store's listings in order is about six times as quick as looking each up, and serves
// several purposes.
const listings_per_lookup = 32

// Either way, this returns the survivor whose id comes first.
fn Finder.search(edit self, state: State, store: Str, purpose: Purpose, case_ids: [Str]) -> Text? {
  proved require @is_true_of(state)
  claim @is_true_of(state)
  claim if result is some(product) { is_survivor(state, store, purpose, case_ids, product) }
  claim if result is none { not has_survivor(state, store, purpose, case_ids) }

  if not @shortlist.covers(store, purpose) {
    in_catalog = match purpose {
      :need(need) => state.products.count_by(it => it.need, need)
      :refill_for(device) => state.products.count_by(it => it.device, device)
    }

    // What the first search finds usually does for every other store.
    is_first = @searched.add(purpose)
    if is_first or in_catalog < state.listings.count_under(store) / listings_per_lookup {
      return look_up(state, store, purpose, case_ids)
    }

    @shortlist.draw_up(state, store, purpose)
  }

  products = @shortlist.products_for(purpose)
  prove every product: Text {
    products.has(product) or not is_survivor(state, store, purpose, case_ids, product)
  }

  for product in products {
    if would_do(state, store, purpose, case_ids, product) { return product }
  }

  none
}

// Goes through the catalog's products for the purpose.
fn look_up(state: State, store: Str, purpose: Purpose, case_ids: [Str]) -> Text? {
  claim if result is some(product) { is_survivor(state, store, purpose, case_ids, product) }
  claim if result is none { not has_survivor(state, store, purpose, case_ids) }

  rows = match purpose {
    :need(need) => state.products.all_with_key(it => it.need, need)
    :refill_for(device) => state.products.all_with_key(it => it.device, device)
  }

  for row in take rows {
    if would_do(state, store, purpose, case_ids, row.key()) { return row.key() }
  }

  none
}

// Finds a product that a store would still sell for a need, or as a device's refill.
import ./purposes { Purpose }
import ./shortlists { Shortlist }
import ./state { State }

// The store's shoppers buy the product, or it has some for them.
pub spec fn is_live(state: State, store: Str, product: Str) -> Bool {
  state.listings.row((store, product)) is some(listing) and listing.yearly_units + listing.stock > 0
}

// The store would still sell this product for the purpose, if these cases went ahead too.
pub spec fn is_survivor(
  state: State,
  store: Str,
  purpose: Purpose,
  case_ids: [Str],
  product: Str,
) -> Bool {
  state.products.row(product) is some(row)
    and purpose.suits(product, row)
    and state.survives(store, product, case_ids)
    and is_live(state, store, product)
}

pub spec fn has_survivor(state: State, store: Str, purpose: Purpose, case_ids: [Str]) -> Bool {
  any product: Text { is_survivor(state, store, purpose, case_ids, product) }
}

// Finds survivors in one store after another, and remembers what may help with the next. It has
// three ways, which `find` chooses between:
//
// 1. `guess` tries the products that it found earlier. This always comes first, since a chain's
//    stores sell much the same products.
// 2. `look_up` goes through the catalog's products for the purpose, and looks each up in the store.
//    It's for a purpose's first search, whose answer usually does for every other store, and for a
//    purpose that has few products.
// 3. `pick_from_shortlist` reads the store's listings in order, once for all purposes. It's for the
//    rest, as where each store has suppliers of its own, and for a store that it has just read for
//    this purpose.
//
// A guess may be any survivor. The other two ways both find the one whose id comes first.
pub type Finder {
  found: Map<Purpose, List<Text>> = Map(),
  searched: Set<Purpose> = Set(),
  shortlist: Shortlist = Shortlist(),
}

pub fn Finder.new() -> Finder { Finder {} }

pub spec fn Finder.is_true_of(self, state: State) -> Bool { @shortlist.is_true_of(state) }

pub fn Finder.find(
  edit self,
  state: State,
  store: Str,
  purpose: Purpose,
  case_ids: [Str],
) -> Text? {
  proved require @is_true_of(state)
  claim @is_true_of(state)
  claim if result is some(product) { is_survivor(state, store, purpose, case_ids, product) }
  claim (result is not none) == has_survivor(state, store, purpose, case_ids)

  if @guess(state, store, purpose, case_ids) is some(product) { return product }

  is_first = not @searched.has(purpose)
  if is_first { @searched.add(purpose) }
  survivor = if not @shortlist.covers(store, purpose)
      and (is_first or has_few_products(state, store, purpose)) {
    look_up(state, store, purpose, case_ids)
  } else {
    @pick_from_shortlist(state, store, purpose, case_ids)
  }

  if survivor is some(product) { @found.get_or_insert(purpose, []).push(product) }
  survivor
}

// Looking one product up is taken to cost as much as reading 32 listings in order. Each read is
// about six times as quick, and the 32 allows for one reading to serve five or so purposes.
const listings_per_lookup = 32

fn has_few_products(state: State, store: Str, purpose: Purpose) -> Bool {
  purpose.product_count(state) < state.listings.count_under(store) / listings_per_lookup
}

// This keeps guessing cheap where each store has a survivor of its own.
const max_guesses = 50

fn Finder.guess(self, state: State, store: Str, purpose: Purpose, case_ids: [Str]) -> Text? {
  claim if result is some(product) { is_survivor(state, store, purpose, case_ids, product) }

  earlier = try @found.get(purpose)
  for product in earlier.last_items(max_guesses) {
    if @shortlist.rules_out(store, product, purpose) { continue }
    if would_do(state, store, purpose, case_ids, product) { return product }
  }

  none
}

fn look_up(state: State, store: Str, purpose: Purpose, case_ids: [Str]) -> Text? {
  claim if result is some(product) { is_survivor(state, store, purpose, case_ids, product) }
  claim if result is none { not has_survivor(state, store, purpose, case_ids) }

  for row in purpose.products(state) {
    if would_do(state, store, purpose, case_ids, row.key()) { return row.key() }
  }

  none
}

fn Finder.pick_from_shortlist(
  edit self,
  state: State,
  store: Str,
  purpose: Purpose,
  case_ids: [Str],
) -> Text? {
  proved require @is_true_of(state)
  claim @is_true_of(state)
  claim if result is some(product) { is_survivor(state, store, purpose, case_ids, product) }
  claim if result is none { not has_survivor(state, store, purpose, case_ids) }

  if not @shortlist.covers(store, purpose) { @shortlist.draw_up(state, store, purpose) }
  products = @shortlist.products_for(purpose)
  prove every product: Text {
    products.has(product) or not is_survivor(state, store, purpose, case_ids, product)
  }

  for product in products {
    if would_do(state, store, purpose, case_ids, product) { return product }
  }

  none
}

fn would_do(state: State, store: Str, purpose: Purpose, case_ids: [Str], product: Str) -> Bool {
  claim result == is_survivor(state, store, purpose, case_ids, product)

  state.listings.get((store, product)) is some(listing)
    and listing.is_live()
    and listing.fate.survives(case_ids)
    and state.products.read(product, row => purpose.suits(product, row)) == true
}

// Finds a store's products for several purposes, by reading its listings once and in order.
// survivors.stet says when that's worth doing.
import ./purposes { Purpose }
import ./state { State }

pub type Shortlist {
  suited: Map<Purpose, Set<Text>> = Map(),  // the catalog's products for each purpose
  candidates: Candidates = Candidates {},   // all of those together
  store: Text? = none,
  listed: Set<Text> = Set(),  // the candidates that `store` lists, in the order of their ids
}

pub fn Shortlist.new() -> Shortlist { Shortlist {} }

spec fn suits(state: State, purpose: Purpose, product: Str) -> Bool {
  state.products.row(product) is some(row) and purpose.suits(product, row)
}

spec fn is_listed(state: State, store: Str, product: Str) -> Bool {
  state.listings.row((store, product)) is not none
}

pub spec fn Shortlist.is_true_of(self, state: State) -> Bool {
  every purpose: Purpose, product: Text {
    if @suited.get(purpose) is some(products) and suits(state, purpose, product) {
      products.has(product)
        and @candidates.ids.has(product)
        and if @store is some(store) and is_listed(state, store, product) { @listed.has(product) }
    }
  }
}

pub fn Shortlist.covers(self, store: Str, purpose: Purpose) -> Bool {
  @store == store and @suited.has(purpose)
}

// Whether it already knows that the store doesn't list this product for the purpose.
pub fn Shortlist.rules_out(self, store: Str, product: Str, purpose: Purpose) -> Bool {
  not @listed.has(product) and @covers(store, purpose)
}

pub fn Shortlist.products_for(self, purpose: Purpose) -> List<Text> {
  require @suited.has(purpose)
  claim every product: Text {
    result.has(product) == (@listed.has(product) and @suited[purpose].has(product))
  }

  suited = @suited[purpose]
  @listed.filter_map(product => if suited.has(product) { product } else { none })
}

// Reads the store for this purpose, and for all those that it has been given before.
pub fn Shortlist.draw_up(edit self, state: State, store: Str, purpose: Purpose) {
  proved require @is_true_of(state)
  claim @is_true_of(state) and @covers(store, purpose)

  if not @suited.has(purpose) {
    products = in_catalog(state, purpose)
    @candidates.add(products)
    @suited[purpose] = products
  }

  (@store, @listed) = (store, @candidates.listed_in(state, store))
}

fn in_catalog(state: State, purpose: Purpose) -> Set<Text> {
  claim every product: Text { result.has(product) or not suits(state, purpose, product) }

  Set.of(purpose.products(state).keys())
}

type Candidates { ids: Set<Text> = Set(), lowest: Text = "", highest: Text = "" }
  claim every id in @ids { @lowest <= id <= @highest }

fn Candidates.add(edit self, more: Set<Text>) {
  claim every id: Text { @ids.has(id) == ((old @ids).has(id) or more.has(id)) }

  for id in more {
    if @ids.is_empty() or id < @lowest { @lowest = id }
    if id > @highest { @highest = id }
    @ids.add(id)
  }
}

fn Candidates.listed_in(self, state: State, store: Str) -> Set<Text> {
  claim every id in @ids { result.has(id) or not is_listed(state, store, id) }

  // Products of a kind often have ids that are alike, so this may skip most of the store.
  var listed = Set<Text>()
  for row in state.listings.all().under(store).from((store, @lowest)).through((store, @highest)) {
    invariant every id in @ids {
      listed.has(id) or _rest.rows_left().has((store, id)) or not is_listed(state, store, id)
    }

    (_, id) = row.key()
    if @ids.has(id) { listed.add(id) }
  }

  listed
}

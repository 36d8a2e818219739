// Follows a dropped product's shoppers to where they would end up.
import decimal
import ./cases { Line }
import ./catalog { Fate, Share, whole_share }
import ./state { State }

// A shopper gives up once this many alternatives have turned out to be gone too.
pub const max_tries = 3

// `transfers` has the units that each surviving product gains.
pub data Outcome { transfers: Map<Text, Int> = Map(), lost: Int = 0 }

pub spec fn Outcome.units(self) -> Int { @transfers.values().sum() + @lost }

// One store's shelves once every approved case has gone ahead, and those in `case_ids` too.
data Shelves { store: Str, case_ids: [Str] }

// Where `units` of a product's demand would go in one store, if the case `case_id` went ahead along
// with all those that are approved.
pub fn follow(state: State, case_id: Str, store: Str, product: Str, units: Size) -> Outcome {
  claim result.units() == units
  claim result.lost >= 0
  claim every gainer, gained in result.transfers {
    gained > 0 and stays(state, case_id, store, gainer)
  }

  var outcome = Outcome {}
  send_on(state, Shelves { store, case_ids: [case_id] }, product, units, edit outcome)
  outcome
}

// The demand that other approved cases' estimates send to these lines, by store and product. It
// isn't in their own figures yet. Once the lines are approved too, those estimates follow it past
// them.
pub fn inherited(state: State, case_id: Str, lines: [Line]) -> Map<(Text, Text), Size> {
  claim every key, _ in result { not is_gone(state, key.0, key.1) }

  var found = Map<(Text, Text), Size>()
  for store, products in cases.products_by_store(lines) {
    invariant every key, _ in found { not is_gone(state, key.0, key.1) }

    shelves = Shelves { store, case_ids: [] }
    var outcome = Outcome {}
    for source in sources(state, store, products) {
      invariant shelves.is_sound(state, outcome)

      listing = state.listings.get((store, source)) else panic("a source is listed")
      if listing.fate is :leaving(other) and other != case_id {
        send_on(state, shelves, source, listing.yearly_units, edit outcome)
      }
    }

    for product in products {
      invariant every key, _ in found { not is_gone(state, key.0, key.1) }

      if outcome.transfers.get(product) is some(units) { found[(store, product)] = Size(units) }
    }
  }

  found
}

// The store sells the product, which is neither approved to leave it nor in this case.
pub spec fn stays(state: State, case_id: Str, store: Str, product: Str) -> Bool {
  state.listings.row((store, product)) is some(listing)
    and (listing.fate is :staying or (listing.fate is :proposed(other) and other != case_id))
}

spec fn Shelves.is_sound(self, state: State, outcome: Outcome) -> Bool {
  outcome.lost >= 0 and every product, units in outcome.transfers {
    units > 0 and state.survives(@store, product, @case_ids)
  }
}

// Each round is one try. Shoppers who have just found the same product gone move on as one group,
// so the work grows with the number of products, and not with the number of ways to reach them.
fn send_on(state: State, shelves: Shelves, first_choice: Str, units: Size, edit outcome: Outcome) {
  claim outcome.units() == (old outcome).units() + units
  claim if shelves.is_sound(state, old outcome) { shelves.is_sound(state, outcome) }

  var searching = Map<Text, Size>()
  searching[first_choice] = units
  for _ in 0..max_tries {
    invariant outcome.units() + searching.values().sum() == (old outcome).units() + units

    searching = try_again(state, shelves, first_choice, searching, edit outcome)
  }

  outcome.lost += searching.values().sum()
}

// `searching` has the units that last tried each product. Returns those that still find nothing.
fn try_again(
  state: State,
  shelves: Shelves,
  first_choice: Str,
  searching: Map<Text, Size>,
  edit outcome: Outcome,
) -> Map<Text, Size> {
  claim outcome.units() + result.values().sum() == (old outcome).units() + searching.values().sum()
  claim if shelves.is_sound(state, old outcome) { shelves.is_sound(state, outcome) }

  var still_searching = Map<Text, Size>()
  for product, units in searching {
    switch_from(state, shelves, first_choice, product, units, edit outcome, edit still_searching)
  }

  still_searching
}

// Within three tries, the first choice is the only product that a shopper could come back to and
// then go on from. A larger `max_tries` would have to remember the others.
fn switch_from(
  state: State,
  shelves: Shelves,
  first_choice: Str,
  product: Str,
  units: Size,
  edit outcome: Outcome,
  edit searching: Map<Text, Size>,
) {
  claim outcome.units() + searching.values().sum()
    == (old outcome).units() + (old searching).values().sum() + units
  claim if shelves.is_sound(state, old outcome) { shelves.is_sound(state, outcome) }

  shares = state.shares.get(product) else Map()
  parts = split(units, shares.values())
  outcome.lost += parts[0]
  for at, alternative in shares.keys() {
    invariant outcome.units() + searching.values().sum()
      == (old outcome).units() + (old searching).values().sum() + parts[..at + 1].sum()

    part = parts[at + 1]
    if part == 0 { continue }
    listing = state.listings.get((shelves.store, alternative))
    if listing is some(sold) and sold.fate.survives(shelves.case_ids) {
      outcome.transfers.get_or_insert(alternative, 0) += part
    } else if listing is not none and alternative != first_choice {
      searching.get_or_insert(alternative, 0) += part
    } else {
      outcome.lost += part
    }
  }
}

// Divides whole units between those who give up, and then each share. Those who give up come first,
// so that a unit which could go either way is counted as lost.
fn split(units: Size, shares: [Share]) -> List<Int> {
  claim result.size == shares.size + 1 and result.sum() == units
  claim every part in result { part >= 0 }

  weights = shares.map(share => share.units)
  decimal.split_by_weights(units, [whole_share - weights.sum()] + weights)
    else panic("shares add up to at most 1")
}

// Some of the product's shoppers would switch to the alternative, however few.
pub spec fn switches(state: State, product: Str, alternative: Str) -> Bool {
  state.shares.row(product) is some(shares) and shares.get(alternative) is some(share) and share > 0
}

pub spec fn is_gone(state: State, store: Str, product: Str) -> Bool {
  state.listings.row((store, product))?.fate is some(:leaving(_) | :removed(_))
}

// A shopper who came for `wanted` might try `product`, as one of their first three alternatives.
pub spec fn might_try(state: State, store: Str, wanted: Str, product: Str) -> Bool {
  switches(state, wanted, product)
    or any first: Text {
      switches(state, wanted, first)
        and is_gone(state, store, first)
        and switches(state, first, product)
    }
    or any first: Text, second: Text {
      switches(state, wanted, first)
        and is_gone(state, store, first)
        and switches(state, first, second)
        and is_gone(state, store, second)
        and switches(state, second, product)
    }
}

// Of the store's other products that are in a case, those that these products' shoppers might try.
pub fn alternatives(state: State, store: Str, products: [Text]) -> List<Text> {
  claim every other: Text {
    result.has(other)
      == (is_other(state, store, products, other)
        and any product in products { might_try(state, store, product, other) })
  }

  prove every other: Text {
    Search { store, products, direction: :with_shoppers }.reaches(state, 3, other)
      == (is_in_a_case(state, store, other)
        and any product in products { might_try(state, store, product, other) })
  } by {
    three_steps_forward(state, Search { store, products, direction: :with_shoppers }, other)
  }

  Search { store, products, direction: :with_shoppers }.run(state)
}

// Of the store's other products that are in a case, those whose shoppers might try one of these.
pub fn sources(state: State, store: Str, products: [Text]) -> List<Text> {
  claim every other: Text {
    result.has(other)
      == (is_other(state, store, products, other)
        and any product in products { might_try(state, store, other, product) })
  }

  prove every other: Text {
    Search { store, products, direction: :against_shoppers }.reaches(state, 3, other)
      == (is_in_a_case(state, store, other)
        and any product in products { might_try(state, store, other, product) })
  } by {
    three_steps_back(state, Search { store, products, direction: :against_shoppers }, other)
  }

  Search { store, products, direction: :against_shoppers }.run(state)
}

pub spec fn is_in_a_case(state: State, store: Str, product: Str) -> Bool {
  state.listings.row((store, product)) is some(listing) and listing.fate is not :staying
}

// `other` is in a case in this store, and isn't one of these products.
pub spec fn is_other(state: State, store: Str, products: [Text], other: Str) -> Bool {
  is_in_a_case(state, store, other) and not products.has(other)
}

type Direction = with_shoppers | against_shoppers

// Spreads out from `products` as far as a shopper would, which is only past those that are gone.
data Search { store: Str, products: [Text], direction: Direction }

// No shopper goes on from a product that's in no case, so the search leaves those out.
spec fn Search.leads(self, state: State, from: Str, to: Str) -> Bool {
  is_in_a_case(state, @store, to)
    and if @direction is :with_shoppers {
      switches(state, from, to)
    } else {
      switches(state, to, from)
    }
}

fn Search.next_to(self, state: State, product: Str) -> List<Text> {
  claim every other: Text { result.has(other) == @leads(state, product, other) }

  match @direction {
    :with_shoppers => only_in_cases(state, @store, switched_to(state, product))
    // Thousands of products may switch to this one, so start from the shorter list.
    :against_shoppers => if state.shares.count_by(it => it.alternative, product)
        <= state.listings.count_by(it => it.in_a_case, @store) {
      only_in_cases(state, @store, state.shares.all_with_key(it => it.alternative, product).keys())
    } else {
      all_in_cases(state, @store).filter(other => has_share(state, other, product))
    }
  }
}

fn switched_to(state: State, product: Str) -> List<Text> {
  claim every other: Text { result.has(other) == switches(state, product, other) }

  shares = state.shares.get(product) else Map()
  shares.filter_map((alternative, share) => if share > 0 { alternative } else { none })
}

fn has_share(state: State, product: Str, alternative: Str) -> Bool {
  claim result == switches(state, product, alternative)

  state.shares.read(product, it => it.get(alternative) is some(share) and share > 0) == true
}

fn only_in_cases(state: State, store: Str, products: [Text]) -> List<Text> {
  claim every product: Text {
    result.has(product) == (products.has(product) and is_in_a_case(state, store, product))
  }

  products.filter(
    product => state.listings.get((store, product)) is some(listing)
      and listing.fate is not :staying
  )
}

fn all_in_cases(state: State, store: Str) -> List<Text> {
  claim every product: Text { result.has(product) == is_in_a_case(state, store, product) }

  keys = state.listings.all_with_key(it => it.in_a_case, store).keys()
  prove every key in keys { key.0 == store }

  keys.map(key => copy key.1)
}

spec fn Search.reaches(self, state: State, steps: Int, product: Str) -> Bool {
  decreases steps

  steps > 0
    and (@reaches(state, steps - 1, product) or any last: Text {
      @leads(state, last, product)
        and (@products.has(last)
          or (is_gone(state, @store, last) and @reaches(state, steps - 1, last)))
    })
}

spec fn Search.passes(self, state: State, steps: Int, product: Str) -> Bool {
  @products.has(product) or (is_gone(state, @store, product) and @reaches(state, steps, product))
}

fn Search.run(self, state: State) -> List<Text> {
  claim every other: Text {
    result.has(other) == (is_other(state, @store, @products, other) and @reaches(state, 3, other))
  }

  var seen = Set.of(@products), edge = copy @products, reached = List<Text>()
  for steps in 0..max_tries {
    invariant every product: Text {
      seen.has(product) == (@products.has(product) or @reaches(state, steps, product))
    }

    invariant every product: Text {
      reached.has(product) == (is_other(state, @store, @products, product) and seen.has(product))
    }

    invariant every product in edge { @passes(state, steps, product) }
    invariant every product: Text, next: Text {
      if @passes(state, steps, product) and @leads(state, product, next) {
        edge.has(product) or seen.has(next)
      }
    }

    edge = @step(state, edge, edit seen, edit reached)
  }

  reached
}

// Looks one step past `edge`. Returns the products that it's the first to reach, and that are gone.
fn Search.step(
  self,
  state: State,
  edge: [Text],
  edit seen: Set<Text>,
  edit reached: List<Text>,
) -> List<Text> {
  claim every product: Text {
    seen.has(product)
      == ((old seen).has(product) or any last in edge { @leads(state, last, product) })
  }

  claim every product: Text {
    reached.has(product)
      == ((old reached).has(product)
        or (seen.has(product)
          and not (old seen).has(product)
          and state.listings.row((@store, product)) is not none))
  }

  claim every product: Text {
    result.has(product)
      == (seen.has(product) and not (old seen).has(product) and is_gone(state, @store, product))
  }

  var gone = List<Text>()
  for last in edge {
    for product in @next_to(state, last) {
      if not seen.add(product) { continue }
      listing = state.listings.get((@store, product)) else continue
      reached.push(product)
      if not listing.fate.survives([]) { gone.push(product) }
    }
  }

  gone
}

proof fn three_steps_forward(state: State, search: Search, other: Text) {
  require search.direction is :with_shoppers
  claim search.reaches(state, 3, other)
    == (is_in_a_case(state, search.store, other)
      and any product in search.products { might_try(state, search.store, product, other) })
}

proof fn three_steps_back(state: State, search: Search, other: Text) {
  require search.direction is :against_shoppers
  claim search.reaches(state, 3, other)
    == (is_in_a_case(state, search.store, other)
      and any product in search.products { might_try(state, search.store, other, product) })
}

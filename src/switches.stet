// Finds the products that shoppers might try, and those whose shoppers might try a product.
import ./state { State }

// Some of the product's shoppers would switch to the alternative, however few.
pub spec fn switches(state: State, product: Str, alternative: Str) -> Bool {
  state.shares.row(product) is some(shares) and shares.get(alternative) is some(share) and share > 0
}

pub spec fn is_gone(state: State, store: Str, product: Str) -> Bool {
  state.listings.row((store, product))?.fate is some(:leaving(_) | :removed(_))
}

// A shopper who came for `wanted` might try `product`, as one of their first three alternatives.
pub spec fn might_try(state: State, store: Str, wanted: Str, product: Str) -> Bool {
  switches(state, wanted, product)
    or any first: Text {
      switches(state, wanted, first)
        and is_gone(state, store, first)
        and switches(state, first, product)
    }
    or any first: Text, second: Text {
      switches(state, wanted, first)
        and is_gone(state, store, first)
        and switches(state, first, second)
        and is_gone(state, store, second)
        and switches(state, second, product)
    }
}

// A case has the product in this store, and may already have removed it.
spec fn is_proposed_or_gone(state: State, store: Str, product: Str) -> Bool {
  state.listings.row((store, product)) is some(listing) and listing.fate is not :staying
}

// An open case has `other` in this store, and it isn't one of the products that the search starts
// from.
spec fn is_in_other_open_case(state: State, store: Str, products: [Text], other: Str) -> Bool {
  state.listings.row((store, other))?.fate is some(:proposed(_) | :leaving(_))
    and not products.has(other)
}

pub spec fn are_alternatives(state: State, store: Str, products: [Text], found: [Text]) -> Bool {
  every other: Text {
    found.has(other)
      == (is_in_other_open_case(state, store, products, other)
        and any product in products { might_try(state, store, product, other) })
  }
}

pub spec fn are_sources(state: State, store: Str, products: [Text], found: [Text]) -> Bool {
  every other: Text {
    found.has(other)
      == (is_in_other_open_case(state, store, products, other)
        and any product in products { might_try(state, store, other, product) })
  }
}

pub type Direction = with_shoppers | against_shoppers

fn Direction.opposite(self) -> Direction {
  if self is :with_shoppers { :against_shoppers } else { :with_shoppers }
}

spec fn leads(state: State, direction: Direction, from: Str, to: Str) -> Bool {
  if direction is :with_shoppers { switches(state, from, to) } else { switches(state, to, from) }
}

spec fn follows(state: State, direction: Direction, edge: [Text], product: Str) -> Bool {
  any last in edge { leads(state, direction, last, product) }
}

spec fn within_two(state: State, store: Str, direction: Direction, from: [Text], to: Str) -> Bool {
  follows(state, direction, from, to) or any last: Text {
    follows(state, direction, from, last)
      and is_gone(state, store, last)
      and leads(state, direction, last, to)
  }
}

spec fn within_three(
  state: State,
  store: Str,
  direction: Direction,
  from: [Text],
  to: Str,
) -> Bool {
  within_two(state, store, direction, from, to) or any last: Text {
    within_two(state, store, direction, from, last)
      and is_gone(state, store, last)
      and leads(state, direction, last, to)
  }
}

// Shares are the same in every store, so this reads each product's just once for all of them.
pub type Search { known: Map<(Direction, Text), Set<Text>> = Map() }

pub fn Search.new() -> Search { Search {} }

pub spec fn Search.is_true_of(self, state: State) -> Bool {
  every direction: Direction, from: Text, to: Text {
    if @known.get((direction, from)) is some(next) {
      next.has(to) == leads(state, direction, from, to)
    }
  }
}

// Of the store's other products that are in an open case, those that these products' shoppers
// might try.
pub fn Search.alternatives(edit self, state: State, store: Str, products: [Text]) -> List<Text> {
  proved require @is_true_of(state)
  claim @is_true_of(state)
  claim are_alternatives(state, store, products, result)

  reached = @spread(state, store, :with_shoppers, products)
  keep_those_in_other_open_cases(state, store, products, reached)
}

// Of the store's other products that are in an open case, those whose shoppers might try one of
// these.
pub fn Search.sources(edit self, state: State, store: Str, products: [Text]) -> List<Text> {
  proved require @is_true_of(state)
  claim @is_true_of(state)
  claim are_sources(state, store, products, result)

  reached = @spread(state, store, :against_shoppers, products)
  keep_those_in_other_open_cases(state, store, products, reached)
}

// Takes a step for each of a shopper's three tries, and only goes on past products that are gone.
// Returns the products that it reaches, nearest first. It may leave out any that isn't in an open
// case, or on the way to one that is.
pub fn Search.spread(
  edit self,
  state: State,
  store: Str,
  direction: Direction,
  products: [Text],
) -> List<Text> {
  proved require @is_true_of(state)
  claim @is_true_of(state)
  claim every other: Text {
    if is_in_other_open_case(state, store, products, other) {
      result.has(other) == within_three(state, store, direction, products, other)
    }
  }

  if has_no_other_open_case(state, store, products) { return [] }

  var seen = Set<Text>()
  firsts = @step(state, store, direction, products, edit seen)
  seconds = @step(state, store, direction, keep_those_gone(state, store, firsts), edit seen)
  prove every it: Text {
    if is_proposed_or_gone(state, store, it) {
      seen.has(it) == within_two(state, store, direction, products, it)
    }
  }

  edge = @narrow_last_step(state, store, direction, products, seconds)
  thirds = @step(state, store, direction, keep_those_gone(state, store, edge), edit seen)
  firsts + seconds + thirds
}

// A shortcut for most stores, where there's nothing to find. The count usually saves making the
// list.
fn has_no_other_open_case(state: State, store: Str, products: [Text]) -> Bool {
  claim if result {
    every other: Text { not is_in_other_open_case(state, store, products, other) }
  }

  open_listing_count(state, store) <= products.size
    and products_in_other_open_cases(state, store, products).is_empty()
}

// A shortcut for the last step, which is the widest. If few listings are in open cases, this looks
// back from those, and keeps just the part of `edge` that leads to one.
fn Search.narrow_last_step(
  edit self,
  state: State,
  store: Str,
  direction: Direction,
  products: [Text],
  edge: [Text],
) -> List<Text> {
  proved require @is_true_of(state)
  claim @is_true_of(state)
  claim every last: Text {
    if result.has(last) { edge.has(last) }
  }

  claim every last: Text, other: Text {
    if is_in_other_open_case(state, store, products, other)
        and edge.has(last)
        and is_gone(state, store, last)
        and leads(state, direction, last, other) {
      result.has(last)
    }
  }

  if open_listing_count(state, store) >= edge.size { return copy edge }
  others = products_in_other_open_cases(state, store, products)
  var near = Set<Text>()
  _ = @step(state, store, direction.opposite(), others, edit near)
  edge.filter(product => near.has(product))
}

fn open_listing_count(state: State, store: Str) -> Int {
  state.listings.count_by(it => it.in_an_open_case, store)
}

fn products_in_other_open_cases(state: State, store: Str, products: [Text]) -> List<Text> {
  claim every other: Text {
    result.has(other) == is_in_other_open_case(state, store, products, other)
  }

  keys = state.listings.all_with_key(it => it.in_an_open_case, store).keys()
  prove every key in keys { key.0 == store }

  open = keys.map(key => copy key.1)
  prove every it: Text { open.has(it) == is_in_other_open_case(state, store, [], it) }

  ours = Set.of(products)
  open.filter(other => not ours.has(other))
}

// Goes through `reached` or the store's open listings, whichever are fewer.
fn keep_those_in_other_open_cases(
  state: State,
  store: Str,
  products: [Text],
  reached: [Text],
) -> List<Text> {
  claim every other: Text {
    result.has(other)
      == (reached.has(other) and is_in_other_open_case(state, store, products, other))
  }

  if open_listing_count(state, store) < reached.size {
    others = Set.of(products_in_other_open_cases(state, store, products))
    return reached.filter(other => others.has(other))
  }

  ours = Set.of(products)
  reached.filter(other => {
    not ours.has(other)
      and state.listings.get((store, other))?.fate is some(:proposed(_) | :leaving(_))
  })
}

fn keep_those_gone(state: State, store: Str, products: [Text]) -> List<Text> {
  claim every product: Text {
    result.has(product) == (products.has(product) and is_gone(state, store, product))
  }

  products.filter(
    product => state.listings.get((store, product))?.fate is some(:leaving(_) | :removed(_))
  )
}

// Looks one step past `edge`, and returns the products that weren't yet `seen`.
fn Search.step(
  edit self,
  state: State,
  store: Str,
  direction: Direction,
  edge: [Text],
  edit seen: Set<Text>,
) -> List<Text> {
  proved require @is_true_of(state)
  claim @is_true_of(state)
  claim every product: Text {
    seen.has(product) == ((old seen).has(product) or result.has(product))
  }

  claim every product: Text {
    if is_proposed_or_gone(state, store, product) {
      result.has(product)
        == (not (old seen).has(product) and follows(state, direction, edge, product))
    }
  }

  proposed_or_gone_count = state.listings.count_by(it => it.in_a_case, store)
  var found = List<Text>()
  for at, last in edge {
    invariant @is_true_of(state)
    invariant every product: Text {
      seen.has(product) == ((old seen).has(product) or found.has(product))
    }

    invariant every product: Text {
      if is_proposed_or_gone(state, store, product) {
        found.has(product)
          == (not (old seen).has(product) and follows(state, direction, edge[..at], product))
      }
    }

    edit next = @known.get_or_insert_by((direction, last), () => next_to(state, direction, last))

    // Thousands of products may switch to this one, so go through the shorter list.
    if direction is :against_shoppers and next.size > proposed_or_gone_count {
      add_new(
        Set.of(proposed_or_gone_products(state, store).filter(it => next.has(it))),
        edit seen,
        edit found,
      )
    } else {
      add_new(next, edit seen, edit found)
    }
  }

  found
}

fn add_new(products: Set<Text>, edit seen: Set<Text>, edit found: List<Text>) {
  claim every it: Text { seen.has(it) == ((old seen).has(it) or products.has(it)) }
  claim every it: Text {
    found.has(it) == ((old found).has(it) or (products.has(it) and not (old seen).has(it)))
  }

  for product in products {
    if seen.add(product) { found.push(product) }
  }
}

fn next_to(state: State, direction: Direction, product: Str) -> Set<Text> {
  claim every other: Text { result.has(other) == leads(state, direction, product, other) }

  Set.of(match direction {
    :with_shoppers => switched_to(state, product)
    :against_shoppers => state.shares.all_with_key(it => it.alternative, product).keys()
  })
}

fn switched_to(state: State, product: Str) -> List<Text> {
  claim every other: Text { result.has(other) == switches(state, product, other) }

  shares = state.shares.get(product) else Map()
  shares.filter_map((alternative, share) => if share > 0 { alternative } else { none })
}

fn proposed_or_gone_products(state: State, store: Str) -> List<Text> {
  claim every product: Text {
    result.has(product) == is_proposed_or_gone(state, store, product)
  }

  keys = state.listings.all_with_key(it => it.in_a_case, store).keys()
  prove every key in keys { key.0 == store }

  keys.map(key => copy key.1)
}

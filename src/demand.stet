// Follows a dropped product's shoppers to where they would end up. inheritance.stet has a faster
// calculation of its own that has to agree with this one, so a change to how shoppers are divided,
// rounded or followed has to be made there too. inheritance.tests compares the two.
import decimal
import ./catalog { Share, whole_share }
import ./state { State }

// A shopper gives up once this many alternatives have turned out to be gone too. The search in
// switches.stet takes as many steps.
pub const max_tries = 3

// `transfers` has the units that each surviving product gains.
pub data Outcome { transfers: Map<Text, Int> = Map(), lost: Int = 0 }

pub spec fn Outcome.units(self) -> Int { @transfers.values().sum() + @lost }

// One store's shelves once every approved case has gone ahead, and the case `case_id` too.
data Shelves { store: Str, case_id: Str }

// Where `units` of a product's demand would go in one store, if the case `case_id` went ahead along
// with all those that are approved.
pub fn follow(state: State, case_id: Str, store: Str, product: Str, units: Size) -> Outcome {
  claim result.units() == units
  claim result.lost >= 0
  claim every gainer, gained in result.transfers {
    gained > 0 and stays(state, case_id, store, gainer)
  }

  var outcome = Outcome {}
  send_on(state, Shelves { store, case_id }, product, units, edit outcome)
  outcome
}

// The store sells the product, which is neither approved to leave it nor in this case.
pub spec fn stays(state: State, case_id: Str, store: Str, product: Str) -> Bool {
  state.listings.row((store, product)) is some(listing)
    and (listing.fate is :staying or (listing.fate is :proposed(other) and other != case_id))
}

spec fn Shelves.is_sound(self, state: State, outcome: Outcome) -> Bool {
  outcome.lost >= 0 and every product, units in outcome.transfers {
    units > 0 and state.survives(@store, product, [@case_id])
  }
}

// Each round is one try. Shoppers who have just found the same product gone move on as one group,
// so the work grows with the number of products, and not with the number of ways to reach them.
fn send_on(state: State, shelves: Shelves, first_choice: Str, units: Size, edit outcome: Outcome) {
  claim outcome.units() == (old outcome).units() + units
  claim if shelves.is_sound(state, old outcome) { shelves.is_sound(state, outcome) }

  var searching = Map<Text, Size>()
  searching[first_choice] = units
  for _ in 0..max_tries {
    invariant outcome.units() + searching.values().sum() == (old outcome).units() + units

    searching = try_again(state, shelves, first_choice, searching, edit outcome)
  }

  outcome.lost += searching.values().sum()
}

// `searching` has the units that last tried each product. Returns those that still find nothing.
fn try_again(
  state: State,
  shelves: Shelves,
  first_choice: Str,
  searching: Map<Text, Size>,
  edit outcome: Outcome,
) -> Map<Text, Size> {
  claim outcome.units() + result.values().sum() == (old outcome).units() + searching.values().sum()
  claim if shelves.is_sound(state, old outcome) { shelves.is_sound(state, outcome) }

  var still_searching = Map<Text, Size>()
  for product, units in searching {
    switch_from(state, shelves, first_choice, product, units, edit outcome, edit still_searching)
  }

  still_searching
}

// Within three tries, the first choice is the only product that a shopper could come back to and
// then go on from. A larger `max_tries` would have to remember the others.
fn switch_from(
  state: State,
  shelves: Shelves,
  first_choice: Str,
  product: Str,
  units: Size,
  edit outcome: Outcome,
  edit searching: Map<Text, Size>,
) {
  claim outcome.units() + searching.values().sum()
    == (old outcome).units() + (old searching).values().sum() + units
  claim if shelves.is_sound(state, old outcome) { shelves.is_sound(state, outcome) }

  shares = state.shares.get(product) else Map()
  parts = split(units, shares.values())
  outcome.lost += parts[0]
  for at, alternative in shares.keys() {
    invariant outcome.units() + searching.values().sum()
      == (old outcome).units() + (old searching).values().sum() + parts[..at + 1].sum()

    part = parts[at + 1]
    if part == 0 { continue }
    listing = state.listings.get((shelves.store, alternative))
    if listing is some(sold) and sold.fate.survives([shelves.case_id]) {
      outcome.transfers.get_or_insert(alternative, 0) += part
    } else if listing is not none and alternative != first_choice {
      searching.get_or_insert(alternative, 0) += part
    } else {
      outcome.lost += part
    }
  }
}

// Divides whole units between those who give up, and then each share, by largest remainder.
// `part_of` in inheritance.stet has to round in the same way.
fn split(units: Size, shares: [Share]) -> List<Int> {
  claim result.size == shares.size + 1 and result.sum() == units
  claim every part in result { part >= 0 }

  decimal.split_by_weights(units, weights_of(shares)) else panic("shares add up to at most 1")
}

// Those who give up come first, so that a unit which could go either way is counted as lost.
pub fn weights_of(shares: [Share]) -> List<Int> {
  weights = shares.map(share => share.units)
  [whole_share - weights.sum()] + weights
}

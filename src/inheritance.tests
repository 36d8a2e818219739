import decimal
import random
import ./catalog { Code, Fate, Share }
import ./samples { stock, switch }

test "demand is inherited only from other cases' products that are leaving but not yet removed" {
  var state = State {}
  stock(edit state, "a", :proposed("x"))
  stock(edit state, "middle", :removed("w"))
  switch(edit state, "middle", [("a", 0.5)])
  fates = [Fate.staying, :proposed("y"), :leaving("x"), :removed("y"), :leaving("y")]
  for at, fate in fates {
    stock(edit state, "source{at}", fate)
    switch(edit state, "source{at}", [("a", 0.1), ("middle", 0.4)])
  }

  lines = [Line { store: "leeds", product: "a" }]
  expect of_lines(state, "x", lines).values() == [10 + 20]
  stock(edit state, "a", :leaving("x"))
  expect of_lines(state, "x", lines).is_empty()
}

// Round figures make ties, and the others leave awkward remainders.
fn draw_shares(edit rng: random.Rng, count: Size) -> List<Share> {
  most = whole_share / max(count, 1)
  List.filled_by(count, _ => Share.units(match rng.below(4) {
    0 => most
    1 => most / 100 * 50 * rng.below(2)
    else => rng.below(most + 1)
  }))
}

test "each part is the one that a whole split gives" (units: Units, seed: u64) {
  var rng = random.new(seed)
  weights = demand.weights_of(draw_shares(edit rng, rng.below(21)))
  expect decimal.split_by_weights(units, weights)
    == List.filled_by(weights.size, at => part_of(units, padded(weights), at))
}

test "a line inherits just what the leaving products' own estimates send it" (seed: u64) {
  var rng = random.new(seed), state = State {}
  ids = List.filled_by(rng.between(2, 40), at => Code("p{at}"))
  fates = [
    Fate.staying,
    :proposed("x"),
    :proposed("v"),
    :leaving("y"),
    :leaving("z"),
    :removed("w"),
  ]
  most_shares = rng.between(1, min(20, ids.size - 1))
  for id in ids {
    if rng.chance(0.9) {
      units = rng.below(if rng.chance(0.5) { 100 } else { 1_000_001 })
      stock(edit state, id, fates[rng.below(fates.size)], units)
    }

    others = rng.sample(ids.filter(other => other != id), rng.between(0, most_shares))
    shares = draw_shares(edit rng, others.size)
    switch(edit state, id, List.filled_by(others.size, at => (others[at], shares[at])))
  }

  var lines = List<Line>(), sent = Map<(Text, Text), Size>()
  for ((store, product), listing) in state.listings.all().to_list() {
    if listing.fate == :proposed("x") { lines.push(Line { store, product }) }
    :leaving(other) = listing.fate else continue
    for heir, units in demand.follow(state, other, store, product, listing.yearly_units).transfers {
      if state.listings.get((store, heir))?.fate == :proposed("x") {
        sent.get_or_insert((store, heir), 0) += units
      }
    }
  }

  expect of_lines(state, "x", lines) == sent
}

import ./catalog { Fate }
import ./samples { stock, switch }

// A store in which the case "x" drops `dropped`, and `kept` stay.
fn shop(dropped: [Str], kept: [Str]) -> State {
  var state = State {}
  for product in dropped { stock(edit state, product, :proposed("x")) }
  for product in kept { stock(edit state, product, :staying) }
  state
}

fn from_a(state: State, units: Size) -> Outcome { follow(state, "x", "leeds", "a", units) }

fn outcome(transfers: [(Text, Int)], lost: Int) -> Outcome {
  Outcome { transfers: Map.of_pairs(transfers), lost }
}

test "shoppers switch by the shares, and the rest are lost" {
  var state = shop(["a"], ["b", "c"])
  expect from_a(state, 100) == outcome([], 100)
  switch(edit state, "a", [("b", 0.5), ("c", 0.2), ("not_sold_here", 0.1)])
  expect from_a(state, 100) == outcome([("b", 50), ("c", 20)], 30)
  expect from_a(state, 0) == outcome([], 0)
}

test "a spare unit goes to the largest remainder, and is lost on a tie" {
  var state = shop(["a"], ["b", "c"])
  switch(edit state, "a", [("b", 0.3333), ("c", 0.3334)])
  expect from_a(state, 10) == outcome([("b", 3), ("c", 4)], 3)
  switch(edit state, "a", [("b", 0.5)])
  expect from_a(state, 3) == outcome([("b", 1)], 2)
}

test "shoppers whose alternative is leaving too follow its shares" {
  var state = shop(["a"], ["c"])
  stock(edit state, "b", each(Fate.proposed("x"), :leaving("y"), :removed("y")))
  switch(edit state, "a", [("b", 0.6), ("c", 0.1)])
  switch(edit state, "b", [("c", 0.5)])
  expect from_a(state, 100) == outcome([("c", 40)], 60)
}

test "a product that another case has only proposed still gains demand" {
  var state = shop(["a"], [])
  stock(edit state, "b", :proposed("y"))
  switch(edit state, "a", [("b", 0.6)])
  expect from_a(state, 100) == outcome([("b", 60)], 40)
}

test "shoppers don't go back to a product that they've tried" {
  var state = shop(["a", "b"], ["c"])
  switch(edit state, "a", [("b", 0.8), ("c", 0.2)])
  switch(edit state, "b", [("a", 1)])
  expect from_a(state, 100) == outcome([("c", 20)], 80)
}

test "shoppers give up after three alternatives" {
  var state = shop(["a", "b", "c", "d"], ["third", "fourth"])
  switch(edit state, "a", [("b", 1)])
  switch(edit state, "b", [("c", 1)])
  switch(edit state, "c", [("d", 0.7), ("third", 0.3)])
  switch(edit state, "d", [("fourth", 1)])
  expect from_a(state, 100) == outcome([("third", 30)], 70)
}

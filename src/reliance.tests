import ./cases { Line, Proposal }
import ./catalog { Code, Fate, Need, Product }
import ./samples { stock, switch }

// A store in which the case "x" drops a, and the case "y" drops b.
fn shop() -> State {
  var state = State {}
  stock(edit state, "a", :proposed("x"))
  stock(edit state, "b", :proposed("y"))
  state
}

fn links_of_x(state: State) -> Links {
  lines: List<Line> = [Line { store: "leeds", product: "a" }]
  proposal = Proposal { title: "Drop a", lines, sell_down_days: 0 }
  case = Case { proposal, author: "pat", stage: :in_review, reviews: [], history: [] }
  links(state, "x", case, time.date(Moment.epoch()))
}

test "reliance is a conflict only if it goes both ways" {
  var state = shop()
  switch(edit state, "a", [("b", 0.5)])
  switch(edit state, "b", [("a", 0)])
  one_way = links_of_x(state)
  expect one_way.relies_on.values() == [Link { case: "y", store: "leeds", product: "b" }]
  expect one_way.relied_on_by.is_empty() and one_way.conflicts().is_empty()

  switch(edit state, "b", [("a", 0.0001)])
  expect links_of_x(state).conflicts() == ["y"]
  stock(edit state, "b", :leaving("y"))
  expect links_of_x(state).conflicts() == ["y"]
  stock(edit state, "b", :removed("y"))
  expect links_of_x(state) == Links {}
}

test "reliance is followed through a product that's gone, and not one that stays" {
  var state = shop()
  switch(edit state, "a", [("middle", 1)])
  switch(edit state, "b", [("middle", 1)])
  switch(edit state, "middle", [("a", 0.5), ("b", 0.5)])
  expect links_of_x(state) == Links {}
  stock(edit state, "middle", :staying)
  expect links_of_x(state) == Links {}
  stock(edit state, "middle", :removed("z"))
  expect links_of_x(state).conflicts() == ["y"]
}

test "cases conflict if between them they take all the products for an essential need" {
  var state = shop()
  state.needs.put("formula", Need { name: "Formula", is_essential: true })
  stock(edit state, "c", :staying)
  for id in ["a", "b", "c"] {
    expect state.products.update(id, product => { product.needs = Set.of(["formula"]) })
  }

  expect links_of_x(state) == Links {}
  stock(edit state, "c", :proposed("y"))
  expect links_of_x(state).conflicts() == ["y"]
  expect links_of_x(state).relies_on.get("y")?.need == "formula"
}

// No route saves such a link now, so the walks never have one.
test "products that older data names as their own refills change no gap or link" {
  var state = shop()
  fates = [Fate.staying, :proposed("y"), :leaving("y")]
  for id in ["b", "c"] { stock(edit state, id, each(fates)) }
  ids: List<Code> = ["a", "b", "c"]
  for id in ids {
    device = each(ids)
    if device != id {
      expect state.products.update(id, product => { product.refill_for = Set.of([device]) })
    }
  }

  // It makes no difference if the catalog also has refills that the store doesn't list.
  for at in 0..each(0, 4) {
    state.products.put("unlisted{at}", Product { ..state.product("a"), refill_for: Set.of(ids) })
  }

  var older = copy state
  for id in ids {
    expect older.products.update(id, product => {
      product.refill_for = product.refill_for.union(Set.of([id]))
    })
  }

  (lines, today) = ([Line { store: "leeds", product: "a" }], time.date(Moment.epoch()))
  expect refills.gaps(older, "x", lines, today) == refills.gaps(state, "x", lines, today)
  expect links_of_x(older) == links_of_x(state)
}

// A national catalog has thousands of products that have nothing to do with a given store's case.
// Going through them once for each store would hold up every other write while a case is approved.
import error
import random
import tasks
import time
import server/saved_state { Tx }
import ./amendments { Amendment, Selector }
import ./cases { Line, Proposal }
import ./catalog { Code, Fate, Listing, Need, Product, Share, Store }
import ./essentials
import ./estimates
import ./people { Job }
import ./refills
import ./reliance
import ./samples { switch }
import ./state { State }
import ./workflow { Approval }

fn ids(prefix: Str, count: Size) -> List<Code> { List.filled_by(count, at => Code("{prefix}{at}")) }

fn add_product(
  edit state: State,
  id: Code,
  needs: [Code] = [],
  devices: [Code] = [],
  category: Code = "all",
) {
  state.products.put(id, Product {
    name: "P",
    category,
    price: 1,
    cost: 1,
    needs: Set.of(needs),
    refill_for: Set.of(devices),
  })
}

fn sell(edit state: State, store: Str, product: Str) {
  last_sold = time.date(Moment.epoch())
  state.listings.put((store, product), Listing { yearly_units: 1, stock: 0, last_sold })
}

// 200 stores sell "dropped" and "survivor". The catalog has 5,000 more products that are like
// them, and whose ids come before the survivor's.
fn chain(needs: [Code] = [], devices: [Code] = []) -> State {
  var state = State {}
  for need in needs {
    state.needs.put(need, Need { name: "N", is_essential: true })
  }

  for id in devices { add_product(edit state, id) }
  for id in ids("other", 5_000) + ["dropped", "survivor"] {
    add_product(edit state, id, needs, devices)
  }

  for store in ids("store", 200) {
    state.stores.put(store, Store { name: "S", region: "all" })
    for id in devices + ["dropped", "survivor"] { sell(edit state, store, id) }
  }

  hire_everyone(edit state)
  state
}

fn hire_everyone(edit state: State) {
  state.jobs.put("planner", Job { role: :planner })
  state.jobs.put("supply", Job { role: :supply_manager })
  state.jobs.put("category", Job { role: :category_manager, areas: Set.of(["all"]) })
  state.jobs.put("region", Job { role: :regional_manager, areas: Set.of(["all"]) })
}

fn enlarge_stores(edit state: State) {
  for id in ids("filler", 1_000) {
    add_product(edit state, id)
    for store in state.stores.all().keys() { sell(edit state, store, id) }
  }
}

fn drop_everywhere(edit state: State, products: [Code] = ["dropped"]) -> Text {
  lines =
    state.stores.all().keys().flat_map(store => products.map(product => Line { store, product }))

  // A fake change's ids depend only on its time.
  var tx = saved_state.fake_tx("planner", Moment.epoch() + 1s * state.cases.size())
  workflow.propose(edit state, edit tx, Proposal { title: "Trim", lines, sell_down_days: 0 })
}

// A test measures CPU time in steps, so this doesn't depend on the machine.
fn within_cpu<R: Copy + Owned>(limit: Duration, work: fn() -> R fails error.Error) -> R {
  tasks.isolated(limits: tasks.Limits { cpu: :total(limit) }, work)
}

test "a product can be dropped from every store, though thousands of others meet its needs" {
  set_time_limit(120s)
  var state = chain(ids("need", 20))
  id = drop_everywhere(edit state)
  reviews = within_cpu(2s, () => {
    var draft = copy state
    workflow.approve(edit draft, saved_state.fake_tx("supply", Moment.epoch()), id, Approval {})
    error.found(draft.cases.get(id)).reviews
  })

  expect reviews[0].approved_by == "supply"
}

// What the catalog's other products have to do with the one that's dropped.
type Relation = same_need | same_device | switch_to_it

type Situation = alone | in_large_stores | leaving_nothing | beside_a_rival

// Findings, estimates, approvals and the store's rules are all made of these searches.
test "no search goes through the catalog once for each store" {
  set_time_limit(120s)
  (relation, situation) = (each(Relation.all), each(Situation.all))
  var state = match relation {
    :same_need => chain(needs: ["need"])
    :same_device => chain(devices: ["device"])
    :switch_to_it => {
      var plain = chain()
      for id in ids("other", 5_000) { switch(edit plain, id, [("dropped", 0.5)]) }
      plain
    }
  }

  var dropped: List<Code> = ["dropped"]
  match situation {
    :alone => {}
    :in_large_stores => enlarge_stores(edit state)
    :leaving_nothing => dropped.push("survivor")
    :beside_a_rival => _ = drop_everywhere(edit state, ["survivor"])
  }

  id = drop_everywhere(edit state, dropped)
  case = state.cases.get(id) else panic("it was proposed")
  (lines, now) = (case.proposal.lines, Moment.epoch())
  gap_count = if situation is :leaving_nothing { 200 } else { 0 }
  expect within_cpu(100ms, () => essentials.gaps(state, id, lines)).size
    == if relation is :same_need { gap_count } else { 0 }
  expect within_cpu(100ms, () => refills.gaps(state, id, lines, time.date(now))).size
    == if relation is :same_device { gap_count * dropped.size } else { 0 }
  expect within_cpu(100ms, () => reliance.links(state, id, case, time.date(now))).conflicts().size
    == if situation is :beside_a_rival and relation is not :switch_to_it { 1 } else { 0 }
  expect within_cpu(100ms, () => reliance.is_free_of_approved_rivals(state, id, lines))
  expect within_cpu(100ms, () => estimates.for_case(state, id, case, now)).totals.lost_units
    == lines.size
}

// That search is slow if large stores keep no refill, and each step and its rule would repeat it.
test "no refill is searched for once its gap has been accepted" {
  set_time_limit(120s)
  var state = chain(devices: ["device"])
  enlarge_stores(edit state)
  id = drop_everywhere(edit state, ["dropped", "survivor"])
  var case = state.cases.get(id) else panic("it was proposed")
  today = time.date(Moment.epoch())
  refills.accept(edit case.accepted_gaps, refills.gaps(state, id, case.proposal.lines, today))
  expect case.accepted_gaps.size == 400
  expect within_cpu(20ms, () => refills.new_gaps(state, id, case, today)).is_empty()
}

// Returns the code of its refusal, or the number of reviews that the case then has.
fn amend(state: State, id: Str, amendment: Amendment) -> Text {
  within_cpu(1s, () => {
    var draft = copy state, tx = saved_state.fake_tx("planner", Moment.epoch())
    workflow.amend(edit draft, tx, id, amendment) catch e { return e.client_code() }
    saved_state.run_rules(state, draft, edit tx)
    expect tx.broken_rule is none
    "{error.found(draft.cases.get(id)).reviews.size} reviews"
  })
}

test "a case can have 5,000 lines after an amendment, each with its own areas, but no more" {
  set_time_limit(120s)
  var state = State {}
  state.jobs.put("planner", Job { role: :planner })
  lines = ids("it", 10_000).map(id => Line { store: id, product: id })
  for Line { store, product } in lines {
    state.stores.put(store, Store { name: "S", region: store })
    add_product(edit state, product, category: product)
    sell(edit state, store, product)
  }

  (first, second) = (lines[..5_000], lines[5_000..])
  var tx = saved_state.fake_tx("planner", Moment.epoch())
  id = workflow.propose(edit state, edit tx, Proposal {
    title: "Trim",
    lines: first,
    sell_down_days: 0,
  })

  every_line = first.map(line => Selector { product: line.product })
  expect amend(state, id, Amendment { take_out: every_line, add: second }) == "10001 reviews"
  expect amend(state, id, Amendment { take_out: every_line[1..], add: second }) == "too_many_lines"
  expect amend(state, id, Amendment { add: [lines[5_000], Line { store: "it0", product: "it1" }] })
    == "not_listed"
}

// Opens stores that list nothing yet.
fn empty_chain(store_count: Size) -> State {
  var state = State {}
  for store in ids("store", store_count) {
    state.stores.put(store, Store { name: "S", region: "all" })
  }

  hire_everyone(edit state)
  state
}

// Gives the case's three approvals. `limit` is for each of them, with 5,000 stores.
fn expect_approved_within(limit: Duration, take state: State, id: Str) {
  for manager in ["supply", "category", "region"] {
    state = within_cpu(limit * state.stores.size() / 5_000, () => {
      var draft = copy state
      workflow.approve(edit draft, saved_state.fake_tx(manager, Moment.epoch()), id, Approval {})

      // The store's rules make these searches. Running them whole would also compare every listing,
      // which a real store needn't do.
      case = error.found(draft.cases.get(id))
      if case.stage is :approved {
        expect essentials.gaps(draft, id, case.proposal.lines).is_empty()
        expect refills.new_gaps(draft, id, case, time.date(Moment.epoch())).is_empty()
        expect reliance.is_free_of_approved_rivals(draft, id, case.proposal.lines)
      }

      draft
    })
  }

  expect state.cases.get(id)?.stage == :approved
}

// The units of demand, and those that are inherited, transferred and lost.
fn estimate_within(limit: Duration, state: State, id: Str) -> [Int; 4] {
  case = state.cases.get(id) else panic("it was proposed")
  totals = within_cpu(limit * state.stores.size() / 5_000, () => {
    estimates.for_case(state, id, case, Moment.epoch()).totals
  })

  [totals.demand_units, totals.inherited_units, totals.transferred_units, totals.lost_units]
}

fn finish_the_cut(edit state: State) {
  for (key, listing) in state.listings.all().to_list() {
    if listing.fate == :leaving("cut") {
      state.listings.put(key, Listing { ..listing, fate: :removed("cut") })
    }
  }
}

test "a national case is estimated and approved in time after a deep range cut" {
  set_time_limit(120s)
  var state = empty_chain(50)
  products = ids("p", 400)
  for at, id in products {
    add_product(edit state, id)
    switch(
      edit state,
      id,
      List.filled_by(20, j => (products[(at + (j + 1) * (j + 2) / 2) % 400], Share(0.04))),
    )
    fate: Fate = if at % 4 == 0 { :staying } else { :leaving("cut") }
    for store in state.stores.all().keys() {
      state.listings.put((store, id), Listing { yearly_units: 1_000, stock: 0, fate })
    }
  }

  id = drop_everywhere(edit state, ["p0"])
  expect estimate_within(60s, state, id) == [112_050, 62_050, 42_700, 69_350]
  finish_the_cut(edit state)
  expect estimate_within(60s, state, id) == [50_000, 0, 19_100, 30_900]
  expect_approved_within(3s, state, id)
}

// No two stores are alike here, so nothing that's worked out for one will do for another.
test "a national case is in time after a cut, though stores have their own figures, ranges and cases" {
  set_time_limit(120s)
  (is_everyones_alternative, has_other_case) = (each(false, true), each(false, true))
  var rng = random.new(each(u64(1), 2)), state = empty_chain(50)
  products = ids("p", 400)
  for id in products + ["dropped", "unrelated"] {
    add_product(edit state, id)
    if id == "unrelated" { continue }
    var others = rng.sample(products.filter(other => other != id), 20)
    if id != "dropped" and (is_everyones_alternative or rng.chance(0.05)) {
      others[rng.below(20)] = "dropped"
    }

    switch(edit state, id, others.map(other => (other, Share.units(rng.between(300, 500)))))
  }

  for store in state.stores.all().keys() {
    for id in ["dropped", "unrelated"] { sell(edit state, store, id) }
    for id in rng.sample(products, 390) {
      fate: Fate = if rng.chance(0.77) { :leaving("cut") } else { :staying }
      state.listings.put((store, id), Listing {
        yearly_units: rng.below(1_000_001),
        stock: 0,
        fate,
      })
    }
  }

  if has_other_case { _ = drop_everywhere(edit state, ["unrelated"]) }
  id = drop_everywhere(edit state)

  // A test's steps come to several times what a build takes, so the hardest of these get more time.
  // Built, and with 5,000 stores, they take about 21 s and 1.6 s.
  expect estimate_within(if is_everyones_alternative { 180s } else { 60s }, state, id)[1] > 0
  finish_the_cut(edit state)
  expect_approved_within(
    if is_everyones_alternative and has_other_case { 6s } else { 3s },
    state,
    id,
  )
}

const local_store_count = 250

// Each store lists "national", one supplier's ten products, and 2,000 that meet no need. The case
// drops "national" from every store.
fn with_local_suppliers(
  needs_of: fn(Size) -> List<Code>,
  filler: fn(Size) -> Text,
  supplier_of: fn(Size) -> Int,
) -> (State, Text) {
  var state = empty_chain(local_store_count)
  for need in six_needs() {
    state.needs.put(need, Need { name: "N", is_essential: true })
  }

  add_product(edit state, "national", six_needs())
  for at in 0..2_000 {
    add_product(edit state, Code(local_product(at / 10, at % 10)), needs_of(at % 10))
    add_product(edit state, Code(filler(at)))
  }

  for number, store in state.stores.all().keys() {
    sell(edit state, store, "national")
    for at in 0..10 {
      sell(edit state, store, local_product(supplier_of(number), at))
    }

    for at in 0..2_000 { sell(edit state, store, filler(at)) }
  }

  id = drop_everywhere(edit state, ["national"])
  (state, id)
}

fn six_needs() -> List<Code> { ids("need", 6) }

fn local_product(supplier: Int, at: Int) -> Text { "local{supplier.zero_pad(3)}-{at}" }

test "a national case is approved in time where stores have local suppliers" {
  set_time_limit(120s)
  (state, id) =
    with_local_suppliers(_ => six_needs(), at => "filler{at}", store => 77 * store % 200)
  expect_approved_within(3s, state, id)
}

// Which of a supplier's ten products are of any use for a need.
type Range = all_ten | one_need_each | one_live | none_live

test "a national case is approved in time or soon shows its gaps, whatever the local ranges and ids" {
  set_time_limit(120s)
  (range, has_mixed_ids) = (each(Range.all), each(false, true))
  var rng = random.new(1)
  suppliers = List.filled_by(local_store_count, _ => rng.below(200))
  (start, id) = with_local_suppliers(
    at => if range is :one_need_each { [six_needs()[at % 6]] } else { six_needs() },
    at => if has_mixed_ids { local_product(at / 10, at % 10) + "x" } else { "filler{at}" },
    store => suppliers[store],
  )

  var state = copy start
  for number, store in state.stores.all().keys() {
    live_count = match range {
      :all_ten | :one_need_each => 10
      :one_live => 1
      :none_live => 0
    }

    for at in rng.sample(List.filled_by(10, at => Int(at)), 10 - live_count) {
      dead = Listing { yearly_units: 0, stock: 0 }
      state.listings.put((store, local_product(suppliers[number], at)), dead)
    }
  }

  // These are in a test's steps. A build takes about 2 s if mixed ids make it read every listing,
  // and otherwise 0.4 s.
  limit = if has_mixed_ids { 10s } else { 4s }
  if range is :none_live {
    lines = error.found(state.cases.get(id)).proposal.lines
    expect within_cpu(
      limit * local_store_count / 5_000,
      () => essentials.gaps(state, id, lines),
    ).size == 6 * local_store_count
  } else {
    expect_approved_within(limit, state, id)
  }
}

// Runs generated steps on one store, and compares each result with a plain model that follows every
// shopper's path one by one.
import ./amendments { Selector }
import ./catalog { Need, Share, Store }
import ./estimates
import ./people { Role }
import ./samples { stock, switch }

type Item = a | b | c | d | e

// With shares in tenths, this many units never need rounding.
const yearly_units = 1_000_000

type Tenths = Int where 0 <= it <= 2
type Which = Int where 0 <= it <= 3
type Step = propose(Item, Item) | approve(Which) | carry_out(Which) | withdraw(Which)

type Progress = in_review | approved | removed | withdrawn
data ModelCase { id: Text, items: List<Item>, progress: Progress }

// `tenths` has a row for each item, with its share for each other one.
data Model { tenths: [[Tenths; 5]; 5], essential: List<Item>, cases: List<ModelCase> = [] }

fn Model.is_in(self, item: Item, progress: Progress) -> Bool {
  @cases.any(case => case.progress == progress and case.items.has(item))
}

fn Model.gone(self) -> List<Item> {
  Item.all.filter(item => @is_in(item, :approved) or @is_in(item, :removed))
}

// Every way in which shoppers who have taken `path` can go on, each with its units.
fn Model.paths(self, path: [Item], units: Int, gone: [Item]) -> List<(List<Item>, Int)> {
  decreases 4 - path.size

  var found: List<(List<Item>, Int)> = [(copy path, units)]
  last = path[path.size - 1]
  if path.size >= 4 or not gone.has(last) { return found }
  for next in Item.all {
    tenths = @tenths[Int(last)][Int(next)]
    if tenths > 0 and not path.has(next) {
      found += @paths(path + [next], units * tenths / 10, gone)
    }
  }

  found
}

fn Model.arrivals(self, from: Item, units: Int, to: Item, gone: [Item]) -> Int {
  @paths([from], units, gone)
    .sum(((path, arriving)) => if path.last() == to { arriving } else { 0 })
}

fn Model.relies_on(self, case: ModelCase, other: ModelCase) -> Bool {
  case.items.any(from => {
    other.items.any(to => @arrivals(from, yearly_units, to, @gone() + case.items) > 0)
  })
}

fn Model.refusal(self, case: ModelCase) -> Str {
  if case.progress != :in_review { return "wrong_stage" }
  gone = @gone() + case.items
  if not @essential.is_empty() and @essential.all(item => gone.has(item)) {
    return "essential_need"
  }

  has_rival = @cases.any(other => {
    other.progress == :approved and @relies_on(case, other) and @relies_on(other, case)
  })

  if has_rival { "mutual_reliance" } else { "" }
}

// The units that the case would send to `survivor`. In review, that includes approved cases'
// shoppers.
fn Model.gain(self, case: ModelCase, survivor: Item) -> Int {
  gone = @gone() + case.items
  if gone.has(survivor) { return 0 }
  sources = @gone().filter(item => case.progress is :in_review and @is_in(item, :approved))
  case.items.sum(item => {
    inherited = sources.sum(source => @arrivals(source, yearly_units, item, @gone()))
    @arrivals(item, yearly_units + inherited, survivor, gone)
  })
}

fn shop(model: Model) -> State {
  var state = State {}
  state.stores.put("leeds", Store { name: "Leeds", region: "north" })
  state.needs.put("formula", Need { name: "Formula", is_essential: true })
  for item in Item.all {
    stock(edit state, item.name, :staying, yearly_units)
    others = Item.all.filter(other => other != item)
    switch(edit state, item.name, others.map(other => {
      (catalog.Code(other.name), Share.units(model.tenths[Int(item)][Int(other)] * 1_000))
    }))
  }

  for item in model.essential {
    expect state.products.update(item.name, product => { product.needs = Set.of(["formula"]) })
  }

  state.jobs.put("planner", Job { role: :planner })
  state.jobs.put("supply", Job { role: :supply_manager })
  state.jobs.put("category", Job { role: :category_manager, areas: Set.of(["drinks"]) })
  state.jobs.put("region", Job { role: :regional_manager, areas: Set.of(["north"]) })
  state
}

// Makes a change as the store would. Returns the code of its refusal, or "".
fn change(edit state: State, user: Str, step: fn(edit State, edit Tx) fails error.Error) -> Text {
  // A fake change's ids depend only on its time, so each case needs a time of its own.
  now = Moment.epoch() + 1s * state.cases.size()
  var after = copy state, tx = saved_state.fake_tx(user, now)
  step(edit after, edit tx) catch e { return e.client_code() }
  saved_state.run_rules(state, after, edit tx)
  expect tx.broken_rule is none
  state = after
  ""
}

fn try_proposing(edit state: State, edit model: Model, items: [Item]) {
  lines = items.map(item => Line { store: "leeds", product: item.name })
  var id = ""
  refusal = change(edit state, "planner", (draft, tx) => {
    id = propose(edit draft, edit tx, Proposal { title: "Trim", lines, sell_down_days: 0 })
  })

  is_free = items.all(item => not model.is_in(item, :in_review) and not model.gone().has(item))
  expect refusal == if is_free { "" } else { "in_another_case" }
  if is_free {
    model.cases.push(ModelCase { id, items, progress: :in_review })
  }
}

fn take_step(edit state: State, edit model: Model, step: Step) {
  if step is :propose(one, other) {
    return try_proposing(edit state, edit model, Set.of([one, other]).keys())
  }

  (:approve(which) | :carry_out(which) | :withdraw(which)) = step else return
  if model.cases.is_empty() { return }
  at = which % model.cases.size
  case = model.cases[at]
  match step {
    :approve(_) => {
      expected = model.refusal(case)
      for manager in ["supply", "category", "region"] {
        expect change(
          edit state,
          manager,
          (draft, tx) => approve(edit draft, tx, case.id, Approval {}),
        ) == expected
      }

      if expected == "" { model.cases[at].progress = :approved }
    }
    :carry_out(_) => {
      refusals = [
        change(
          edit state,
          "supply",
          (draft, tx) => wind_down(edit draft, tx, case.id, :stop_orders, GoAhead {}),
        ),
        change(
          edit state,
          "supply",
          (draft, tx) => wind_down(edit draft, tx, case.id, :begin_sell_down, GoAhead {}),
        ),
        change(edit state, "supply", (draft, tx) => remove(edit draft, tx, case.id, Removal {})),
      ]

      expect refusals.all(
        code => code == if case.progress == :approved { "" } else { "wrong_stage" }
      )
      if case.progress == :approved { model.cases[at].progress = :removed }
    }
    else => {
      is_open = case.progress is :in_review | :approved
      refusal = change(edit state, "planner", (draft, tx) => withdraw(edit draft, tx, case.id, ""))
      expect refusal == if is_open { "" } else { "wrong_stage" }
      if is_open { model.cases[at].progress = :withdrawn }
    }
  }
}

fn estimate_of(state: State, case: ModelCase) -> estimates.Estimate {
  saved = state.cases.get(case.id) else panic("it was proposed")
  estimates.for_case(state, case.id, saved, Moment.epoch())
}

fn expect_same_estimates(state: State, model: Model) {
  for case in model.cases {
    if case.progress is :removed | :withdrawn { continue }
    survivors = estimate_of(state, case).survivors
    for item in Item.all {
      gained = survivors.first_where(gain => gain.product == item.name)?.units else 0
      expect gained == model.gain(case, item)
    }
  }
}

// Whatever the model expects, the approved cases account for their products' demand just once
// between them, and a case in review inherits just what their estimates send to its products.
fn expect_each_unit_counted_once(state: State, model: Model) {
  approved = model.cases.filter(case => case.progress is :approved)
  ahead = approved.map(case => estimate_of(state, case))
  expect ahead.sum(it => it.totals.transferred_units + it.totals.lost_units)
    == approved.sum(case => case.items.size) * yearly_units

  gains = ahead.flat_map(it => copy it.survivors)
  for case in model.cases {
    if case.progress is not :in_review { continue }
    sent = gains.filter(gain => case.items.any(item => item.name == gain.product))
    expect estimate_of(state, case).totals.inherited_units == sent.sum(gain => gain.units)
  }
}

type Steps = List<Step> where it.size <= 20

test "approvals and estimates agree with a plain model" (
  tenths: [[Tenths; 5]; 5],
  essential: List<Item>,
  steps: Steps,
) {
  var model = Model { tenths, essential }
  var state = shop(model)

  // Start with several cases, so that a few steps are enough to make them meet.
  for item in [Item.a, :b, :c] { try_proposing(edit state, edit model, [item]) }
  for step in steps {
    take_step(edit state, edit model, step)
    expect_each_unit_counted_once(state, model)
    expect_same_estimates(state, model)
  }
}

fn take_out(edit state: State, user: Str, id: Str, item: Item) -> Text {
  amendment = Amendment { take_out: [Selector { product: item.name }] }
  change(edit state, user, (draft, tx) => amend(edit draft, tx, id, amendment))
}

fn move_leeds(edit state: State, region: catalog.Code) {
  state.stores.put("leeds", Store { name: "Leeds", region })
}

// Saves a case as an earlier build did, with these approvals. Then Leeds moves to the south.
fn older_case(approvers: [Str]) -> (State, Text) {
  var model = Model { tenths: [[0; 5]; 5], essential: [] }
  var state = shop(model)
  try_proposing(edit state, edit model, [:a, :b, :c, :d])
  id = model.cases[0].id
  for manager in approvers {
    expect change(edit state, manager, (draft, tx) => approve(edit draft, tx, id, Approval {}))
      == ""
  }

  state.line_areas.remove(id)
  move_leeds(edit state, "south")
  (state, id)
}

fn reviews_of(state: State, id: Str) -> List<Review> { error.found(state.cases.get(id)).reviews }

test "an older case's lines take the areas that they have at its first amendment, and keep them" {
  (start, id) = older_case(["category", "region"])
  var state = copy start
  expect take_out(edit state, "region", id, :a) == "not_allowed"
  expect take_out(edit state, "planner", id, :a) == ""
  move_leeds(edit state, "north")
  expect take_out(edit state, "planner", id, :b) == ""
  expect reviews_of(state, id) == [
    Review { role: :supply_manager },
    Review { role: :category_manager, area: "drinks", approved_by: "category" },
    Review { role: :regional_manager, area: "south" },
  ]

  expect state.revisions.get((id, 1))?.added.size == 4
}

test "an older case that's past review keeps its reviews, wherever its lines have moved" {
  (start, id) = older_case(["category", "region", "supply"])
  var state = copy start
  expect take_out(edit state, "category", id, :a) == ""
  move_leeds(edit state, "north")
  expect take_out(edit state, "region", id, :b) == "not_allowed"
  expect reviews_of(state, id) == reviews_of(start, id)
  expect change(
    edit state,
    "supply",
    (draft, tx) => wind_down(edit draft, tx, id, :stop_orders, GoAhead {}),
  ) == ""
}

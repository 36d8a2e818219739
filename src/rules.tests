// These tests break each rule in rules.stet on purpose. The routes never do, so nothing else
// would notice if a rule were weakened or removed.
import ./cases { Event, Line, Proposal, Revision, Stage }
import ./catalog { Code, Listing, Need, Store }
import ./people { Job, Role }
import ./samples { stock, switch }

fn proposed_by(account: Text) -> Event {
  Event { at: Moment.epoch(), by: account, action: :proposed }
}

// The case "x", by Pat, drops one of two kinds of formula, and only needs Sue's approval.
fn sample() -> State {
  var state = State {}
  for (name, role) in [("sam", Role.steward), ("sue", :supply_manager), ("pat", :supply_manager)] {
    state.jobs.put(name, Job { role })
  }

  state.stores.put("leeds", Store { name: "Leeds", region: "north" })
  state.needs.put("formula", Need { name: "Formula", is_essential: true })
  for (id, fate) in [("powder", Fate.proposed("x")), ("liquid", :staying)] {
    stock(edit state, id, fate)
    expect state.products.update(id, product => { product.needs = Set.of(["formula"]) })
  }

  lines: List<Line> = [Line { store: "leeds", product: "powder" }]
  proposal = Proposal { title: "Drop powder", lines, sell_down_days: 0 }
  reviews: List<Review> = [Review { role: :supply_manager }]
  history: List<Event> = [proposed_by("pat")]
  state.cases.put("x", Case { proposal, author: "pat", stage: :in_review, reviews, history })
  state
}

// The name of the rule that this edit breaks, or "".
fn broken_by(user_id: Str, make_edit: fn(edit State), start: State? = none, role: Int = 0) -> Text {
  before = start else sample()
  var after = copy before, tx = saved_state.fake_tx(user_id, Moment.epoch(), role)
  make_edit(edit after)
  saved_state.run_rules(before, after, edit tx)
  if tx.broken_rule is some(rule) { "{rule.text()}" } else { "" }
}

fn move(edit state: State, stage: Stage, approved_by: Text?) {
  stock(edit state, "powder", stage.fate("x"))
  expect state.cases.update("x", case => {
    case.stage = stage
    case.reviews[0].approved_by = approved_by
  })
}

test "jobs and the catalog are edited only by those whose work it is" {
  expect broken_by("sam", state => state.jobs.remove("sue")).contains("only an admin")
  tea = Need { name: "Tea", is_essential: false }
  expect broken_by("sam", state => state.needs.put("formula", tea)) == ""
  expect broken_by("sue", state => state.needs.put("formula", tea)).contains("only a steward")
  expect broken_by("sam", state => state.products.remove("liquid")).contains("nothing in it")
  expect broken_by("sam", state => state.listings.remove(("leeds", "liquid"))).contains("listing")
}

test "a case can't skip a stage or an approval" {
  expect broken_by("sue", state => move(edit state, :approved, "sue")) == ""
  expect broken_by("sue", state => move(edit state, :removed, "sue")).contains("in order")
  expect broken_by("sue", state => state.cases.remove("x")).contains("in order")
  expect broken_by("sue", state => move(edit state, :approved, none)).contains("every approval")
  expect broken_by("pat", state => move(edit state, :approved, "pat")).contains("its author")
  for name in ["sue", "sam"] {
    expect broken_by("sam", state => move(edit state, :in_review, name)).contains("own manager")
  }
}

test "a review can't be dropped from a case, or handed to another manager" {
  reviews: List<Review> = each([], [Review { role: :regional_manager, area: "north" }])
  broken = broken_by("sue", state => {
    expect state.cases.update("x", case => { case.reviews = reviews })
  })

  expect broken.contains("own manager")
}

test "a new case has to ask for each of its reviews, and record its lines' areas" {
  needed = [
    Review { role: :supply_manager },
    Review { role: :category_manager, area: "drinks" },
    Review { role: :regional_manager, area: "north" },
  ]

  left_out = each(0..=needed.size)
  var reviews = copy needed[..]
  if left_out < needed.size { reviews[left_out].area = "elsewhere" }
  areas = LineAreas { category: each("drinks", "baby"), region: each("north", "south") }
  broken = broken_by("pat", state => {
    stock(edit state, "liquid", :proposed("y"))
    lines: List<Line> = [Line { store: "leeds", product: "liquid" }]
    proposal = Proposal { title: "Drop liquid", lines, sell_down_days: 0 }
    history: List<Event> = [proposed_by("pat")]
    state.cases.put("y", Case { proposal, author: "pat", stage: :in_review, reviews, history })
    state.line_areas.put("y", Map.of_pairs([(lines[0], areas)]))
  })

  is_right = left_out == needed.size and areas == LineAreas { category: "drinks", region: "north" }
  expect if is_right { broken == "" } else { broken.contains("asks for a review") }
}

test "a step can't move a line to another area" {
  broken = broken_by("sue", state => {
    move(edit state, each(Stage.in_review, :approved), "sue")
    set_areas(edit state, ["powder"], "south")
  })

  expect broken.contains("areas")
}

test "a case can't be approved once the other essential product is leaving" {
  var before = sample()
  stock(edit before, "liquid", :leaving("y"))
  expect broken_by("sue", state => move(edit state, :approved, "sue"), before).contains("essential")
}

// Powder is the only refill for a mixer, which Leeds sells today.
fn with_refill_gap(stage: Stage) -> State {
  var state = sample()
  stock(edit state, "mixer", :staying)
  expect state.products.update("powder", product => { product.refill_for = Set.of(["mixer"]) })
  move(edit state, stage, "sue")
  state
}

fn accept(edit state: State, store_id: Text, refill: Text, device: Text) {
  expect state.cases.update("x", case => {
    case.accepted_gaps[(store_id, refill)] = Set.of([device])
  })
}

test "a case goes ahead only if it has accepted the very gap that it has" {
  stages = [Stage.in_review, :approved, :orders_stopped, :selling_down, :removed]
  at = each(0..4)
  (store_id, refill, device) =
    (each("leeds", "bath"), each("powder", "liquid"), each("mixer", "oven"))
  broken = broken_by("sue", start: with_refill_gap(stages[at]), make_edit: state => {
    move(edit state, stages[at + 1], "sue")
    accept(edit state, store_id, refill, device)
  })

  is_the_gap = store_id == "leeds" and refill == "powder" and device == "mixer"
  expect if is_the_gap { broken == "" } else { broken.contains("hasn't accepted") }
  expect broken_by("pat", state => move(edit state, :withdrawn, "sue"), with_refill_gap(stages[at]))
    == ""
}

test "a gap isn't accepted by a steward or the author, or before the last approval" {
  (user, from, to) = each(
    ("sam", Stage.approved, Stage.orders_stopped),
    ("pat", :approved, :orders_stopped),
    ("sue", :in_review, :in_review),
  )
  broken = broken_by(user, start: with_refill_gap(from), make_edit: state => {
    move(edit state, to, "sue")
    accept(edit state, "leeds", "powder", "mixer")
  })

  expect broken.contains("manager accepts")
}

// Adds the case "y", which drops tea. Tea's shoppers would switch to powder, and powder's to tea.
fn with_rival(stage: Stage) -> State {
  var state = sample()
  stock(edit state, "tea", stage.fate("y"))
  switch(edit state, "tea", [("powder", 0.5)])
  switch(edit state, "powder", [("tea", 0.0001)])
  lines: List<Line> = [Line { store: "leeds", product: "tea" }]
  proposal = Proposal { title: "Drop tea", lines, sell_down_days: 0 }
  reviews: List<Review> = [Review { role: :supply_manager }]
  state.cases.put("y", Case { proposal, author: "pat", stage, reviews, history: [] })
  state
}

test "a case can't be approved while it and an approved, unfinished one rely on each other" {
  stage = each(Stage.all)
  var before = with_rival(stage)
  broken = broken_by("sue", state => move(edit state, :approved, "sue"), copy before)
  is_under_way = stage is :approved | :orders_stopped | :selling_down
  expect if is_under_way { broken.contains("rely on each other") } else { broken == "" }

  switch(edit before, each("tea", "powder"), [])
  expect broken_by("sue", state => move(edit state, :approved, "sue"), before) == ""
}

test "one change can't approve both of two cases that rely on each other" {
  broken = broken_by("sue", start: with_rival(:in_review), make_edit: state => {
    move(edit state, :approved, "sue")
    stock(edit state, "tea", :leaving("y"))
    expect state.cases.update("y", case => {
      case.stage = :approved
      case.reviews[0].approved_by = "sue"
    })
  })

  expect broken.contains("rely on each other")
}

test "a listing's fate can't change without its case, or the case without it" {
  for (product, fate) in [
    ("powder", Fate.leaving("x")),
    ("powder", :staying),
    ("liquid", :removed("y")),
  ] {
    expect broken_by("sue", state => stock(edit state, product, fate)).contains("fate")
  }

  only_the_case = broken_by("pat", state => {
    expect state.cases.update("x", case => { case.stage = :withdrawn })
  })

  expect only_the_case.contains("fate")
}

test "a listing can't leave along with a case that doesn't have it" {
  var before = sample()
  stock(edit before, "tea", :staying)
  broken = broken_by("sue", start: before, make_edit: state => {
    move(edit state, :approved, "sue")
    stock(edit state, "tea", :leaving("x"))
  })

  expect broken.contains("fate")
}

test "after a case's step, its own listing has its fate, and every other has the one that it had" {
  var before = with_rival(:in_review)
  stock(edit before, "jam", :staying)
  before.products.put("new", before.product("jam"))
  stage = each(Stage.in_review, :approved, :rejected, :withdrawn)
  (product, right_fate) =
    each(("powder", stage.fate("x")), ("tea", :proposed("y")), ("jam", :staying), ("new", :staying))
  fate = each(Stage.all).fate(each("x", "y", "nobody"))
  broken = broken_by("sue", start: before, make_edit: state => {
    move(edit state, stage, "sue")
    state.listings.put(("leeds", product), Listing { yearly_units: 1, stock: 0, fate })
  })

  expect (broken == "") == (fate == right_fate)
}

const drinks_in_north = LineAreas { category: "drinks", region: "north" }

fn in_leeds(product: Code) -> Line { Line { store: "leeds", product } }

fn set_areas(edit state: State, products: [Code], region: Code = "north") {
  state.line_areas.put(
    "x",
    Map.of(products, id => (in_leeds(id), LineAreas { category: "drinks", region })),
  )
}

// Here "x" drops tea as well as powder, and has all three approvals. Leeds also sells jam.
fn amendable(stage: Stage = :in_review) -> State {
  var state = sample()
  for id in ["powder", "tea"] { stock(edit state, id, stage.fate("x")) }
  stock(edit state, "jam", :staying)
  set_areas(edit state, ["powder", "tea"])
  expect state.cases.update("x", case => {
    case.stage = stage
    case.proposal.lines = [in_leeds("powder"), in_leeds("tea")]
    case.reviews = drinks_in_north.reviews().map(it => Review { ..it, approved_by: "sue" })
  })

  state
}

// Amends "x" to drop these products, and gives each listing the right fate. Then makes the edit.
fn amend(edit state: State, products: [Code], make_edit: fn(edit Case)) {
  var case = state.cases.get("x") else panic("it's in the sample")
  for line in case.proposal.lines { stock(edit state, line.product, :staying) }
  for id in products { stock(edit state, id, case.stage.fate("x")) }
  case.proposal.lines = products.map(id => in_leeds(id))
  set_areas(edit state, products)
  case.revision += 1
  make_edit(edit case)
  state.cases.put("x", case)
}

fn broken_by_amending(before: State, products: [Code], make_edit: fn(edit Case)) -> Text {
  broken_by("pat", state => amend(edit state, products, make_edit), copy before)
}

test "an added line can't count on any approval that was given without it" {
  stands = [each(false, true), each(false, true), each(false, true)]
  broken = broken_by_amending(amendable(), ["powder", "jam"], case => {
    for at in 0..3 {
      if not stands[at] { case.reviews[at].approved_by = none }
    }
  })

  expect if stands.has(true) { broken.contains("afresh") } else { broken == "" }
}

test "an amendment can't drop a review that a line needs, or give an approval" {
  at = each(0..3)
  var before = amendable()
  expect before.cases.update("x", case => { case.reviews[at].approved_by = none })
  expect broken_by_amending(before, ["powder"], _ => {}) == ""
  expect broken_by_amending(before, ["powder"], case => { _ = case.reviews.remove(at) })
    .contains("each line's reviews")
  expect broken_by_amending(before, ["powder"], case => { case.reviews[at].approved_by = "sue" })
    .contains("own manager")
}

test "an amendment keeps a line's areas, unless it's new or was saved without any" {
  var before = amendable()
  before.stores.put("leeds", Store { name: "Leeds", region: "south" })
  expect broken_by_amending(before, ["powder"], _ => {}) == ""
  moved = broken_by("pat", start: copy before, make_edit: state => {
    amend(edit state, ["powder"], _ => {})
    set_areas(edit state, ["powder"], "south")
  })

  expect moved.contains("areas")
  expect broken_by_amending(before, ["jam"], _ => {}).contains("areas")

  before.line_areas.remove("x")
  expect broken_by_amending(before, ["powder"], _ => {}).contains("areas")
}

test "an amendment makes the next revision of an open case, and does nothing else to it" {
  slip = each(0..6)
  broken = broken_by_amending(amendable(), ["powder"], case => match slip {
    0 => case.stage = each(Stage.approved, :withdrawn)
    1 => case.revision = 1
    2 => case.revision = 3
    3 => case.author = "sue"
    4 => case.proposal.title = "Something else"
    else => case.accepted_gaps[("leeds", "powder")] = Set.of(["mixer"])
  })

  expect broken.contains("in order")
  closed = amendable(each(Stage.removed, :rejected, :withdrawn))
  expect broken_by_amending(closed, ["powder"], _ => {}).contains("in order")
}

test "past review, an amendment only takes lines out" {
  before = amendable(each(Stage.approved, :orders_stopped, :selling_down))
  expect broken_by_amending(before, ["powder"], _ => {}) == ""
  expect broken_by_amending(before, ["powder", "jam"], _ => {}).contains("in order")
  expect broken_by_amending(before, ["powder"], case => { case.proposal.sell_down_days = 1 })
    .contains("in order")
  expect broken_by_amending(before, ["powder"], case => { _ = case.reviews.pop() })
    .contains("in order")
}

test "after an amendment, only the lines that are left are the case's" {
  (product, right_fate) = each(
    ("powder", Fate.proposed("x")),
    ("tea", :staying),
    ("jam", :proposed("x")),
    ("liquid", :staying),
  )
  fate = each(Stage.all).fate(each("x", "y"))
  broken = broken_by("pat", start: amendable(), make_edit: state => {
    amend(edit state, ["powder", "jam"], case => { case.reviews = drinks_in_north.reviews() })
    stock(edit state, product, fate)
  })

  expect (broken == "") == (fate == right_fate)
}

test "an amendment can't take a listing from another case" {
  before = with_rival(:in_review)
  broken = broken_by_amending(before, ["powder", "tea"], case => {
    case.reviews = drinks_in_north.reviews()
  })

  expect broken.contains("fate")
}

test "a saved revision can't be edited or deleted" {
  var before = sample()
  revision = Revision { added: [], taken_out: [], sell_down_days: 1 }
  before.revisions.put(("x", 1), Revision { ..revision, sell_down_days: 0 })
  expect broken_by("pat", state => state.revisions.put(("x", 2), revision), copy before) == ""
  expect broken_by("pat", state => state.revisions.put(("x", 1), revision), copy before)
    .contains("never")
  expect broken_by("pat", state => state.revisions.remove(("x", 1)), before).contains("never")
}

fn change_case(edit state: State, make_edit: fn(edit Case)) {
  expect state.cases.update("x", make_edit)
}

test "nobody approves a case that they proposed or amended as a planner, whoever has it now" {
  (proposer, amender) = (each("pat", "sue"), each("pat", "sue"))
  role = each(Role.planner, :supply_manager)
  var before = sample()
  change_case(edit before, case => {
    case.history = [proposed_by(proposer)]
    case.amenders.add((amender, role))
  })

  broken = broken_by("sue", state => move(edit state, :approved, "sue"), before)
  is_hers = proposer == "sue" or (amender == "sue" and role is :planner)
  expect if is_hers { broken.contains("who wrote it") } else { broken == "" }
}

test "a case can't lose or rewrite its history, or forget who amended it" {
  var before = sample()
  change_case(edit before, case => case.amenders.add(("pat", :planner)))
  slip = each(0..4)
  broken = broken_by("sue", start: before, make_edit: state => {
    change_case(edit state, case => match slip {
      0 => case.history.clear()
      1 => case.history[0].by = "sam"
      2 => case.history.insert(0, proposed_by("sam"))
      else => case.amenders = Set()
    })
  })

  expect broken.contains("never forgets")
}

test "a new case belongs to whoever proposed it, and its history says so" {
  (author, proposer) = each(("pat", "sue"), ("sue", "pat"), ("sue", "sue"))
  var before = sample()
  case = before.cases.get("x") else panic("it's in the sample")
  before.cases.remove("x")
  broken = broken_by("pat", start: before, make_edit: state => {
    state.cases.put("x", Case { ..case, author, history: [proposed_by(proposer)] })
  })

  expect broken.contains("who proposed it")
}

// Gives "x" to Pam, and then makes the edit.
fn hand_over(edit state: State, by: Text, make_edit: fn(edit Case)) {
  change_case(edit state, case => {
    case.author = "pam"
    case.history.push(Event { at: Moment.epoch(), by, action: :handed_over, to: "pam" })
    make_edit(edit case)
  })
}

test "only its author or an admin hands a case over, and only while it's open" {
  (user, role, stage) = (each("pat", "pam", "sue"), each(0, admin_role), each(Stage.all))
  broken = broken_by(user, state => hand_over(edit state, user, _ => {}), amendable(stage), role)
  if stage is :removed | :rejected | :withdrawn {
    expect broken.contains("in order")
  } else if user == "pat" or role == admin_role {
    expect broken == ""
  } else {
    expect broken.contains("hands a case over")
  }
}

test "the history has to say who handed a case over, and to whom" {
  slip = each(0..5)
  broken = broken_by("pat", state => hand_over(edit state, "pat", case => match slip {
    0 => _ = case.history.pop()
    1 => case.history[1].by = "pam"
    2 => case.history[1].to = "pia"
    3 => case.history[1].action = :amended
    else => case.history.push(case.history[1])
  }))

  expect broken.contains("history shows it")
}

test "a hand-over does nothing else to a case or its listings" {
  slip = each(0..7)
  broken = broken_by("pat", start: amendable(), make_edit: state => {
    hand_over(edit state, "pat", case => match slip {
      0 => case.stage = each(Stage.approved, :withdrawn)
      1 => case.revision = 2
      2 => case.proposal.lines = [in_leeds("tea")]
      3 => case.proposal.sell_down_days = 1
      4 => case.reviews[0].approved_by = none
      5 => case.accepted_gaps[("leeds", "powder")] = Set.of(["mixer"])
      else => case.written_off_units = 1
    })
  })

  expect broken.contains("in order")
  frees_a_listing = broken_by("pat", start: amendable(), make_edit: state => {
    hand_over(edit state, "pat", _ => {})
    stock(edit state, "tea", :staying)
  })

  expect frees_a_listing.contains("fate")
}

test "a case can't be handed to someone whose approval stands on it, at any open stage" {
  var before = amendable(each(Stage.in_review, :approved, :orders_stopped, :selling_down))
  at = each(0..3)
  change_case(edit before, case => { case.reviews[at].approved_by = "pam" })
  expect broken_by("pat", state => hand_over(edit state, "pat", _ => {}), before)
    .contains("approval stands")
}

test "nobody accepts a gap in a case that they proposed or amended as a planner" {
  (proposer, amender) = (each("pat", "sue"), each("pat", "sue"))
  role = each(Role.planner, :supply_manager)
  var before = with_refill_gap(:approved)
  change_case(edit before, case => {
    case.history = [proposed_by(proposer)]
    case.amenders.add((amender, role))
  })

  broken = broken_by("sue", start: before, make_edit: state => {
    move(edit state, :orders_stopped, "sue")
    accept(edit state, "leeds", "powder", "mixer")
  })

  is_hers = proposer == "sue" or (amender == "sue" and role is :planner)
  expect if is_hers { broken.contains("own proposal") } else { broken == "" }
}

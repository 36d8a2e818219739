// Draws the steps of a walk. Each is drawn from where the model has got to, so that most are
// accepted and cases get to their last stages. There are few stores and products, so cases meet.
import random { Rng }
import ./model { Action, Amendment, Case, Figures, Job, Model, OptionalField, Product, Step }

const stores: List<Text> = ["leeds", "bath"]
const regions: List<Text> = ["north", "south"]
const categories: List<Text> = ["baby", "drinks"]
const needs: List<Text> = ["formula", "tea"]
const products: List<Text> = ["a", "b", "c", "d", "e", "f"]
const job_changers: List<Text> = ["bob", "sol", "pam"]

// Nobody's session may expire during a walk.
const last_day = 20

pub fn first_jobs() -> Map<Text, Job> {
  Map.of_pairs([
    ("pat", Job { role: :planner }),
    ("pam", Job { role: :planner }),
    ("sue", Job { role: :supply_manager }),
    ("cat", Job { role: :category_manager, areas: categories }),
    ("bob", Job { role: :category_manager, areas: ["baby"] }),
    ("ned", Job { role: :regional_manager, areas: regions }),
    ("sol", Job { role: :regional_manager, areas: ["south"] }),
  ])
}

fn one_of<T: Copy + Owned>(edit rng: Rng, items: [T]) -> T { items[rng.below(items.size)] }

fn draw_product(edit rng: Rng, id: Text, devices: [Text]) -> Step {
  product = Product {
    category: one_of(edit rng, categories),
    price: one_of(edit rng, [0, 1, 199, 1_250, 10_000_000]),
    cost: rng.below(1_000),
    needs: rng.sample(needs, rng.below(3)),
    refill_for: rng.sample(devices, min(one_of(edit rng, [0, 0, 1, 2]), devices.size)),
    refill_days: one_of(edit rng, [0, 1, 2, 5, 365]),
  }

  :set_product(id, product, rng.sample(OptionalField.all, one_of(edit rng, [0, 0, 0, 1, 2])))
}

// Quarters and halves make ties, and the other shares leave awkward remainders.
fn draw_shares(edit rng: Rng, id: Text) -> Step {
  var shares = List<(Text, Int)>(), left = 10_000
  for other in rng.sample(products.filter(other => other != id), rng.below(4)) {
    share = min(one_of(edit rng, [0, 1, 2_500, 2_500, 3_333, 5_000, rng.below(10_001)]), left)
    shares.push((other, share))
    left -= share
  }

  :set_shares(id, shares)
}

fn draw_figures(edit rng: Rng, today: Int) -> Figures {
  last_sold = if rng.chance(0.6) { today + 1 - rng.below(5) } else { none }

  // These are dead, or only just live.
  if rng.chance(0.25) {
    (yearly_units, stock) = one_of(edit rng, [(0, 0), (0, 0), (0, 1), (1, 0)])
    return Figures { yearly_units, stock, last_sold }
  }

  Figures {
    yearly_units: one_of(edit rng, [rng.below(4), rng.below(50), rng.below(2_000), 1_000_000]),
    stock: one_of(edit rng, [0, rng.below(10), rng.below(1_000_001)]),
    last_sold,
  }
}

// The steps that load a catalog. A store may not list every product.
pub fn draw_catalog(edit rng: Rng) -> List<Step> {
  var steps = List<Step>()
  for store in stores { steps.push(:set_region(store, one_of(edit rng, regions))) }
  for need in needs { steps.push(:set_essential(need, rng.chance(0.5))) }
  for at, id in products { steps.push(draw_product(edit rng, id, products[..at])) }

  for id in products {
    steps.push(draw_shares(edit rng, id))
    for store in stores {
      if rng.chance(0.9) {
        steps.push(:set_figures(store, id, draw_figures(edit rng, 0)))
      }
    }
  }

  steps
}

pub fn draw_step(edit rng: Rng, model: Model) -> Step {
  if rng.chance(0.15) { return draw_change(edit rng, model) }
  open = model.positions().filter(at => model.cases[at].is_open())
  if open.is_empty() or rng.chance(if open.size < 4 { 0.4 } else { 0.03 }) {
    return draw_proposal(edit rng, model)
  }

  if rng.chance(0.15) { return draw_any_action(edit rng, model) }
  at = one_of(edit rng, open)
  if rng.chance(0.05) { return :act(model.cases[at].author, at, :withdraw) }
  if rng.chance(0.1) { return draw_hand_over(edit rng, model, at) }
  earlier_authors = model.cases[at].writers.keys().filter(it => it != model.cases[at].author)
  if not earlier_authors.is_empty() and rng.chance(0.6) {
    return draw_comeback(edit rng, model, at, one_of(edit rng, earlier_authors))
  }

  if rng.chance(0.2) {
    return draw_amendment(
      edit rng,
      model,
      if rng.chance(0.1) { rng.below(model.cases.size) } else { at },
    )
  }

  if model.cases[at].is_under_way() and rng.chance(0.2) {
    return draw_late_refill(edit rng, model, at)
  }

  draw_next_action(edit rng, model, at)
}

// Makes one of the case's products a refill, which often opens a gap.
fn draw_late_refill(edit rng: Rng, model: Model, at: Int) -> Step {
  (_, id) = one_of(edit rng, model.cases[at].lines)
  :set_product(id, Product { ..model.products[id], refill_for: rng.sample(products, 2) }, [
    :refill_days,
  ])
}

// Something that happens around the cases.
fn draw_change(edit rng: Rng, model: Model) -> Step {
  (store, id) = (one_of(edit rng, stores), one_of(edit rng, products))
  match rng.below(12) {
    0 => :set_region(store, one_of(edit rng, regions))
    1 => :set_essential(one_of(edit rng, needs), rng.chance(0.6))
    2 => draw_product(edit rng, id, products)
    3 | 4 => draw_shares(edit rng, id)
    5 => :set_figures(store, id, draw_figures(edit rng, model.today))
    6 | 7 | 8 => :set_job(one_of(edit rng, job_changers), one_of(edit rng, first_jobs().values()))
    9 => :crash
    else => :wait_days(min(rng.between(1, 3), last_day - model.today))
  }
}

fn draw_lines(edit rng: Rng, model: Model, most: Int) -> List<(Text, Text)> {
  all = stores.flat_map(store => products.map(product => (copy store, copy product)))
  free = all.filter(line => model.listings.has(line) and model.case_with(line) is none)
  pool = if free.is_empty() or rng.chance(0.1) { all } else { free }
  rng.sample(pool, min(rng.between(1, most), pool.size))
}

fn draw_amendment(edit rng: Rng, model: Model, at: Int) -> Step {
  case = model.cases[at]
  person = if rng.chance(0.6) { case.author } else { one_of(edit rng, model.jobs.keys()) }
  may_do_more = (person == case.author and case.stage is :in_review) or rng.chance(0.2)
  var amendment = Amendment {}
  for _ in 0..one_of(edit rng, if may_do_more { [0, 0, 1, 2] } else { [1, 1, 1, 2] }) {
    (store, product) =
      one_of(edit rng, if rng.chance(0.9) { case.lines } else { draw_lines(edit rng, model, 1) })
    amendment.take_out.push(match rng.below(4) {
      0 => (store, none)
      1 => (none, product)
      else => (store, product)
    })
  }

  if may_do_more and rng.chance(0.6) { amendment.add = draw_lines(edit rng, model, 2) }
  if may_do_more and rng.chance(0.1) {
    amendment.add.push(one_of(edit rng, case.lines + amendment.add))
  }

  if may_do_more and rng.chance(0.3) {
    amendment.sell_down_days = one_of(edit rng, [case.sell_down_days, 1, 60])
  }

  :amend(person, at, amendment)
}

fn draw_hand_over(edit rng: Rng, model: Model, open_at: Int) -> Step {
  at = if rng.chance(0.1) { rng.below(model.cases.size) } else { open_at }
  (author, everyone) = (model.cases[at].author, model.jobs.keys())

  // Someone whose approval stands becomes a planner, and is then offered the case.
  approvers = job_changers.filter(name => model.cases[at].reviews.any(it => it.approved_by == name))
  if rng.chance(0.6) and rng.choice(approvers) is some(approver) {
    if model.jobs[approver].role is :planner { return :hand_over(author, at, approver) }
    return :set_job(approver, Job { role: :planner })
  }

  person = one_of(edit rng, [author, author, "admin", one_of(edit rng, everyone)])
  others = everyone.filter(name => name != author and model.jobs[name].role is :planner)
  to = one_of(edit rng, if others.is_empty() or rng.chance(0.3) { everyone } else { others })
  :hand_over(person, at, to)
}

// An earlier author becomes a supply manager, and then tries to move their old case on, often past
// a new gap.
fn draw_comeback(edit rng: Rng, model: Model, at: Int, person: Text) -> Step {
  if model.jobs[person].role is :planner { return :set_job(person, Job { role: :supply_manager }) }
  if model.cases[at].is_under_way() and model.new_gaps(at).is_empty() and rng.chance(0.5) {
    return draw_late_refill(edit rng, model, at)
  }

  :act(_, _, action) = draw_next_action(edit rng, model, at) else panic("it's an action")
  :act(person, at, action)
}

// Planners who have become managers go back to their jobs, so that cases keep coming.
fn draw_proposal(edit rng: Rng, model: Model) -> Step {
  for person in ["pat", "pam"] {
    if model.jobs[person].role is not :planner and rng.chance(0.3) {
      return :set_job(person, Job { role: :planner })
    }
  }

  lines = draw_lines(edit rng, model, 3)
  :propose(someone(edit rng, model, job => job.role is :planner), lines, one_of(edit rng, [
    0, 2, 30, 3_650,
  ]))
}

// What would move this case on, by someone whose job it is.
fn draw_next_action(edit rng: Rng, model: Model, at: Int) -> Step {
  case = model.cases[at]
  action: Action = match case.stage {
    :in_review => :approve(rng.chance(0.7))
    :approved => :stop_orders(rng.chance(0.4))
    :orders_stopped => :sell_down(rng.chance(0.4))
    else => :remove(rng.chance(0.4), rng.chance(0.5))
  }

  may_repeat = rng.chance(0.1)
  person = someone(edit rng, model, job => {
    if action is not :approve(_) { return job.role is :supply_manager }
    case.reviews.any(review => job.covers(review) and (may_repeat or review.approved_by is none))
  })

  :act(person, at, action)
}

fn draw_any_action(edit rng: Rng, model: Model) -> Step {
  actions = [
    Action.approve(true),
    :approve_stale,
    :reject,
    :withdraw,
    :stop_orders(true),
    :sell_down(true),
    :remove(true, true),
  ]
  :act(one_of(edit rng, model.jobs.keys()), rng.below(model.cases.size), one_of(edit rng, actions))
}

fn someone(edit rng: Rng, model: Model, is_suited: fn(Job) -> Bool) -> Text {
  suited = model.jobs.keys().filter(person => is_suited(model.jobs[person]))
  one_of(edit rng, if suited.is_empty() or rng.chance(0.03) { model.jobs.keys() } else { suited })
}

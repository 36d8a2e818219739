// Sends generated steps to the real server, and compares each reply with the model's.
import json { Json }
import random
import time { Date }
import server/scenarios { Reply, TestClient, day, power_loss, start, wait }
import ./cases { Event, Line, Review, Revision, Stage }
import ./catalog { Money, Share }
import ./essentials { StoreNeed }
import ./estimates { Estimate, LineEstimate }
import ./model_estimates
import ./paging { Page }
import ./refills { RefillGap }
import ./reliance { Link }
import ./model { Action, Amendment, Job, Model, Step }
import ./scenes { hire, log_in, with_server }
import ./steps

with scenarios

// `case_ids` are in the order of the model's cases.
data Server {
  admin: TestClient,
  steward: TestClient,
  people: Map<Text, TestClient>,
  person_ids: Map<Text, Text>,
  first_day: Date,
  case_ids: List<Text> = [],
}

fn job_json(job: Job) -> Text {
  json.object().put("role", job.role.name).put("areas", job.areas).finish()
}

fn hire_everyone(model: Model) -> Server {
  admin = log_in("admin")
  steward = hire(admin, "sam", `{"role":"steward"}`)
  var people = Map<Text, TestClient>(), person_ids = Map<Text, Text>()
  for name, job in model.jobs { people[name] = hire(admin, name, job_json(job)) }
  listed = admin.get("/people")
  for at in 0..listed.int_at("items.size") {
    person_ids[listed.text_at("items.{at}.name")] = listed.text_at("items.{at}.id")
  }

  Server { admin, steward, people, person_ids, first_day: time.date(Clock.now()) }
}

fn Server.date(self, days: Int) -> Date { @first_day.plus_days(days) else panic("it's near today") }

// Returns the code of the step's refusal, or "".
fn Server.take_step(edit self, step: Step) -> Text {
  reply = match step {
    :set_region(store, region) => @steward.put(
      "/stores/{store}",
      json.object().put("name", store).put("region", region).finish(),
    )
    :set_essential(need, is_essential) => {
      body = json.object().put("name", need).put("is_essential", is_essential)
      @steward.put("/needs/{need}", body.finish())
    }
    :set_product(id, product, left_out) => {
      var body = json.object()
        .put("name", id)
        .put("category", product.category)
        .put("price", Money.units(product.price))
        .put("cost", Money.units(product.cost))
        .put("needs", product.needs)
      if not left_out.has(:refill_for) { body = body.put("refill_for", product.refill_for) }
      if not left_out.has(:refill_days) { body = body.put("refill_days", product.refill_days) }
      @steward.put("/products/{id}", body.finish())
    }
    :set_shares(id, shares) => {
      var body = json.object()
      for (other, share) in shares { body = body.put(other, Share.units(share)) }
      @steward.put("/products/{id}/shares", json.object().object("shares", body).finish())
    }
    :set_figures(store, product, figures) => {
      var body = json.object().put("yearly_units", figures.yearly_units).put("stock", figures.stock)
      if figures.last_sold is some(days) { body = body.put("last_sold", "{@date(days)}") }
      scenes.set_figures(@steward, store, product, body.finish())
    }
    :set_job(person, job) => @admin.put("/people/{@person_ids[person]}/job", job_json(job))
    :wait_days(days) => {
      wait(day * days)
      return ""
    }
    :crash => {
      power_loss()
      start([])
      return ""
    }
    :propose(person, lines, sell_down_days) => @propose(person, lines, sell_down_days)
    :amend(person, at, amendment) =>
      @people[person].post("/cases/{@case_ids[at]}/amend", amendment_json(amendment))
    :hand_over(person, at, to) => {
      client = if person == "admin" { @admin } else { @people[person] }
      scenes.hand_to(client, "/cases/{@case_ids[at]}", @person_ids[to])
    }
    :act(person, at, action) => {
      case = "/cases/{@case_ids[at]}"
      (verb, body) = request_for(action)
      var revision = 1
      if action is :approve(_) | :approve_stale { revision = @admin.get(case).int_at("revision") }
      if action is :approve_stale { revision -= 1 }
      @people[person].post("{case}/{verb}", body.replace("REVISION", "{revision}"))
    }
  }

  if reply.status() < 300 { "" } else { reply.text_at("error") }
}

fn Server.propose(edit self, person: Text, lines: [(Text, Text)], sell_down_days: Int) -> Reply {
  items = lines.map(((store, product)) => Map.of_pairs([("store", store), ("product", product)]))
  body =
    json.object().put("title", "Trim").put("sell_down_days", sell_down_days).put("lines", items)
  reply = @people[person].post("/cases", body.finish())
  if reply.status() == 201 { @case_ids.push(reply.text_at("id")) }
  reply
}

data Entry is Json { store: Text?, product: Text? }

fn amendment_json(amendment: Amendment) -> Text {
  var body = json.object()
    .put("take_out", amendment.take_out.map(((store, product)) => Entry { store, product }))
    .put("add", as_lines(amendment.add))
  if amendment.sell_down_days is some(days) { body = body.put("sell_down_days", days) }
  body.finish()
}

fn as_lines(pairs: [(Text, Text)]) -> List<Line> {
  pairs.map(((store, product)) => Line { store, product })
}

table request_for(action: Action) -> (Str, Str) {
  :approve(false)       => ("approve", `{"revision":REVISION}`)
  :approve(true)        => ("approve", `{"revision":REVISION,"accept_refill_gaps":true}`)
  :approve_stale        => ("approve", `{"revision":REVISION}`)
  :reject               => ("reject", `{}`)
  :withdraw             => ("withdraw", `{}`)
  :stop_orders(false)   => ("stop-orders", `{}`)
  :stop_orders(true)    => ("stop-orders", `{"accept_refill_gaps":true}`)
  :sell_down(false)     => ("sell-down", `{}`)
  :sell_down(true)      => ("sell-down", `{"accept_refill_gaps":true}`)
  :remove(false, false) => ("remove", `{}`)
  :remove(false, true)  => ("remove", `{"write_off_stock":true}`)
  :remove(true, false)  => ("remove", `{"accept_refill_gaps":true}`)
  :remove(true, true)   => ("remove", `{"accept_refill_gaps":true,"write_off_stock":true}`)
}

data Refills is Json { refill_for: List<Text>, refill_days: Int }

// Looks at every product, since saving one mustn't change another's links or period either.
fn Server.expect_same_refills(self, model: Model) {
  expect json.decode<Page<Refills>>(@admin.get("/products").body).items
    == model.products.values()
      .map(it => Refills { refill_for: it.refill_for, refill_days: it.refill_days })
}

data CaseReply is Json {
  author: Text,
  stage: Stage,
  revision: Int,
  lines: List<Line>,
  sell_down_days: Int,
  reviews: List<Review>,
  written_off_units: Int,
}

data History is Json { history: List<Event> }

fn Server.expect_same_case(self, model: Model, at: Int) {
  case = model.cases[at]
  reviews = case.reviews.map(review => {
    approved_by = review.approved_by.map(person => copy @person_ids[person])
    Review { role: review.role, area: review.area, approved_by }
  })

  body = @admin.get("/cases/{@case_ids[at]}").body
  expect json.decode<CaseReply>(body) == CaseReply {
    author: @person_ids[case.author],
    stage: case.stage,
    revision: case.revisions.size,
    lines: as_lines(case.lines),
    sell_down_days: case.sell_down_days,
    reviews,
    written_off_units: case.written_off_units,
  }

  history = json.decode<History>(body).history
  expect history.count(event => event.action is :accepted_refill_gaps) == case.acceptances
  expect history.filter(event => event.action is :handed_over).map(it => (copy it.by, copy it.to))
    == case.hand_overs.map(((by, to)) => (copy @person_ids[by], some(copy @person_ids[to])))
}

fn Server.expect_same_revisions(self, model: Model, at: Int) {
  for before, it in model.cases[at].revisions {
    reply = @admin.get("/cases/{@case_ids[at]}/revisions/{before + 1}")
    expect json.decode<Revision>(reply.body) == Revision {
      added: as_lines(it.added),
      taken_out: as_lines(it.taken_out),
      sell_down_days: it.sell_down_days,
    }
  }
}

data Findings is Json {
  essential_gaps: List<StoreNeed>,
  refill_gaps: List<RefillGap>,
  conflicts: List<Text>,
  relies_on: List<Link>,
  relied_on_by: List<Link>,
}

fn Server.position_of(self, id: Text) -> Int {
  @case_ids.find(id) else panic("there's no such case")
}

fn Server.expect_same_findings(self, model: Model, at: Int) -> Findings {
  found = json.decode<Findings>(@admin.get("/cases/{@case_ids[at]}/findings").body)
  expect found.essential_gaps.map(gap => (copy gap.store, copy gap.need)).sorted()
    == model.essential_gaps(at, [at]).keys().sorted()

  refill_gaps = found.refill_gaps.map(gap => {
    (
      copy gap.store,
      copy gap.refill,
      copy gap.device,
      time.days_between(@first_day, gap.needed_until),
    )
  })

  expect refill_gaps.sorted() == model.refill_gaps(at, [at]).keys().sorted()
  expect found.conflicts.map(id => @position_of(id)).sorted() == model.rivals(at)
  expect found.relies_on.map(link => @position_of(link.case)).sorted()
    == model.positions().filter(other => model.relies_on(at, other))
  expect found.relied_on_by.map(link => @position_of(link.case)).sorted()
    == model.positions()
      .filter(other => model.cases[other].is_open() and model.relies_on(other, at))
  for link in found.relies_on + found.relied_on_by {
    expect model.case_with((link.store, link.product)) == @position_of(link.case)
  }

  found
}

// Reads the lines a page at a time, since a line's figures mustn't depend on what's beside it.
fn Server.line_estimates(self, at: Int, limit: Int) -> List<LineEstimate> {
  var lines = List<LineEstimate>(), from = "0"
  loop {
    reply = @admin.get("/cases/{@case_ids[at]}/estimate/lines?limit={limit}&from={from}")
    page = json.decode<Page<LineEstimate>>(reply.body)
    lines += page.items
    from = page.next else return lines
  }
}

fn Server.expect_same_estimate(self, model: Model, at: Int, limit: Int) -> List<LineEstimate> {
  expected = model.cases[at].lines.map(line => model_estimates.for_line(model, at, line))
  var lines = @line_estimates(at, limit)
  for edit line in lines { line.transfers.sort_by(gain => gain.product[..]) }
  expect lines == expected

  var estimate = json.decode<Estimate>(@admin.get("/cases/{@case_ids[at]}/estimate").body)
  expect estimate.survivors.map(gain => -gain.units).is_sorted()
  estimate.survivors.sort_by(gain => gain.product[..])
  expect estimate == model_estimates.total_of(model, expected)
  lines
}

fn Server.assess(self, model: Model, at: Int, limit: Int, edit seen: Set<Text>) {
  found = @expect_same_findings(model, at)
  if found.relies_on.any(link => link.need is not none) { seen.add("shared_need") }
  if found.relies_on.any(link => link.device is not none) { seen.add("shared_device") }
  for line in @expect_same_estimate(model, at, limit) {
    if line.impact.inherited_units > 0 { seen.add("inherited_units") }

    // Whatever the model says, managers are told of each case whose product the estimate counts on.
    for gain in line.transfers {
      other = model.case_with((line.store, gain.product)) else continue
      expect found.relies_on.any(link => link.case == @case_ids[other])
    }
  }
}

// Whatever the model takes for a conflict, no approval outlasts a gap that another case has opened,
// unless its own case drops only dead listings for that need or device.
fn expect_no_unreviewed_gaps(before: Model, after: Model) {
  for at, case in after.cases {
    if case.stage is :in_review and case.reviews.any(review => review.approved_by is not none) {
      expect before.live_gaps(at, [at]).has_all(after.live_gaps(at, [at]))
    }
  }
}

// Whichever approvals the model lets stand, no line goes ahead unless all of its managers have
// approved the case since it last joined.
fn expect_no_unapproved_lines(case: model.Case) {
  if not case.is_under_way() and case.stage is not :removed { return }
  for line in case.lines {
    member = case.members[line]
    expect member.needs.all(review => member.approvers.any(job => job.covers(review)))
  }
}

// Walks on a server that has just started. Returns the kinds of thing that happened on the way.
fn walk(seed: u64, step_count: Size) -> Set<Text> {
  var rng = random.new(seed), model = Model { jobs: steps.first_jobs() }, seen = Set<Text>()
  var server = hire_everyone(model)
  for step in steps.draw_catalog(edit rng) {
    expect server.take_step(step) == model.take_step(step)
  }

  for _ in 0..step_count {
    step = steps.draw_step(edit rng, model)
    earlier = copy model
    refusal = model.take_step(step)
    expect server.take_step(step) == refusal
    if step is :set_product(_, _, _) | :crash { server.expect_same_refills(model) }
    seen.add(refusal)
    if refusal == "refill_needed" and step is not :act(_, _, :approve(_)) { seen.add("late_gap") }
    if refusal == "two_roles" and step is :act(person, acted_on, action) {
      case = model.cases[acted_on]
      if person != case.author and case.writers.has(person) {
        if action is :approve(_) { seen.add("own_proposal") }
        if case.is_under_way() and not case.roles.has(person) { seen.add("own_gap") }
      }
    }

    for at, case in model.cases {
      if earlier.cases.get(at) == case { continue }
      server.expect_same_case(model, at)
      expect_no_unapproved_lines(case)
      seen.add(case.stage.name)
      if case.revisions.size > 1 { seen.add("amended_{case.stage}") }
      if step is :amend(person, _, _) {
        if person != case.author { seen.add("amended_by_manager") }
        if case.is_under_way() { seen.add("late_amendment") }
      }

      if not case.hand_overs.is_empty() { seen.add("handed_over_{case.stage}") }
      if step is :act(person, _, _) and person != case.author and case.writers.has(person) {
        seen.add("step_by_earlier_author")
      }

      if step is :act(_, acted_on, _) and acted_on != at { seen.add("reset_approvals") }
    }

    if step is :act(_, _, _) { expect_no_unreviewed_gaps(earlier, model) }
    live = model.positions().filter(at => not model.cases[at].is_called_off())
    if rng.choice(live) is some(at) { server.assess(model, at, rng.between(1, 3), edit seen) }
  }

  for at in model.positions() {
    server.expect_same_case(model, at)
    server.expect_same_revisions(model, at)
  }

  seen
}

test "the server agrees with a plain model, whatever people do" (seed: u64) {
  set_time_limit(120s)
  with_server(() => { _ = walk(seed, 100) })
}

// Walks that never got far would agree with any model.
test "a few walks reach every stage and every refusal" {
  set_time_limit(120s)
  var seen = Set<Text>()
  for seed in 0..16 { with_server(() => seen.add_all(walk(u64(seed), 100))) }
  refusals =
    "wrong_role not_listed in_another_case not_author not_a_reviewer two_roles wrong_stage "
      + "already_approved essential_need mutual_reliance refill_needed stock_left own_refill "
      + "not_allowed not_in_case repeated_line no_lines no_change stale_revision not_a_planner "
      + "has_approved"
  expected = Stage.all.map(stage => copy stage.name)
    + refusals.words().map(code => copy code)
    + ["reset_approvals", "shared_need", "shared_device", "inherited_units", "late_gap"]
    + ["amended_removed", "amended_by_manager", "late_amendment"]
    + ["handed_over_removed", "own_proposal", "own_gap", "step_by_earlier_author"]
  expect expected.filter(kind => not seen.has(kind)) == []
}

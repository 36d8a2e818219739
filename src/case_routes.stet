// The routes that propose, review and carry out cases.
import error
import json { Json }
import time
import server/http { Request, Response, SignedIn }
import server/verbs { Verbs }
import ./amendments { Amendment }
import ./cases { Case, Comment, Event, Line, Proposal, Review, Revision, Stage }
import ./catalog { Days }
import ./essentials { StoreNeed }
import ./estimates { Estimate, LineEstimate }
import ./paging { Page, PageSize }
import ./refills { RefillGap }
import ./refusals
import ./reliance { Link }
import ./state { database, State }
import ./workflow { Approval, GoAhead, Removal }

pub fn add_routes(edit router: http.Router<Text>) {
  router.read("GET /cases", list)
  router.read("GET /cases/:id", show)
  router.read("GET /cases/:id/revisions/:n", show_revision)

  // The largest cases take seconds to assess, and longer if thousands of their products would send
  // shoppers to each other.
  router.with(http.Options { time_limit: 2m }, group => {
    group.read("GET /cases/:id/findings", show_findings)
    group.read("GET /cases/:id/estimate", show_estimate)
    group.read("GET /cases/:id/estimate/lines", list_line_estimates)
  })

  router.with(http.Options { max_body: 2_000_000, cpu: 15s }, group => {
    // allow(mass-assignment): a Proposal holds just what the planner decides.
    group.write("POST /cases", propose)
    group.write("POST /cases/:id/approve", approve)
    group.write("POST /cases/:id/reject", reject)
    group.write("POST /cases/:id/withdraw", withdraw)
    group.write("POST /cases/:id/hand-over", hand_over)
    group.write("POST /cases/:id/stop-orders", stop_orders)
    group.write("POST /cases/:id/sell-down", begin_sell_down)
    group.write("POST /cases/:id/remove", remove)
  })

  // An amendment can list twice as many lines as a proposal.
  router.with(http.Options { max_body: 4_000_000, cpu: 15s }, group => {
    // allow(mass-assignment): a Line is just a store and a product, which the planner chooses.
    group.write("POST /cases/:id/amend", amend)
  })
}

data CaseView is Json {
  id: Text,
  title: Text,
  author: Text,
  stage: Stage,
  revision: Int,
  sell_down_days: Days,
  lines: List<Line>,
  reviews: List<Review>,
  history: List<Event>,
  written_off_units: Int,
}

fn view(state: State, id: Str) -> CaseView {
  Case {
    proposal,
    author,
    stage,
    reviews,
    history,
    written_off_units,
    revision,
    cleared_approvals: _,
    accepted_gaps: _,
    amenders: _,
  } = error.found(state.cases.get(id))

  Proposal { title, lines, sell_down_days } = proposal
  CaseView {
    id,
    title,
    author,
    stage,
    revision,
    sell_down_days,
    lines,
    reviews,
    history,
    written_off_units,
  }
}

fn propose(caller: SignedIn<Text>, request: Request, proposal: Proposal) -> Response {
  database.write(request, caller, (state, tx) => {
    id = workflow.propose(edit state, edit tx, proposal)
    http.json_of(201, view(state, id))
  })
}

fn amend(caller: SignedIn<Text>, request: Request, id: Str, amendment: Amendment) -> Response {
  database.write(request, caller, (state, tx) => {
    workflow.amend(edit state, tx, id, amendment)
    http.json_of(200, view(state, id))
  })
}

data Wanted is http.Query { stage: Stage? = none, from: Text = "", limit: PageSize = 100 }
data Summary is Json { id: Text, title: Text, author: Text, stage: Stage }

// The newest cases come first.
fn list(_: SignedIn<Text>, request: Request, wanted: Wanted) -> Page<Summary> {
  database.read(request, state => {
    page = state.cases.all().reversed().page<Summary>(wanted.from, wanted.limit, (id, case) => {
      if wanted.stage is some(stage) and stage != case.stage { return none }
      Summary { id, title: case.proposal.title, author: case.author, stage: case.stage }
    })

    paging.reply(page)
  })
}

fn show(_: SignedIn<Text>, request: Request, id: Str) -> CaseView {
  database.read(request, state => view(state, id))
}

fn show_revision(_: SignedIn<Text>, request: Request, id: Str, n: Int) -> Revision {
  database.read(request, state => {
    case = error.found(state.cases.get(id))
    if n == 1 and case.revision == 1 { return case.proposal.as_revision() }
    error.found(state.revisions.get((id, n)))
  })
}

// A case that was called off has given its listings back, so there's nothing left to assess.
fn case_to_assess(state: State, id: Str) -> Case {
  case = error.found(state.cases.get(id))
  if case.stage is :rejected | :withdrawn { fail refusals.wrong_stage(case.stage) }
  case
}

data Findings is Json {
  essential_gaps: List<StoreNeed>,
  refill_gaps: List<RefillGap>,
  conflicts: List<Text>,
  relies_on: List<Link>,
  relied_on_by: List<Link>,
}

fn show_findings(_: SignedIn<Text>, request: Request, id: Str) -> Findings {
  today = time.date(Clock.now())
  database.read(request, state => {
    case = case_to_assess(state, id)
    links = reliance.links(state, id, case, today)
    Findings {
      essential_gaps: essentials.gaps(state, id, case.proposal.lines),
      refill_gaps: refills.gaps(state, id, case.proposal.lines, today),
      conflicts: links.conflicts(),
      relies_on: links.relies_on.values(),
      relied_on_by: links.relied_on_by.values(),
    }
  })
}

fn show_estimate(_: SignedIn<Text>, request: Request, id: Str) -> Estimate {
  now = Clock.now()
  database.read(request, state => estimates.for_case(state, id, case_to_assess(state, id), now))
}

// `from` is a position in the lines of the case's present revision.
data WantedLines is http.Query { from: Size = 0, limit: PageSize = 100 }

fn list_line_estimates(
  _: SignedIn<Text>,
  request: Request,
  id: Str,
  wanted: WantedLines,
) -> Page<LineEstimate> {
  now = Clock.now()
  database.read(request, state => {
    case = case_to_assess(state, id)
    (lines, days_left) = (case.proposal.lines, case.sell_down_days_left(now))
    (start, end) = (min(wanted.from, lines.size), min(wanted.from + wanted.limit, lines.size))
    items = estimates.for_lines(state, id, lines[start..end], days_left)
    Page { items, next: if end < lines.size { "{end}" } else { none } }
  })
}

data Remark is Json { comment: Comment = "" }

fn approve(caller: SignedIn<Text>, request: Request, id: Str, body: Approval) -> Response {
  database.write(request, caller, (state, tx) => {
    workflow.approve(edit state, tx, id, body)
    http.json_of(200, view(state, id))
  })
}

fn reject(caller: SignedIn<Text>, request: Request, id: Str, remark: Remark) -> Response {
  database.write(request, caller, (state, tx) => {
    workflow.reject(edit state, tx, id, remark.comment)
    http.json_of(200, view(state, id))
  })
}

fn withdraw(caller: SignedIn<Text>, request: Request, id: Str, remark: Remark) -> Response {
  database.write(request, caller, (state, tx) => {
    workflow.withdraw(edit state, tx, id, remark.comment)
    http.json_of(200, view(state, id))
  })
}

data HandOver is Json { to: Text, comment: Comment = "" }

fn hand_over(caller: SignedIn<Text>, request: Request, id: Str, body: HandOver) -> Response {
  database.write(request, caller, (state, tx) => {
    workflow.hand_over(edit state, tx, id, body.to, body.comment)
    http.json_of(200, view(state, id))
  })
}

fn stop_orders(caller: SignedIn<Text>, request: Request, id: Str, body: GoAhead) -> Response {
  database.write(request, caller, (state, tx) => {
    workflow.wind_down(edit state, tx, id, :stop_orders, body)
    http.json_of(200, view(state, id))
  })
}

fn begin_sell_down(caller: SignedIn<Text>, request: Request, id: Str, body: GoAhead) -> Response {
  database.write(request, caller, (state, tx) => {
    workflow.wind_down(edit state, tx, id, :begin_sell_down, body)
    http.json_of(200, view(state, id))
  })
}

fn remove(caller: SignedIn<Text>, request: Request, id: Str, removal: Removal) -> Response {
  database.write(request, caller, (state, tx) => {
    workflow.remove(edit state, tx, id, removal)
    http.json_of(200, view(state, id))
  })
}

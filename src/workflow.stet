// The steps in a case's life. Each runs inside one change to the store, so one that fails partway
// saves nothing.
import error
import server/saved_state { Tx }
import ./access
import ./cases { Action, Case, Comment, Event, Line, Proposal, Stage }
import ./catalog { Fate }
import ./refusals
import ./state { State }

// Returns the new case's id.
pub fn propose(edit state: State, edit tx: Tx, proposal: Proposal) -> Text {
  access.require_role(state, tx, :planner)
  if Set.of(proposal.lines).size != proposal.lines.size {
    fail error.new(422, "a line is given twice", code: "repeated_line")
  }

  for line in proposal.lines { require_unclaimed(state, line) }

  id = tx.new_id()
  history: List<Event> = [event(tx, :proposed, "")]
  state.cases.insert(id, Case { proposal, author: tx.user_id, stage: :in_review, history })
  set_fates(edit state, proposal.lines, :proposed(id))
  id
}

// A listing is in one case at a time, so its fate always says which case is deciding it.
fn require_unclaimed(state: State, line: Line) {
  ids: List<(Text, Text)> = [("store", line.store), ("product", line.product)]
  listing = state.listings.get(line.key()) else {
    refusal = error.new(422, "the store doesn't list this product", code: "not_listed")
    fail refusals.about(refusal, ids)
  }

  if listing.fate.case_id() is some(other) {
    refusal = error.conflict("another case has this product in this store", code: "in_another_case")
    fail refusals.about(refusal, ids + [("case", other)])
  }
}

pub fn withdraw(edit state: State, tx: Tx, id: Str, comment: Comment) {
  var case = error.found(state.cases.get(id))
  access.require_author_or_admin(tx, case)
  require_next(case, :withdrawn)
  case.history.push(event(tx, :withdrawn, comment))
  move_to(edit state, id, case, :withdrawn)
}

fn event(tx: Tx, action: Action, comment: Comment) -> Event {
  Event { at: tx.now, by: tx.user_id, action, comment }
}

fn require_next(case: Case, stage: Stage) {
  if not cases.may_follow(case.stage, stage) {
    fail error.conflict("the case's stage is {case.stage}", code: "wrong_stage")
  }
}

// Saves the case at a new stage, and gives its listings the fate that goes with that.
fn move_to(edit state: State, id: Str, take case: Case, stage: Stage) {
  set_fates(edit state, case.proposal.lines, stage.fate(id))
  state.cases.put(id, Case { ..case, stage })
}

fn set_fates(edit state: State, lines: [Line], fate: Fate) {
  for line in lines {
    is_listed = state.listings.update(line.key(), listing => { listing.fate = fate })
    if not is_listed { panic("a listing is never deleted") }
  }
}

// The steps in a case's life. Each runs inside one change to the store, so one that fails partway
// saves nothing.
import error
import json { Json }
import time
import server/saved_state { Tx }
import ./access
import ./amendments { Amendment }
import ./cases { Action, Case, Comment, Event, has_line, Line, Proposal, Review, Stage }
import ./catalog { Fate, Listing }
import ./essentials
import ./people { Job, Role }
import ./refills { RefillGap }
import ./refusals
import ./reliance
import ./reviewers
import ./rules { is_step, may_edit_reviews }
import ./state { State }

// Returns the new case's id.
pub fn propose(edit state: State, edit tx: Tx, proposal: Proposal) -> Text {
  access.require_role(state, tx, :planner)
  if Set.of(proposal.lines).size != proposal.lines.size {
    fail error.new(422, "a line is given twice", code: "repeated_line")
  }

  for line in proposal.lines { require_unclaimed(state, line) }

  id = tx.new_id()
  line_areas = reviewers.areas_of(state, proposal.lines)
  reviews = reviewers.needed(line_areas)
  history: List<Event> = [event(tx, :proposed, "")]
  state.cases.insert(id, Case { proposal, author: tx.user_id, stage: :in_review, reviews, history })
  state.line_areas.put(id, line_areas)
  set_fates(edit state, proposal.lines, :staying, :proposed(id))
  id
}

// A listing is in one case at a time, so its fate always says which case is deciding it.
fn require_unclaimed(state: State, line: Line) {
  ids: List<(Text, Text)> = [("store", line.store), ("product", line.product)]
  listing = state.listings.get(line.key()) else {
    refusal = error.new(422, "the store doesn't list this product", code: "not_listed")
    fail refusals.about(refusal, ids)
  }

  if listing.fate.case_id() is some(other) {
    refusal = error.conflict("another case has this product in this store", code: "in_another_case")
    fail refusals.about(refusal, ids + [("case", other)])
  }
}

pub fn amend(edit state: State, tx: Tx, id: Str, amendment: Amendment) {
  // The case has just the lines that were asked for, and is at the stage that it was at.
  claim if succeeds {
    (old state).cases.row(id) is some(earlier)
      and state.cases.row(id) is some(saved)
      and saved.stage == earlier.stage
      and every line: Line {
        saved.proposal.lines.has(line)
          == (amendment.add.has(line)
            or (earlier.proposal.lines.has(line)
              and not any it in amendment.take_out { it.matches(line) }))
      }
  }

  // It never leaves a case in review with no approval to wait for.
  claim if succeeds and state.cases.row(id) is some(saved) and saved.stage is :in_review {
    not saved.has_every_approval()
  }

  // Whoever adds a line or changes the days is recorded as a planner, and so can never approve it.
  claim if succeeds
      and (old state).cases.row(id) is some(earlier)
      and state.cases.row(id) is some(saved) {
    saved.amenders.has((tx.user_id, Role.planner))
      or (amendment.add.is_empty()
        and saved.proposal.sell_down_days == earlier.proposal.sell_down_days)
  }

  was = error.found(state.cases.get(id))
  revision = amendment.revision_of(was.proposal)
  known_areas = reviewers.areas_of(state, was.proposal.lines, state.areas_in(id))
  has_new_days = revision.sell_down_days != was.proposal.sell_down_days
  only_takes_out = revision.added.is_empty() and not has_new_days
  taken_from = revision.taken_out.map(line => known_areas[line])
  role = access.amending_role(state, tx, was, taken_from, only_takes_out)
  if was.stage is not :in_review and not (was.stage.is_under_way() and only_takes_out) {
    fail refusals.wrong_stage(was.stage)
  }

  amendment.require_fits(was.proposal.lines)
  for line in revision.added { require_unclaimed(state, line) }

  proposal = amendments.revised(was.proposal, revision)
  line_areas = reviewers.areas_of(state, proposal.lines, known_areas)
  var case = Case { ..was, proposal, revision: was.revision + 1 }
  case.history.push(Event { ..event(tx, :amended, amendment.comment), revision: case.revision })
  case.amenders.add((tx.user_id, role))
  if case.stage is :in_review {
    case.reviews = reviewers.after_amendment(was.reviews, line_areas, revision.added, has_new_days)
    standing = Set.of(case.reviews)
    case.cleared_approvals.extend(
      was.reviews.filter(it => it.approved_by is not none and not standing.has(it))
    )
  }

  if was.revision == 1 { state.revisions.insert((id, 1), was.proposal.as_revision()) }
  state.revisions.insert((id, case.revision), revision)
  state.line_areas.put(id, line_areas)
  set_fates(edit state, revision.taken_out, case.stage.fate(id), :staying)
  set_fates(edit state, revision.added, :staying, case.stage.fate(id))
  state.cases.put(id, case)
}

pub data Approval { comment: Comment = "", accept_refill_gaps: Bool = false, revision: Int = 1 }
pub Approval is Json

// Gives each of the case's reviews that is this manager's to give. The last one approves the case.
pub fn approve(edit state: State, tx: Tx, id: Str, approval: Approval) {
  // A store that had a live product for an essential need still has one.
  claim if succeeds { essentials.stay_met(old state, state) }

  // A manager only approves the revision that they named, and never beside an approved rival. If
  // they haven't accepted the loss of a refill, they don't approve one.
  claim if succeeds {
    (old state).cases.row(id) is some(was)
      and was.revision == approval.revision
      and not reliance.has_approved_rival(old state, id, was.proposal.lines)
      and (approval.accept_refill_gaps
        or refills.has_no_gaps(old state, id, was, time.date(tx.now)))
  }

  // A case leaves review only with every approval, and the cases that conflict with it lose theirs.
  claim if succeeds and state.cases.row(id) is some(saved) and saved.stage is not :in_review {
    every review in saved.reviews { review.approved_by is not none }
  }

  claim if succeeds and state.cases.row(id) is some(saved) and saved.stage is :approved {
    every other: Text {
      if other != id and conflicts_with(old state, id, saved, time.date(tx.now), other) {
        has_no_approvals(state, other)
      }
    }
  }

  // This one is only for the proofs of the store's rules.
  claim if succeeds { suits_the_rules(old state, state, tx, id) }

  var case = error.found(state.cases.get(id))
  job = access.approver_of(state, tx, case)
  require_next(case, :approved)
  if approval.revision != case.revision {
    fail error.conflict("the case is at revision {case.revision}", code: "stale_revision")
  }

  if not case.reviews.any(review => is_owed(job, review)) {
    fail error.conflict("your part of this case is already approved", code: "already_approved")
  }

  require_essentials_kept(state, id, case.proposal.lines)
  today = time.date(tx.now)
  rivals = rivals_in_review(state, id, case, today)
  gaps = refills.gaps(state, id, case.proposal.lines, today)
  if gaps.first() is some(gap) {
    if not approval.accept_refill_gaps { fail refill_refusal(gap, "approve") }
    case.history.push(event(tx, :accepted_refill_gaps, ""))
  }

  for edit review in case.reviews {
    if is_owed(job, review) { review.approved_by = tx.user_id }
  }

  case.history.push(event(tx, :approved, approval.comment))
  if case.has_every_approval() {
    refills.accept(edit case.accepted_gaps, gaps)
    spec before = state
    reset_approvals(edit state, tx, rivals, id)
    proof refills.stay_accepted(before, state, id, case, today)
    go_ahead(edit state, id, case)

    // Its own products leaving opens no gap that it didn't have.
    prove state.cases.row(id) is some(saved) and refills.are_all_accepted(state, id, saved, today)
  } else {
    state.cases.put(id, case)
  }
}

// Saves a case that has just won its last approval.
fn go_ahead(edit state: State, id: Str, take case: Case) {
  require case.stage is :in_review
  proved require essentials.are_covered(state, id, case.proposal.lines)
  proved require not reliance.has_approved_rival(state, id, case.proposal.lines)
  claim essentials.are_covered(state, id, (old case).proposal.lines)
  claim not reliance.has_approved_rival(state, id, (old case).proposal.lines)

  spec before = state
  spec lines = case.proposal.lines
  move_to(edit state, id, case, :approved)
  prove every other: Text {
    if reliance.are_rivals(state, lines, other) { reliance.are_rivals(before, lines, other) }
  } by {
    reliance.own_fates_are_ignored(before, state, lines, other)
  }
}

// The two are rivals, or `other` would be left with all of a store's live products for an essential
// need or a device.
spec fn conflicts_with(state: State, id: Str, case: Case, today: time.Date, other: Str) -> Bool {
  reliance.are_rivals(state, case.proposal.lines, other)
    or reliance.shares_a_purpose(state, id, case.proposal.lines, today, other)
}

spec fn has_no_approvals(state: State, id: Str) -> Bool {
  state.cases.row(id) is some(case) and every review in case.reviews { review.approved_by is none }
}

// What the proofs of the store's rules need to know about an approval of the case `id`.
spec fn suits_the_rules(before: State, after: State, tx: Tx, id: Str) -> Bool {
  only_takes_steps(before, after, tx.user_id)
    and (every key: Text { key == id or is_untouched_or_in_review(before, after, key) })
    and if after.cases.row(id) is some(saved) and saved.stage is :approved {
      essentials.are_covered(after, id, saved.proposal.lines)
        and not reliance.has_approved_rival(after, id, saved.proposal.lines)
        and refills.are_all_accepted(after, id, saved, time.date(tx.now))
    }
}

// Each case that has changed has taken a step, and gained no approval but the caller's own.
spec fn only_takes_steps(before: State, after: State, caller: Str) -> Bool {
  every key: Text {
    identical(after.cases.row(key), before.cases.row(key))
      or (is_step(before.cases.row(key), after.cases.row(key))
        and before.cases.row(key) is some(was)
        and after.cases.row(key) is some(saved)
        and may_edit_reviews(before, caller, was, saved.reviews))
  }
}

spec fn is_untouched_or_in_review(before: State, after: State, id: Str) -> Bool {
  identical(after.cases.row(id), before.cases.row(id))
    or after.cases.row(id)?.stage is some(:in_review)
}

fn require_essentials_kept(state: State, id: Str, lines: [Line]) {
  claim if succeeds { essentials.are_covered(state, id, lines) }

  if essentials.gaps(state, id, lines).first() is some(gap) {
    refusal =
      error.conflict("a store would have no product for an essential need", code: "essential_need")
    fail refusals.about(refusal, [("store", gap.store), ("need", gap.need)])
  }
}

// Returns the cases that conflict with this one. Fails if one of them is already approved.
fn rivals_in_review(state: State, id: Str, case: Case, today: time.Date) -> List<Text> {
  require case.stage is :in_review
  claim if succeeds {
    not reliance.has_approved_rival(state, id, case.proposal.lines)
  }

  claim if succeeds {
    every other: Text {
      if conflicts_with(state, id, case, today, other) { result.has(other) }
    }
  }

  rivals = reliance.links(state, id, case, today).conflicts()
  for rival in rivals {
    if state.cases.read(rival, it => it.stage) != :in_review {
      refusal = error.conflict(
        "this case and an approved one each rely on the other's product staying",
        code: "mutual_reliance",
      )
      fail refusals.about(refusal, [("case", rival)])
    }
  }

  rivals
}

// The rivals' managers approved them on the strength of a product that is now leaving.
fn reset_approvals(edit state: State, tx: Tx, rivals: [Text], winner: Str) {
  claim every rival in rivals { has_no_approvals(state, rival) }
  claim identical(state, State { ..old state, cases: state.cases })
  claim only_takes_steps(old state, state, tx.user_id)
  claim every key: Text { is_untouched_or_in_review(old state, state, key) }

  for rival in rivals {
    var case = state.cases.get(rival) else panic("a case is never deleted")
    if case.stage is not :in_review { panic("a rival that is past review stops the approval") }
    if case.reviews.all(review => review.approved_by is none) { continue }
    case.cleared_approvals.extend(case.reviews.filter(review => review.approved_by is not none))
    for edit review in case.reviews { review.approved_by = none }
    case.history.push(event(tx, :reset_approvals, "It conflicts with the approved case {winner}."))
    state.cases.put(rival, case)
  }
}

fn refill_refusal(gap: RefillGap, verb: Literal) -> error.Error {
  refusal = error.conflict(
    "a refill is still needed: send accept_refill_gaps to {verb} anyway",
    code: "refill_needed",
  )
  refusals.about(refusal, [("store", gap.store), ("refill", gap.refill), ("device", gap.device)])
}

fn is_owed(job: Job, review: Review) -> Bool {
  review.approved_by is none and access.gives_review(job, review)
}

pub fn reject(edit state: State, tx: Tx, id: Str, comment: Comment) {
  var case = error.found(state.cases.get(id))
  _ = access.reviewer_of(state, tx, case)
  require_next(case, :rejected)
  case.history.push(event(tx, :rejected, comment))
  move_to(edit state, id, case, :rejected)
}

pub fn withdraw(edit state: State, tx: Tx, id: Str, comment: Comment) {
  var case = error.found(state.cases.get(id))
  access.require_author_or_admin(tx, case)
  require_next(case, :withdrawn)
  case.history.push(event(tx, :withdrawn, comment))
  move_to(edit state, id, case, :withdrawn)
}

pub fn hand_over(edit state: State, tx: Tx, id: Str, to: Text, comment: Comment) {
  // The case goes to the planner who was named, and nothing else is touched.
  claim if succeeds {
    state.cases.row(id)?.author == to and state.jobs.row(to)?.role == :planner
  }

  claim identical(state, State { ..old state, cases: state.cases })
  claim state.cases.differs_only_at((old state).cases, id)

  var case = error.found(state.cases.get(id))
  access.require_author_or_admin(tx, case)
  if not case.stage.is_open() { fail refusals.wrong_stage(case.stage) }
  if not access.is_active_planner(state, tx, to) {
    fail error.new(422, "a case can only go to an active planner", code: "not_a_planner")
  }

  if to == case.author {
    fail error.new(422, "that planner is already its author", code: "no_change")
  }

  if case.reviews.any(review => review.approved_by == to) {
    fail error.new(422, "that planner's approval stands on this case", code: "has_approved")
  }

  case.author = to
  case.history.push(Event { ..event(tx, :handed_over, comment), to })
  state.cases.put(id, case)
}

// The two steps between approval and removal, which differ only in what they record.
pub table WindDown | stage: Stage    | action: Action {
  stop_orders      | :orders_stopped | :stopped_orders
  begin_sell_down  | :selling_down   | :began_sell_down
}

pub data GoAhead { comment: Comment = "", accept_refill_gaps: Bool = false }
pub GoAhead is Json

pub fn wind_down(edit state: State, tx: Tx, id: Str, step: WindDown, asked: GoAhead) {
  var case = case_to_advance(state, tx, id, step.stage, asked.accept_refill_gaps)
  case.history.push(event(tx, step.action, asked.comment))
  move_to(edit state, id, case, step.stage)
}

pub data Removal {
  comment: Comment = "",
  accept_refill_gaps: Bool = false,
  write_off_stock: Bool = false,
}

pub Removal is Json

pub fn remove(edit state: State, tx: Tx, id: Str, removal: Removal) {
  var case = case_to_advance(state, tx, id, :removed, removal.accept_refill_gaps)
  spec before = state
  for line in case.proposal.lines {
    // Only this case's own stock is written off, so its accepted gaps are still all that it has.
    invariant refills.opens_no_gap(before, state, id)

    // Writing off the stock of a product that stays could leave a need or a device with nothing.
    var listing = state.listing(line)
    if listing.fate is not :leaving(_) { panic("a listing's fate follows its case's stage") }
    if listing.stock > 0 and not removal.write_off_stock {
      refusal =
        error.conflict("stock is left: send write_off_stock to remove it", code: "stock_left")
      fail refusals.about(refusal, [("store", line.store), ("product", line.product)])
    }

    case.written_off_units += listing.stock
    listing.stock = 0
    state.listings.put(line.key(), listing)
  }

  proof refills.stay_accepted(before, state, id, case, time.date(tx.now))
  case.history.push(event(tx, :removed, removal.comment))
  move_to(edit state, id, case, :removed)
}

// The catalog may have changed since the case was approved, so each step checks essentials and
// refills again.
fn case_to_advance(state: State, tx: Tx, id: Str, stage: Stage, accepts_refill_gaps: Bool) -> Case {
  claim if succeeds {
    refills.are_all_accepted(state, id, result, time.date(tx.now))
  }

  // A step accepts no gap unless it's asked to.
  claim if succeeds and not accepts_refill_gaps {
    state.cases.row(id)?.accepted_gaps == result.accepted_gaps
  }

  var case = error.found(state.cases.get(id))
  access.require_role(state, tx, :supply_manager)
  access.require_no_other_role(tx, case, :supply_manager, :carry_out)
  require_next(case, stage)
  require_essentials_kept(state, id, case.proposal.lines)
  gaps = refills.new_gaps(state, id, case, time.date(tx.now))
  if gaps.first() is some(gap) {
    if not accepts_refill_gaps { fail refill_refusal(gap, "go on") }
    access.require_not_own_proposal(tx, case)
    case.history.push(event(tx, :accepted_refill_gaps, ""))
    refills.accept(edit case.accepted_gaps, gaps)
  }

  case
}

fn event(tx: Tx, action: Action, comment: Comment) -> Event {
  Event { at: tx.now, by: tx.user_id, action, comment }
}

fn require_next(case: Case, stage: Stage) {
  if not cases.may_follow(case.stage, stage) { fail refusals.wrong_stage(case.stage) }
}

// Saves the case at a new stage, and gives its listings the fate that goes with that.
fn move_to(edit state: State, id: Str, take case: Case, stage: Stage) {
  claim identical(state, State { ..old state, listings: state.listings, cases: state.cases })
  claim identical(state.cases.row(id), some(Case { ..old case, stage }))
  claim state.cases.differs_only_at((old state).cases, id)
  claim every store: Text, product: Text {
    state.listings.row((store, product)) == (old state).listings.row((store, product))
      or ((old state).listings.row((store, product))?.fate == (old case).stage.fate(id)
        and has_line((old case).proposal.lines, store, product))
  }

  claim every today: time.Date {
    if (old case).stage is not :rejected | :withdrawn
        and refills.are_all_accepted(old state, id, old case, today) {
      refills.are_all_accepted(state, id, old case, today)
    }
  }

  set_fates(edit state, case.proposal.lines, case.stage.fate(id), stage.fate(id))
  state.cases.put(id, Case { ..case, stage })
}

fn set_fates(edit state: State, lines: [Line], from: Fate, to: Fate) {
  claim identical(state, State { ..old state, listings: state.listings })
  claim every key: (Text, Text) {
    state.listings.row(key) == (old state).listings.row(key)
      or ((old state).listings.row(key)?.fate == from and lines.any(line => line.key() == key))
  }

  claim every key: (Text, Text) {
    state.listings.row(key)?.last_sold == (old state).listings.row(key)?.last_sold
      and state.listings.row(key)?.yearly_units == (old state).listings.row(key)?.yearly_units
  }

  for line in lines {
    listing = state.listing(line)
    if listing.fate != from { panic("a listing's fate follows its case's stage") }
    state.listings.put(line.key(), Listing { ..listing, fate: to })
  }
}

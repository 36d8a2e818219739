// The rules that every change to the stored data has to follow, by subject. `State.rules` calls
// each group, and a change that breaks a rule saves nothing. A rule with `proved require` is also
// proved for every route.
import time
import server/saved_state { Tx }
import ./access
import ./cases { Case, CaseAreas, LineAreas, may_follow, Review }
import ./catalog { Fate }
import ./essentials
import ./refills
import ./reliance
import ./state { admin_role, State }

pub fn on_jobs_and_catalog(before: State, after: State, edit tx: Tx) {
  State { jobs, stores, needs, products, shares, listings, .. } = after

  only_admins = jobs.all_changes(before.jobs, (_, _, _) => tx.role >= admin_role)
  tx.guard_rule("only an admin gives out jobs", only_admins)

  is_steward = before.jobs.get(tx.user_id)?.role == :steward
  only_stewards = stores.all_changes(before.stores, (id, _, _) => is_steward and stores.has(id))
    and needs.all_changes(before.needs, (id, _, _) => is_steward and needs.has(id))
    and products.all_changes(before.products, (id, _, _) => is_steward and products.has(id))
    and shares.all_changes(before.shares, (id, _, _) => is_steward and shares.has(id))
  tx.guard_rule("only a steward edits the catalog, and nothing in it is deleted", only_stewards)

  listings_are_known = listings.all_changes(before.listings, (key, _, _) => {
    listings.has(key) and stores.has(key.0) and products.has(key.1)
  })

  tx.guard_rule("a listing has a store and a product, and is never deleted", listings_are_known)
}

// These are the only three ways in which a case may change.
pub fn stages_are_in_order(before: State, after: State) -> Bool {
  after.cases.all_changes(before.cases, (_, earlier, later) => {
    is_step(earlier, later) or is_amendment(earlier, later) or is_hand_over(earlier, later)
  })
}

// A case starts in review and is never deleted. A step leaves what's proposed as it is, and a
// closed case takes none.
pub fn is_step(earlier: Case?, later: Case?) -> Bool {
  case = later else return false
  was = earlier else return case.stage is :in_review
  was.proposal == case.proposal
    and was.author == case.author
    and was.revision == case.revision
    and (may_follow(was.stage, case.stage)
      or (was.stage is :in_review and case.stage is :in_review))
}

// An amendment makes the next revision, and neither moves the case on nor accepts a gap.
pub fn is_amendment(earlier: Case?, later: Case?) -> Bool {
  (some(was), some(case)) = (earlier, later) else return false
  was.revision < case.revision
    and case.revision - 1 == was.revision
    and was.stage == case.stage
    and was.author == case.author
    and was.proposal.title == case.proposal.title
    and was.accepted_gaps == case.accepted_gaps
    and match case.stage {
      :in_review => true
      :approved | :orders_stopped | :selling_down => only_loses_lines(was, case)
      :removed | :rejected | :withdrawn => false
    }
}

// A hand-over changes only the author and the history, and only of an open case.
pub fn is_hand_over(earlier: Case?, later: Case?) -> Bool {
  (some(was), some(case)) = (earlier, later) else return false
  was.author != case.author
    and was.stage is not :removed | :rejected | :withdrawn
    and case == Case { ..was, author: case.author, history: case.history }
}

fn only_loses_lines(was: Case, case: Case) -> Bool {
  had = Set.of(was.proposal.lines)
  case.proposal.lines.all(line => had.has(line))
    and case.proposal.sell_down_days == was.proposal.sell_down_days
    and case.reviews == was.reviews
}

pub fn on_history(before: State, after: State, edit tx: Tx) {
  // The rules on approvals and refill gaps read these records, to tell whose proposal a case is.
  records_only_grow = after.cases.all_changes(before.cases, (_, earlier, later) => {
    case = later else return true
    was = earlier else return case.author == tx.user_id and case.was_proposed_by(tx.user_id)
    case.history.first_items(was.history.size) == was.history
      and case.amenders.has_all(was.amenders)
  })

  kept_records_only_grow = tx.keeps_rule(
    "a case records who proposed it, and never forgets who did what",
    records_only_grow,
  )
  proved require kept_records_only_grow

  revisions_are_fixed = after.revisions.all_old_rows(before.revisions, _ => false)
  tx.guard_rule("a revision never changes", revisions_are_fixed)
}

pub fn on_hand_overs(before: State, after: State, edit tx: Tx) {
  handed_by_author_or_admin = after.cases.all_changes(before.cases, (_, earlier, later) => {
    (some(was), some(case)) = (earlier, later) else return true
    was.author == case.author
      or ((tx.user_id == was.author or tx.role >= admin_role)
        and shows_hand_over(was, case, tx.user_id))
  })

  kept_handed_by_author_or_admin = tx.keeps_rule(
    "only its author or an admin hands a case over, and its history shows it",
    handed_by_author_or_admin,
  )
  proved require kept_handed_by_author_or_admin

  not_handed_to_approver = after.cases.all_changes(before.cases, (_, earlier, later) => {
    (some(was), some(case)) = (earlier, later) else return true
    was.author == case.author or case.reviews.all(review => review.approved_by != case.author)
  })

  kept_not_handed_to_approver = tx.keeps_rule(
    "no case is handed to someone whose approval stands on it",
    not_handed_to_approver,
  )
  proved require kept_not_handed_to_approver
}

fn shows_hand_over(was: Case, case: Case, caller: Str) -> Bool {
  case.history.size == was.history.size + 1
    and case.history.last() is some(event)
    and event.action is :handed_over
    and event.by == caller
    and event.to == case.author
}

// Which reviews a case asks for, when it's proposed and when it's amended.
pub fn on_needed_reviews(before: State, after: State, edit tx: Tx) {
  new_case_asks_everyone = after.cases.all_changes(before.cases, (id, earlier, later) => {
    case = later else return true
    earlier is not none or asks_every_manager(after, case, after.areas_in(id))
  })

  kept_new_case_asks_everyone = tx.keeps_rule(
    "a new case asks for a review of supply, and of each category and region",
    new_case_asks_everyone,
  )
  proved require kept_new_case_asks_everyone

  areas_are_fixed = after.cases.all_changes(before.cases, (id, earlier, later) => {
    (some(was), some(case)) = (earlier, later) else return true
    was.revision == case.revision
      or keeps_areas(after, was, before.areas_in(id), case, after.areas_in(id))
  })
    and after.line_areas.all_changes(before.line_areas, (id, _, _) => {
      before.cases.read(id, case => case.revision) != after.cases.read(id, case => case.revision)
    })

  kept_areas_are_fixed =
    tx.keeps_rule("a line keeps the areas that it had on joining", areas_are_fixed)
  proved require kept_areas_are_fixed

  amendment_asks_again = after.cases.all_changes(before.cases, (id, earlier, later) => {
    (some(was), some(case)) = (earlier, later) else return true
    was.revision == case.revision
      or case.stage is not :in_review
      or has_each_line_reviewed(was, case, after.areas_in(id))
  })

  kept_amendment_asks_again = tx.keeps_rule(
    "an amended case asks for each line's reviews, and afresh for a new line",
    amendment_asks_again,
  )
  proved require kept_amendment_asks_again
}

pub fn asks_every_manager(state: State, case: Case, line_areas: CaseAreas) -> Bool {
  asked = Set.of(case.reviews)
  asked.has(Review { role: :supply_manager }) and case.proposal.lines.all(line => {
    state.products.read(line.product, it => it.category) is some(category)
      and asked.has(Review { role: :category_manager, area: category })
      and state.stores.get(line.store) is some(place)
      and asked.has(Review { role: :regional_manager, area: place.region })
      and line_areas.get(line) == LineAreas { category, region: place.region }
  })
}

// A line takes today's areas if it's new to the case, or was saved without any.
pub fn keeps_areas(
  state: State,
  was: Case,
  old_areas: CaseAreas,
  case: Case,
  line_areas: CaseAreas,
) -> Bool {
  had = Set.of(was.proposal.lines)
  case.proposal.lines.all(line => {
    known = if had.has(line) { old_areas.get(line) } else { none }
    line_areas.get(line) == (known else state.areas_today(line))
  })
}

// No approval from before a line joined can count for it, since its own reviews are all still owed.
pub fn has_each_line_reviewed(was: Case, case: Case, line_areas: CaseAreas) -> Bool {
  claim result == every line in case.proposal.lines {
    line_areas.get(line) is some(areas) and every review: Review {
      if areas.reviews().has(review) {
        case.reviews.any(it => it.unapproved() == review)
          and (was.proposal.lines.has(line) or case.reviews.has(review))
      }
    }
  }

  had = Set.of(was.proposal.lines)
  asked = Set.of(case.reviews.map(review => review.unapproved()))
  owed = Set.of(case.reviews.filter(review => review.approved_by is none))
  case.proposal.lines.all(line => {
    line_areas.get(line) is some(areas)
      and areas.reviews().all(review => asked.has(review) and (had.has(line) or owed.has(review)))
  })
}

// Who may approve a case, and what has to be true when it wins its last approval.
pub fn on_approvals(before: State, after: State, edit tx: Tx) {
  approved_by_own_managers = after.cases.all_changes(before.cases, (_, earlier, later) => {
    case = later else return true
    was = earlier else return case.reviews.all(review => review.approved_by is none)
    if was.revision != case.revision { return gives_no_approval(was.reviews, case.reviews) }
    may_edit_reviews(before, tx.user_id, was, case.reviews)
  })

  kept_approved_by_own_managers = tx.keeps_rule(
    "only a review's own manager approves it, and never its author or another who wrote it",
    approved_by_own_managers,
  )
  proved require kept_approved_by_own_managers

  no_approval_missing = after.cases.all_changes(before.cases, (_, earlier, later) => {
    case = later else return true
    not is_newly_approved(earlier, case)
      or case.reviews.all(review => review.approved_by is not none)
  })

  kept_no_approval_missing = tx.keeps_rule("a case needs every approval", no_approval_missing)
  proved require kept_no_approval_missing

  no_essential_gap = after.cases.all_changes(before.cases, (id, earlier, later) => {
    case = later else return true
    not is_newly_approved(earlier, case)
      or essentials.gaps(after, id, case.proposal.lines).is_empty()
  })

  kept_no_essential_gap = tx.keeps_rule(
    "no approval takes a store's last product for an essential need",
    no_essential_gap,
  )
  proved require kept_no_essential_gap

  no_approved_rival = after.cases.all_changes(before.cases, (id, earlier, later) => {
    case = later else return true
    not is_newly_approved(earlier, case)
      or reliance.is_free_of_approved_rivals(after, id, case.proposal.lines)
  })

  kept_no_approved_rival = tx.keeps_rule(
    "no case is approved while it and an approved one rely on each other",
    no_approved_rival,
  )
  proved require kept_no_approved_rival
}

// Whether this change has approved the case, or taken it a step on toward removal. Gaps and rivals
// hold up only such a change. A case that stays at one of those stages keeps its reviews, and can
// only lose lines.
fn has_just_moved_on(earlier: Case?, case: Case) -> Bool {
  case.stage.has_gone_ahead() and earlier?.stage != case.stage
}

fn is_newly_approved(earlier: Case?, case: Case) -> Bool {
  case.stage is :approved and has_just_moved_on(earlier, case)
}

pub fn gives_no_approval(earlier: [Review], later: [Review]) -> Bool {
  given = Set.of(earlier)
  later.all(review => review.approved_by is none or given.has(review))
}

// A step never changes which reviews a case needs. An approval may be cleared, or given by the
// caller if it's theirs to give.
pub fn may_edit_reviews(state: State, caller: Str, case: Case, reviews: [Review]) -> Bool {
  is_own = case.is_proposal_of(caller)
  case.reviews.size == reviews.size and every at in 0..reviews.size {
    may_edit_review(state, caller, is_own, case.reviews[at], reviews[at])
  }
}

pub fn may_edit_review(
  state: State,
  caller: Str,
  is_own: Bool,
  was: Review,
  review: Review,
) -> Bool {
  is_callers = review.approved_by == caller
    and not is_own
    and state.jobs.get(caller) is some(job)
    and access.gives_review(job, review)
  (was.role, was.area) == (review.role, review.area)
    and (review.approved_by is none or review.approved_by == was.approved_by or is_callers)
}

pub fn on_refill_gaps(before: State, after: State, edit tx: Tx) {
  no_unaccepted_gap = after.cases.all_changes(before.cases, (id, earlier, later) => {
    case = later else return true
    not has_just_moved_on(earlier, case)
      or refills.new_gaps(after, id, case, time.date(tx.now)).is_empty()
  })

  kept_no_unaccepted_gap = tx.keeps_rule(
    "no case is approved or carried out with a refill gap that it hasn't accepted",
    no_unaccepted_gap,
  )
  proved require kept_no_unaccepted_gap

  accepted_by_its_manager = after.cases.all_changes(before.cases, (_, earlier, later) => {
    case = later else return true
    was = earlier else return case.accepted_gaps.is_empty()
    was.accepted_gaps == case.accepted_gaps
      or (case.stage.has_gone_ahead() and is_manager_of(before, tx.user_id, case))
  })

  tx.guard_rule(
    "only a case's manager accepts a refill gap, as it goes ahead",
    accepted_by_its_manager,
  )

  not_in_own_proposal = after.cases.all_changes(before.cases, (_, earlier, later) => {
    (some(was), some(case)) = (earlier, later) else return true
    was.accepted_gaps == case.accepted_gaps or not was.is_proposal_of(tx.user_id)
  })

  kept_not_in_own_proposal =
    tx.keeps_rule("nobody accepts a refill gap in their own proposal", not_in_own_proposal)
  proved require kept_not_in_own_proposal
}

fn is_manager_of(state: State, caller: Str, case: Case) -> Bool {
  caller != case.author
    and state.jobs.get(caller) is some(job)
    and case.reviews.any(review => access.gives_review(job, review))
}

// Both the cases and the listings say what is leaving, so a change to either has to agree with the
// other.
pub fn on_fates(before: State, after: State, edit tx: Tx) {
  var moves = Moves {}
  cases_agree = after.cases.all_changes(before.cases, (id, earlier, later) => {
    case = later else return false
    if earlier?.stage == case.stage and earlier?.revision == case.revision { return true }
    moves.add(earlier, case)
    case.proposal.lines.all(line => after.listings.get(line.key())?.fate == case.stage.fate(id))
  })

  listings_agree = after.listings.all_changes(before.listings, (key, earlier, later) => {
    (was, fate) = (earlier?.fate else :staying, later?.fate else :staying)
    was == fate
      or moves.released.has(key)
      or (moves.held.has(key) and case_gives(after, was.case_id(), fate))
  })

  are_back_on_sale = moves.released.all(key => after.listings.get(key)?.fate == :staying)
  fates_match = cases_agree and listings_agree and are_back_on_sale
  tx.guard_rule("a listing's fate follows its case's stage", fates_match)
}

// The listings whose fates a change may alter. Each is `held` by a case with a new stage or
// revision, or was `released` from one by an amendment.
data Moves { held: Set<(Text, Text)> = Set(), released: Set<(Text, Text)> = Set() }

// `all_changes` looks twice at a case that breaks its rule, and adding one again changes nothing.
fn Moves.add(edit self, earlier: Case?, case: Case) {
  @held.extend(case.proposal.lines.map(line => line.key()))
  if earlier is some(was) and was.revision != case.revision {
    kept = Set.of(case.proposal.lines)
    @released.extend(was.proposal.lines.filter(it => not kept.has(it)).map(it => it.key()))
  }
}

// Whether this case, if there is one, is at a stage that gives its listings this fate.
fn case_gives(state: State, case_id: Text?, fate: Fate) -> Bool {
  id = case_id else return true
  state.cases.read(id, case => case.stage.fate(id)) == fate
}

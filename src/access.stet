// Who may do what. Everyone who is signed in works for the retailer, and may read its data.
import error
import server/saved_state { Tx }
import ./cases { Case, LineAreas, Review }
import ./people { Job, Role }
import ./state { admin_role, State }

// The job of whoever makes this change. An admin has none, unless they've been given one.
pub fn job_of(state: State, tx: Tx) -> Job {
  state.jobs.get(tx.user_id) else fail error.forbidden("you have no job here", code: "wrong_role")
}

pub fn require_role(state: State, tx: Tx, role: Role) {
  if job_of(state, tx).role != role {
    fail error.forbidden("only a {role} may do this", code: "wrong_role")
  }
}

// An admin may step in, so that a case isn't stuck once its author has left.
pub fn require_author_or_admin(tx: Tx, case: Case) {
  if tx.user_id != case.author and tx.role < admin_role {
    fail error.forbidden("only the case's author or an admin may do this", code: "not_author")
  }
}

// A disabled account keeps its job, but can't do it.
pub fn is_active_planner(state: State, tx: Tx, id: Str) -> Bool {
  state.jobs.get(id)?.role == :planner and tx.members.get(id)?.disabled == false
}

pub fn gives_review(job: Job, review: Review) -> Bool {
  claim if result { job.role == review.role }
  claim if result and review.area is some(area) { job.areas.has(area) }

  job.role == review.role and (if review.area is some(area) { job.areas.has(area) } else { true })
}

// Returns the job of a manager who may review this case.
pub fn reviewer_of(state: State, tx: Tx, case: Case) -> Job {
  claim if succeeds { tx.user_id != case.author }

  job = job_of(state, tx)
  if not case.reviews.any(review => gives_review(job, review)) {
    fail error.forbidden("this case doesn't need your review", code: "not_a_reviewer")
  }

  require_no_other_role(tx, case, job.role, :review)
  job
}

pub fn approver_of(state: State, tx: Tx, case: Case) -> Job {
  claim if succeeds { not case.is_proposal_of(tx.user_id) }

  job = reviewer_of(state, tx, case)
  require_not_own_proposal(tx, case)
  job
}

// Giving a case to another author doesn't free those who wrote it to approve it, or to accept its
// refill gaps.
pub fn require_not_own_proposal(tx: Tx, case: Case) {
  if case.is_proposal_of(tx.user_id) { fail two_roles() }
}

// Returns the role in which the caller may make an amendment. `taken_out` has the areas of each
// line that it takes out.
pub fn amending_role(
  state: State,
  tx: Tx,
  case: Case,
  taken_out: [LineAreas],
  only_takes_out: Bool,
) -> Role {
  // Anyone but the author, as a planner, only takes out lines that are theirs to review.
  claim if succeeds {
    state.jobs.row(tx.user_id) is some(held)
      and ((held.role is :planner and tx.user_id == case.author)
        or (only_takes_out and every it in taken_out {
          held.role is :supply_manager
            or (held.role is :category_manager and held.areas.has(it.category))
            or (held.role is :regional_manager and held.areas.has(it.region))
        }))
  }

  claim if succeeds and not only_takes_out { result is :planner }

  job = state.jobs.get(tx.user_id) else fail not_allowed()
  if job.role is :planner and tx.user_id == case.author { return :planner }
  if not case.reviews.any(review => gives_review(job, review)) { fail not_allowed() }
  require_no_other_role(tx, case, job.role, :amend)
  are_theirs = taken_out.all(areas => areas.reviews().any(review => gives_review(job, review)))
  if not only_takes_out or not are_theirs { fail not_allowed() }
  job.role
}

fn not_allowed() -> error.Error {
  error.forbidden("you may not make this amendment", code: "not_allowed")
}

// What a manager asks to do to a case. To review it is to approve or reject it.
pub type Task = review | amend | carry_out

// Jobs change, so the caller may be the case's author, or have approved it, amended it or carried
// it out as another kind of manager, and then it needs someone else. What an earlier author did
// only stops them from approving it or accepting its gaps.
pub fn require_no_other_role(tx: Tx, case: Case, role: Role, task: Task) {
  caller = tx.user_id
  had_other_role = caller == case.author
    or case.reviews.any(review => review.approved_by == caller and review.role != role)
    or case.cleared_approvals.any(review => review.approved_by == caller and review.role != role)
    or case.amenders.any(
      ((who, as_role)) => who == caller and as_role != role and as_role is not :planner
    )
    // Once a case has taken a step it's too late for any review, which gets `wrong_stage` instead.
    or (task is not :review and role is not :supply_manager and has_taken_a_step(case, caller))
  if had_other_role { fail two_roles() }
}

// Only a supply manager takes these steps, but they needn't be the one who approved the case.
fn has_taken_a_step(case: Case, account: Str) -> Bool {
  case.history.any(
    event => event.by == account and event.action is :stopped_orders | :began_sell_down | :removed
  )
}

fn two_roles() -> error.Error {
  error.forbidden("you have acted on this case in another role", code: "two_roles")
}

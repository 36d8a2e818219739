// Who may do what. Everyone who is signed in works for the retailer, and may read its data.
import error
import server/saved_state { Tx }
import ./cases { Case }
import ./people { Job, Role }
import ./state { admin_role, State }

// The job of whoever makes this change. An admin has none, unless they've been given one.
pub fn job_of(state: State, tx: Tx) -> Job {
  state.jobs.get(tx.user_id) else fail error.forbidden("you have no job here", code: "wrong_role")
}

pub fn require_role(state: State, tx: Tx, role: Role) {
  if job_of(state, tx).role != role {
    fail error.forbidden("only a {role} may do this", code: "wrong_role")
  }
}

// An admin may step in, so that a case isn't stuck once its author has left.
pub fn require_author_or_admin(tx: Tx, case: Case) {
  if tx.user_id != case.author and tx.role < admin_role {
    fail error.forbidden("only the case's author or an admin may do this", code: "not_author")
  }
}

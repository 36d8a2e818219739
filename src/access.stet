// Who may do what. Everyone who is signed in works for the retailer, and may read its data.
import error
import server/saved_state { Tx }
import ./people { Job, Role }
import ./state { State }

// The job of whoever makes this change. An admin has none, unless they've been given one.
pub fn job_of(state: State, tx: Tx) -> Job {
  state.jobs.get(tx.user_id) else fail error.forbidden("you have no job here", code: "wrong_role")
}

pub fn require_role(state: State, tx: Tx, role: Role) {
  if job_of(state, tx).role != role {
    fail error.forbidden("only a {role} may do this", code: "wrong_role")
  }
}

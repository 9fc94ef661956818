// Anyone may join, but attempts are kept for good, so staff say which shops may start them.
import error
import server/saved_state { Tx }
import ./access
import ./state { State }

pub fn set(edit state: State, tx: Tx, member_id: Str, is_admitted: Bool) {
  claim succeeds == (tx.role >= 2)
  claim if succeeds { state.admitted.has(member_id) == is_admitted }
  claim state.admitted.differs_only_at((old state).admitted, member_id)

  if not access.may_admit(tx) { fail error.forbidden() }
  if is_admitted { state.admitted.put(member_id, ()) } else { state.admitted.remove(member_id) }
}

pub fn check_may_start(state: State, tx: Tx) {
  claim succeeds == (tx.role > 0 or state.admitted.has(tx.user_id))

  if access.needs_admission(tx) and not state.admitted.has(tx.user_id) {
    fail error.forbidden("Staff haven't admitted this shop.", code: "not_admitted")
  }
}

// Cleans up after a member who has deleted their account. It mends the shares that were due their
// wood, and deletes their rows in the same change.
import server/http
import server/members
import server/saved_state { Tx }
import ./saved_mending { mend_and_save }
import ./saved_promises { is_valid, others_stay_valid }
import ./state { database, State }

pub fn add_tasks(edit router: http.Router<Text>) {
  database.background(edit router, operator => {
    members.clean_up_removed(operator, database, leave_one_exchange)
  })
}

// The library calls this as a removed member, even after a crash, until it returns false. Mending a
// large exchange takes a while, so each has a change of its own.
pub fn leave_one_exchange(edit state: State, edit tx: Tx, _member_id: Str) -> Bool {
  claim if succeeds and is_valid(old state) { is_valid(state) }

  exchanges = state.exchanges.all().keys()
  exchange = exchanges.first_where(name => state.entries.has((name, tx.user_id))) else return false
  if state.exchanges.get(exchange)?.stage is some(:dealt(_)) {
    mend_and_save(edit state, tx, exchange)
  }

  proof others_stay_valid(old state, state, exchange)
  state.remove_member(tx, exchange)
  true
}

// One store's writes take turns, by a lock on its row. They wait here and not in the database,
// where each would hold one of the connections that every store needs.
import backoff { Backoff }
import error
import server/db { Tx }
import server/http
import server/marks
import server/slots
import ./access { AtStore, HeadOffice, Turn }
import ./names { Slug }

// It's long enough for a store to send all of its history at once.
const max_wait = 5m

// A route that waits for a turn needs these. With a time limit of their own, its requests don't
// count toward those that the server runs at once, so they can't crowd the others out.
pub const route_options = http.Options { time_limit: max_wait }

fn busy() -> error.Error { error.new(503, "the store stayed busy", code: "store_busy") }

// Runs `attempt` in a transaction until it returns something. It must return none, having written
// nothing, if the store is locked, as by another copy of the service. In this copy, only one of a
// store's writes tries at a time.
fn until_free<R: Copy + Owned>(store_id: Slug, attempt: marks.Change<Tx, R?>) -> R {
  slots.run_when_free("store {store_id}", () => 1, max_wait, () => {
    var pauses = Backoff.new(max_attempts: Int.max_value(), first_delay: 5ms, max_delay: 250ms)
    loop {
      if db.transaction(attempt) is some(done) { return done }
      if not pauses.wait() { fail busy() }
    }
  }) else fail busy()
}

// Runs `save` in a transaction that has the store's turn.
pub fn upload<R: Copy + Owned>(
  at: AtStore,
  save: pure fn(edit Tx, Turn) -> R fails error.Error allowing marks.InTx,
) -> R {
  until_free(at.store_id, tx => some(save(edit tx, try access.try_turn(edit tx, at))))
}

// The same, for head office's PUT of the store itself. That may be adding the store, so it has no
// AtStore, and may find no row to lock. Nor has it a manager's token to check again after the wait.
pub fn for_head_office(_office: HeadOffice, store_id: Slug, save: marks.Change<Tx>) {
  until_free(store_id, tx => {
    if not access.try_lock(edit tx, store_id) { return none }
    some(save(edit tx))
  })
}

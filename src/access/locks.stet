// The lock on a store's row, by which its writes take turns. turns.stet does the waiting.
part of access

// Locks the store's row if there is one. Returns false, without waiting, if it's already locked.
pub fn try_lock(edit tx: Tx, store_id: Slug) -> Bool {
  locked = tx.one<Text>(
    "select id from {Store.rows()} where id = {store_id} for no key update skip locked"
  )
  locked is not none or tx.find<Store>(Store.rows(), store_id) is none
}

// Shows that a transaction has locked the store. Without that, two requests that each replace a
// list could leave a mix of both, or could both match its tag.
pub check Turn { pub readonly store_id: Slug }

pub fn try_turn(edit tx: Tx, at: AtStore) -> Turn? {
  claim if succeeds and result is some(turn) { turn.store_id == at.store_id }

  if not try_lock(edit tx, at.store_id) { return none }

  // The token may have ended during the wait. If it hasn't, it now can't until this is saved.
  if at.manager_id is some(id) {
    _ = error.found(tx.find_for_update<TokenOwner>(Managers.rows(), id))
  }

  Turn { store_id: at.store_id }
}

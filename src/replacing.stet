// The steps that saving a store's range and saving its list have in common.
import error
import server/db { Tx }
import server/http
import server/marks
import ./access { AtStore, Turn }
import ./items
import ./names { Plu }
import ./tags { Part, Tag }
import ./turns

// Checks the items that were sent and the request's conditions, and then has `write` replace the
// rows. The order of the steps matters, and the comments say why.
pub fn replace<R: Copy + Owned>(
  at: AtStore,
  request: http.Request,
  which: Part,
  sent: [Plu],
  current_tag: marks.Change<Tx, Tag>,
  write: pure fn(edit Tx, Turn) -> R fails error.Error allowing marks.InTx,
) -> R {
  // This needs no database, so a bad request doesn't wait for a turn to be told.
  items.check_no_repeats(sent)

  turns.upload(at, (tx, turn) => {
    // A 412 says that nothing else is wrong, so every other refusal comes first.
    items.check_in_catalog(edit tx, sent)

    // The tag is compared during the turn, so that no other PUT can get in between. It depends on
    // the revision and the rows, so neither may change until it has been.
    tags.check(request, () => current_tag(edit tx))
    tags.add_revision(edit tx, turn, which)
    write(edit tx, turn)
  })
}

// The tags of ranges, lists and menus, by which a PUT can say what its sender had read.
//
// There are two ideas here. A *revision* is a count of a thing's PUTs, which is saved and never
// sent. Its *tag* is what callers get as the ETag, which is worked out each time and never saved.
import codec
import error
import json { Json }
import sha256
import sql { Row }
import server/db { Tx }
import server/http { Reply }
import ./access { AtStore, Turn }

// ## Tags

pub type Tag { in_quotes: Text }

// It depends on the revision, so that a change that's undone still changes it. That count goes back
// when a backup is restored, so it depends on what's saved too. Callers keep their tags across an
// upgrade, so the JSON of `saved` has to stay as it is.
pub fn of<T: Json>(revision: Int, saved: T) -> Tag {
  digest = sha256.sha256("{revision} {json.encode(saved)}")
  Tag { in_quotes: "\"{codec.hex(digest[..16])}\"" }
}

// A GET is never answered with 304, since a list's statuses can change while its tag stays.
pub data WithTag<R> { reply: R, tag: Tag }

pub WithTag<R: Reply> is Reply {
  sends = R.sends

  fn respond(take self) -> http.Response {
    Reply.respond(take @reply).header("etag", @tag.in_quotes)
  }
}

fn is_named(current: Tag?, header: Str) -> Bool {
  tag = current else return false
  header.split(',').any(sent => sent.trim() == "*" or sent.trim() == tag.in_quotes)
}

// Refuses a PUT whose If-Match or If-None-Match doesn't hold. `current` is none for a thing that
// doesn't exist. The caller must already have locked it, or another PUT could get in between.
//
// The library's `check_preconditions` would also go by If-Unmodified-Since, which is ignored here.
pub fn check(request: http.Request, current: fn() -> Tag? fails error.Error) {
  if (request.header("if-match") is some(wanted) and not is_named(current(), wanted))
      or (request.header("if-none-match") is some(unwanted) and is_named(current(), unwanted)) {
    fail error.new(412, "If-Match or If-None-Match doesn't hold", code: "precondition_failed")
  }
}

// ## Revisions

// A menu's revision is in its own row. These are those of a store's data.
pub type Part = range | list
Part is Row

pub fn revision(edit tx: Tx, at: AtStore, part: Part) -> Int {
  tx.one<Int>("select number from {access.revisions(at)} where part = {part}") else 0
}

pub fn add_revision(edit tx: Tx, turn: Turn, part: Part) {
  tx.execute("""
    insert into {access.revisions_to_edit(turn)} (store_id, part, number)
    values ({turn.store_id}, {part}, 1)
    on conflict (store_id, part) do update set number = revision.number + 1
    """)
}

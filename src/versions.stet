// The ETags of ranges, lists and menus, by which a PUT can say what its sender had read.
import codec
import error
import json { Json }
import sha256
import sql { Row }
import server/db { Tx }
import server/http { Reply, Version }
import ./access { AtStore, Turn }

// `revision` counts the PUTs, so a change that's undone still changes the tag. That count goes back
// when a backup is restored, so the tag depends on what's saved too.
pub fn of<T: Json>(revision: Int, saved: T) -> Version {
  Version { tag: codec.hex(sha256.sha256("{revision} {json.encode(saved)}")[..16]) }
}

// A GET is never answered with 304, since a list's statuses can change while its tag stays.
pub data Versioned<R> { reply: R, version: Version }

pub Versioned<R: Reply> is Reply {
  sends = R.sends

  fn respond(take self) -> http.Response {
    Reply.respond(take @reply).header("etag", @version.etag())
  }
}

fn is_named(version: Version?, header: Str) -> Bool {
  tag = version?.etag() else return false
  header.split(',').any(sent => sent.trim() == "*" or sent.trim() == tag)
}

// Refuses a PUT whose If-Match or If-None-Match doesn't hold. `current` is none for a thing that
// doesn't exist. The caller must already have locked it, or another PUT could get in between.
//
// The library's `check_preconditions` would also go by If-Unmodified-Since, which is ignored here.
pub fn check(request: http.Request, current: fn() -> Version? fails error.Error) {
  if (request.header("if-match") is some(wanted) and not is_named(current(), wanted))
      or (request.header("if-none-match") is some(unwanted) and is_named(current(), unwanted)) {
    fail error.new(412, "If-Match or If-None-Match doesn't hold", code: "precondition_failed")
  }
}

// A menu's revision is in its own row. These are those of a store's data.
pub type Part = range | list
Part is Row

pub fn revision(edit tx: Tx, at: AtStore, part: Part) -> Int {
  tx.one<Int>("select number from {access.revisions(at)} where part = {part}") else 0
}

pub fn add_revision(edit tx: Tx, turn: Turn, part: Part) {
  tx.execute("""
    insert into {access.revisions_to_edit(turn)} (store_id, part, number)
    values ({turn.store_id}, {part}, 1)
    on conflict (store_id, part) do update set number = revision.number + 1
    """)
}

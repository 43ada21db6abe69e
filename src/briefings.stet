// The notes that go with a post from one shift to the next.
import server/backend { Tx, User }
import server/private_rows { Private }
import ./access
import ./account
import ./post { Briefing, BriefingNote }
import ./state { State }

// Saves a note from the caller, and returns its id.
pub fn leave(
  edit db: State,
  edit tx: Tx,
  post_id: Str,
  relief_id: Text?,
  note: BriefingNote,
) -> Text {
  id = tx.new_id()
  briefing = Briefing { author_id: tx.user_id, relief_id, at: tx.now, note }
  db.briefings.insert((post_id, id), Private(post_id, briefing))
  id
}

pub data ShownBriefing { key id: Text, author: Text, relief: Text?, at: Moment, note: Text }

// Returns none to someone who may not read the post's briefings.
pub fn get(db: State, user: User, post_id: Str, id: Str) -> ShownBriefing? {
  stored = try db.briefings.get((post_id, id))
  briefing = try access.briefing(db, user, stored)
  ShownBriefing {
    id,
    author: account.name_of(db, briefing.author_id),
    relief: briefing.relief_id.map(relief_id => account.name_of(db, relief_id)),
    at: briefing.at,
    note: briefing.note,
  }
}

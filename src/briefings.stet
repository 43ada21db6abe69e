// The notes that go with a post from one shift to the next.
import server/backend { Tx, User }
import server/private_rows { Private }
import ./access
import ./account
import ./post { Briefing, BriefingNote }
import ./state { State }

// Each open offer has its briefing, which belongs to its post. State.invariants proves that this is
// true of all saved data.
pub spec fn are_in_place(db: State) -> Bool {
  every post_id: Text {
    if db.posts.row(post_id)?.holder?.offer is some(offer) {
      db.briefings.row((post_id, offer.id))?.owner == post_id
    }
  }
}

// Saves a note from the caller under each of these posts, and returns the id that it has there.
pub fn leave(
  edit db: State,
  edit tx: Tx,
  post_ids: [Text],
  relief_id: Text?,
  note: BriefingNote,
) -> Text {
  id = tx.new_id()
  briefing = Briefing { author_id: tx.user_id, relief_id, at: tx.now, note }
  file_under_each(edit db, post_ids, id, briefing)
  id
}

// Each post gets a copy, since who may read a briefing goes by its post.
fn file_under_each(edit db: State, post_ids: [Text], id: Str, briefing: Briefing) {
  claim identical(db, State { ..old db, briefings: db.briefings })

  for post_id in post_ids {
    db.briefings.insert((post_id, id), Private(post_id, briefing))
  }
}

pub data ShownBriefing {
  key id: Text,
  author: Text,
  is_mine: Bool,
  relief: Text?,
  at: Moment,
  note: Text,
}

// Returns none to someone who may not read the post's briefings.
pub fn get(db: State, user: User, post_id: Str, id: Str) -> ShownBriefing? {
  // A relief can always read the offer's briefing, which their first screen asks for.
  claim if are_in_place(db)
      and db.posts.row(post_id)?.holder?.offer is some(offer)
      and offer.id == id
      and offer.relief_id == user.id {
    result is not none
  }

  stored = try db.briefings.get((post_id, id))
  briefing = try access.briefing(db, user, stored)
  ShownBriefing {
    id,
    author: account.name_of(db, briefing.author_id),
    is_mine: briefing.author_id == user.id,
    relief: briefing.relief_id.map(relief_id => account.name_of(db, relief_id)),
    at: briefing.at,
    note: briefing.note,
  }
}

// Up to `limit` of a post's briefings, newest first.
pub fn newest(db: State, user: User, post_id: Str, limit: Int) -> List<ShownBriefing> {
  keys = db.briefings.all().under(post_id).reversed().limit(limit).keys()
  keys.filter_map(key => get(db, user, post_id, key.1))
}

// The post's newest briefing, unless the user wrote it.
export query latest_for_me(user: User, db: State, post_id: Text) -> ShownBriefing? {
  newest(db, user, post_id, 1).first_where(briefing => not briefing.is_mine)
}

// What the user wrote for an offer that was declined or withdrawn, to start their next one from.
export query unused_note(user: User, db: State, post_id: Text) -> Text {
  holder = access.post(db, post_id).holder else return ""
  unused = newest(db, user, post_id, 1)
    .first_where(it => it.is_mine and it.relief is not none and it.at >= holder.since)
  unused?.note else ""
}

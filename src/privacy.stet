// Proves that what a briefing says reaches nobody who may not read it. Each function does something
// twice, with different words in a briefing, and compares the outcomes. Nothing calls this code.
//
// Those words are only at hand in `briefings.get`, as main.stet claims, and in the three mutations
// that are sent them. Add a function here for any other that takes a briefing.
import calls { Seen }
import server/backend { Tx, User }
import server/private_rows { Private }
import ./board { Tenure }
import ./briefings
import ./duties { owed_by }
import ./handovers
import ./off_duty
import ./post { Briefing, BriefingNote }
import ./roles { Role }
import ./staffing
import ./state { State }

// ## Reading

// Whichever briefing is fetched for an outsider, they get the same if the hidden one is rewritten.
pub fn reading_keeps_it_hidden(
  edit db: State,
  user: User,
  asked: (Text, Text),
  hidden: (Text, Text),
  rewritten: Briefing,
) -> Bool fails nothing {
  proved require is_outsider(db, user, hidden.0), db.briefings.row(hidden)?.owner == hidden.0
  claim result

  before = briefings.get(db, user, asked.0, asked.1)
  db.briefings.put(hidden, Private(hidden.0, rewritten))
  before == briefings.get(db, user, asked.0, asked.1)
}

// This doesn't ask access.stet, or a mistake there would change the rule along with the code.
spec fn is_outsider(db: State, user: User, post_id: Text) -> Bool {
  user.role < Role.coordinator.rank()
    and owed_by(db.posts, post_id) != user.id
    and db.posts.row(post_id)?.holder?.offer?.relief_id != user.id
}

// ## Writing

pub fn offering_copies_it_nowhere(
  db: State,
  tx: Tx,
  user: User,
  seen: Seen<Tenure>,
  relief_id: Text,
  notes: (BriefingNote, BriefingNote),
) -> ProofOnly<Bool> fails nothing {
  claim result

  first = try_out(
    copy db,
    copy tx,
    (state, change) => handovers.offer(user, edit state, edit change, seen, relief_id, notes.0),
  )
  second = try_out(
    copy db,
    copy tx,
    (state, change) => handovers.offer(user, edit state, edit change, seen, relief_id, notes.1),
  )
  proof_only(differ_only_in_briefings(first, second))
}

pub fn stepping_down_copies_it_nowhere(
  db: State,
  tx: Tx,
  user: User,
  seen: Seen<Tenure>,
  notes: (BriefingNote, BriefingNote),
) -> ProofOnly<Bool> fails nothing {
  claim result

  first = try_out(
    copy db,
    copy tx,
    (state, change) => staffing.vacate(user, edit state, edit change, seen, notes.0),
  )
  second = try_out(
    copy db,
    copy tx,
    (state, change) => staffing.vacate(user, edit state, edit change, seen, notes.1),
  )
  proof_only(differ_only_in_briefings(first, second))
}

pub fn going_off_duty_copies_it_nowhere(
  db: State,
  tx: Tx,
  user: User,
  seen: Seen<List<Tenure>>,
  notes: (BriefingNote, BriefingNote),
) -> ProofOnly<Bool> fails nothing {
  claim result

  first = try_out(
    copy db,
    copy tx,
    (state, change) => off_duty.go(user, edit state, edit change, seen, notes.0),
  )
  second = try_out(
    copy db,
    copy tx,
    (state, change) => off_duty.go(user, edit state, edit change, seen, notes.1),
  )
  proof_only(differ_only_in_briefings(first, second))
}

type Trial<E> { db: State, tx: Tx, refusal: E? }

fn try_out<E>(take db: State, take tx: Tx, mutate: fn(edit State, edit Tx) fails E) -> Trial<E> {
  mutate(edit db, edit tx) catch refusal { return Trial { db, tx, refusal } }
  Trial { db, tx, refusal: none }
}

spec fn differ_only_in_briefings<E>(first: Trial<E>, second: Trial<E>) -> Bool {
  identical(first, Trial { ..second, db: State { ..second.db, briefings: first.db.briefings } })
}

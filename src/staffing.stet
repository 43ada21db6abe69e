// Filling an empty post, and leaving one empty.
import calls { Seen }
import server/backend { Tx, User }
import ./access
import ./account
import ./board { Tenure }
import ./briefings
import ./duties
import ./logbook
import ./post { BriefingNote, Holder, Post, top_id }
import ./state { State }

export mutation take_post(user: User, edit db: State, edit tx: Tx, id: Text) {
  claim succeeds == ((old db.posts).row(id) is some(was) and was.holder is none)
  claim if succeeds { db.posts.row(id)?.holder?.user_id == user.id }

  saved = access.post(db, id)
  title = saved.details.title
  if saved.holder is some(holder) {
    if holder.user_id == user.id { fail calls.invalid("You already hold {title}.") }
    name = account.name_of(db, holder.user_id)
    fail calls.invalid("{name} already holds {title}. They can offer it to you.")
  }

  db.posts.put(id, Post { ..saved, holder: Holder { user_id: user.id, since: tx.now } })
  logbook.record(edit db, edit tx, :staffing(id), "took {title}")
}

// A holder steps down, or a coordinator stands them down. The note is for whoever covers the post.
export mutation vacate(
  user: User,
  edit db: State,
  edit tx: Tx,
  seen: Seen<Tenure>,
  note: BriefingNote?,
) {
  id = seen.value.post_id
  (saved, holder) = access.post_to_release(db, user, id)
  seen.check_unchanged(Tenure(id, holder))
  title = saved.details.title
  if id == top_id {
    fail calls.invalid("{title} is the top post, so it can't be left empty. Offer it to a relief.")
  }

  db.posts.put(id, Post { ..saved, holder: none })
  if note is some(written) { _ = briefings.leave(edit db, edit tx, id, none, written) }

  deed = if holder.user_id == user.id {
    "stepped down from {title}"
  } else {
    "stood {account.name_of(db, holder.user_id)} down from {title}"
  }

  cover = account.name_of(db, duties.answerer(db, id))
  logbook.record(edit db, edit tx, :staffing(id), "{deed}, which {cover} now covers")
}

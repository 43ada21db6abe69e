// Filling an empty post, and leaving one empty.
import calls { CallError, Seen }
import server/backend { Tx, User }
import ./access
import ./account
import ./board { Tenure }
import ./briefings
import ./duties
import ./logbook
import ./post { BriefingNote, Holder, Post, top_id }
import ./raising
import ./state { State }

export mutation take_post(user: User, edit db: State, edit tx: Tx, id: Text) {
  claim succeeds == ((old db.posts).row(id) is some(was) and was.holder is none)
  claim if succeeds { db.posts.row(id)?.holder?.user_id == user.id }

  saved = access.post(db, id)
  title = saved.details.title
  if saved.holder is some(holder) {
    if holder.user_id == user.id { fail calls.invalid("You already hold {title}.") }
    name = account.name_of(db, holder.user_id)
    fail calls.invalid("{name} already holds {title}. They can offer it to you.")
  }

  seat(edit db, edit tx, id, saved, user.id, "took {title}")
}

// Puts someone in a post, logs how they came to it, and raises its arrival duties.
pub fn seat(edit db: State, edit tx: Tx, id: Str, saved: Post, user_id: Str, deed: Str) {
  // The rule "each change of holder or offer is logged" rests on this.
  claim logbook.added_since(db, old db, :staffing(id)) > 0

  db.posts.put(id, Post { ..saved, holder: Holder { user_id, since: tx.now } })
  logbook.record(edit db, edit tx, :staffing(id), deed)
  raising.on_arrival(edit db, edit tx, id)
}

// A holder steps down, or a coordinator stands them down. The note is for whoever covers the post.
export mutation vacate(
  user: User,
  edit db: State,
  edit tx: Tx,
  seen: Seen<Tenure>,
  note: BriefingNote?,
) {
  id = seen.value.post_id
  (saved, holder) = access.post_to_release(db, user, id)
  seen.check_unchanged(Tenure(id, holder))
  if id == top_id { fail top_refusal(saved.details.title) }

  db.posts.put(id, Post { ..saved, holder: none })
  if note is some(written) { _ = briefings.leave(edit db, edit tx, [id], none, written) }
  log_emptying(edit db, edit tx, id, holder.user_id, duties.answerer(db, id))
}

pub fn top_refusal(title: Str) -> CallError {
  calls.invalid("{title} is the top post, so it can't be left empty. Offer it to a relief.")
}

// Empties each post that someone holds below the top.
pub fn stand_down_everywhere(edit db: State, edit tx: Tx, holder_id: Str) {
  claim logbook.has_logged_each_post(db, old db) and logbook.has_logged_no_task(db, old db)
  claim every id: Text {
    was_theirs = id != top_id and (old db.posts).row(id)?.holder?.user_id == holder_id
    is_emptied_if(was_theirs, (old db.posts).row(id), db.posts.row(id))
  }

  held = db.posts.all().keys().filter(id => {
    id != top_id and db.posts.get(id)?.holder?.user_id == holder_id
  })

  prove every id: Text {
    held.has(id) == (id != top_id and db.posts.row(id)?.holder?.user_id == holder_id)
  }

  empty_together(edit db, edit tx, holder_id, held)
}

// Empties these posts of one holder's, and logs each in the order given.
pub fn empty_together(edit db: State, edit tx: Tx, holder_id: Str, held: [Text]) {
  claim every id: Text {
    is_emptied_if(held.has(id), (old db.posts).row(id), db.posts.row(id))
  }

  for _done, id in held {
    invariant every other: Text {
      is_emptied_if(held[.._done].has(other), (old db.posts).row(other), db.posts.row(other))
    }

    _ = db.posts.update(id, post => { post.holder = none })
  }

  // Who covers each one is only known once they're all empty.
  covers = duties.answerers(db)
  for _done, id in held {
    invariant logbook.has_logged_no_task(db, old db)
    invariant every other: Text {
      added = logbook.added_since(db, old db, :staffing(other))
      added > 0 or (added == 0 and not held[.._done].has(other))
    }

    log_emptying(edit db, edit tx, id, holder_id, covers[id])
  }
}

// Whether all that has happened to a post is that it was emptied, if it was meant to be.
pub spec fn is_emptied_if(is_meant: Bool, before: Post?, after: Post?) -> Bool {
  if is_meant and before is some(was) {
    after is some(now) and identical(now, Post { ..was, holder: none })
  } else {
    identical(after, before)
  }
}

fn log_emptying(edit db: State, edit tx: Tx, id: Str, holder_id: Str, cover_id: Str) {
  title = db.posts.get(id)?.details.title else panic("an emptied post is on the chart")
  deed = if holder_id == tx.user_id {
    "stepped down from {title}"
  } else {
    "stood {account.name_of(db, holder_id)} down from {title}"
  }

  cover = account.name_of(db, cover_id)
  logbook.record(edit db, edit tx, :staffing(id), "{deed}, which {cover} now covers")
}

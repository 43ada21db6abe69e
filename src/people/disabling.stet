// Shutting someone out, and letting them back in.
part of people

// The titles of the posts that someone holds, in the chart's order, and how many of their
// invitations are waiting.
pub data Holdings { top: Text?, below: List<Text>, invitations: Int }

export query holdings(_: Staff, db: State, id: Text) -> Holdings {
  var found = Holdings { top: none, below: [], invitations: invitations.count_waiting(db, id) }
  for placed in outline.in_order(db) {
    if placed.post.holder?.user_id != id { continue }
    title = placed.post.details.title
    if placed.id == top_id { found.top = title } else { found.below.push(title) }
  }

  found
}

// For someone who has left, or whose account was stolen. They're signed out and can't sign in, and
// their rows stay. This takes no `Seen`, since a thief could then keep it from ever going through.
// `accepts_top` is whether the caller agrees to hold the top post, should this person have it.
export mutation disable(staff: Staff, edit db: State, edit tx: Tx, id: Text, accepts_top: Bool) {
  // Once the account can be disabled, only a top post that isn't accepted stands in the way.
  claim if members.disable returned _ {
    succeeds == (accepts_top or (old db.posts).row(top_id)?.holder?.user_id != id)
  }

  // The caller only comes to hold the top post, and only by accepting it. Other holders stay.
  claim if succeeds {
    every post_id: Text {
      was = (old db.posts).row(post_id)?.holder?.user_id
      now = db.posts.row(post_id)?.holder?.user_id
      if was != id {
        now == was
      } else if post_id == top_id {
        accepts_top and now == tx.user_id
      } else {
        now is none
      }
    }
  }

  // It writes none of their invitations, so it's no larger however many there are.
  claim identical(db.invitations, old db.invitations) and identical(db.names, old db.names)

  tx.allow_when_full()  // Notes have no quota, so a thief may have filled the server.
  members.disable(edit tx, id, members.as_staff(staff), database)
  invitations.follow_sender(edit db, tx, id)
  if db.posts.get(top_id) is some(top) and top.holder?.user_id == id {
    if not accepts_top {
      name = account.name_of(db, id)
      fail calls.invalid(
        "{name} holds {top.details.title}, so nothing was changed. Try again, and accept that post."
      )
    }

    handovers.take_over_top(edit db, edit tx, top, id)
  }

  release_posts(edit db, edit tx, id)

  // For the rule "each change of holder or offer is logged".
  prove logbook.has_logged_each_post(db, old db)

  // For "each change to a task is logged".
  prove raising.logs_new_tasks(old db, db)

  // For "whoever comes to hold a post has its arrival duties raised".
  prove if (old db.posts).row(top_id)?.holder?.user_id == id { raising.has_seen_to_all(db, top_id) }
}

// Empties their posts below the top, and ends the offers that were made to them.
fn release_posts(edit db: State, edit tx: Tx, id: Str) {
  // Each post that changes is logged, and any tasks that a takeover has raised are left alone.
  claim logbook.has_logged_each_post(db, old db)
  claim identical(db.tasks, old db.tasks) and logbook.has_logged_no_task(db, old db)

  staffing.stand_down_everywhere(edit db, edit tx, id)
  handovers.withdraw_offers_to(edit db, edit tx, id)
}

export mutation enable(staff: Staff, edit _db: State, edit tx: Tx, id: Text) {
  members.enable(edit tx, id, members.as_staff(staff), database)
}

// Stepping down from all of one's posts at once.
import calls { Seen }
import server/backend { Tx, User }
import ./access
import ./board { Tenure }
import ./briefings
import ./outline
import ./post { BriefingNote, top_id }
import ./staffing
import ./state { State }

// `seen` has the posts that the user was asked about. Their order doesn't count, since redrawing
// the chart changes it.
export mutation go(
  user: User,
  edit db: State,
  edit tx: Tx,
  seen: Seen<List<Tenure>>,
  note: BriefingNote?,
) {
  // If it's refused, nothing has changed. Otherwise all of their posts are emptied, and no other is
  // touched.
  claim if fails { identical(db, old db) }
  claim if succeeds {
    every id: Text {
      staffing.is_emptied_if(holds(old db, user, id), (old db.posts).row(id), db.posts.row(id))
    }
  }

  // They were asked about each post that's emptied.
  claim if succeeds {
    every id: Text {
      if holds(old db, user, id) {
        any asked in seen.value { asked.post_id == id }
      }
    }
  }

  // They've held each post that they were asked about ever since.
  claim if succeeds {
    every asked in seen.value { access.is_own(old db, user, asked) }
  }

  // No task or standing duty changes, and nor does their account.
  claim identical(db, State { ..old db, posts: db.posts, briefings: db.briefings, log: db.log })
  claim identical(tx.members, old tx.members)

  ids = step_down(user, edit db, edit tx, seen)
  if note is some(written) { _ = briefings.leave(edit db, edit tx, ids, none, written) }
}

// Returns the posts' ids. This never sees the briefing, which lets privacy.stet prove that it can't
// copy it.
fn step_down(user: User, edit db: State, edit tx: Tx, seen: Seen<List<Tenure>>) -> List<Text> {
  held = access.own_tenures(db, user)
  by_id = Seen.of(seen.value.sorted_by(tenure => tenure.post_id[..]))
  by_id.check_unchanged(held, "Your posts have changed. Look at them again before you go off duty.")
  ids = outline.sorted(db, held.map(tenure => tenure.post_id))
  if ids.is_empty() { fail calls.invalid("You hold no post.") }
  if ids.has(top_id) {
    fail staffing.top_refusal(access.post(db, top_id).details.title)
  }

  staffing.empty_together(edit db, edit tx, user.id, ids)
  ids
}

spec fn holds(db: State, user: User, post_id: Text) -> Bool {
  db.posts.row(post_id)?.holder?.user_id == user.id
}

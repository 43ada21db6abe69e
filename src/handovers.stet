// Shift changes. A holder offers their post to a relief, and keeps it until that person accepts.
import calls { Seen }
import server/backend { Tx, User }
import ./access
import ./account
import ./board { Tenure }
import ./briefings
import ./duties { owed_by }
import ./logbook
import ./offers { Terms }
import ./post { BriefingNote, Holder, Offer, Post, top_id }
import ./raising
import ./staffing
import ./state { State }
import ./task_lists { open_post }

export mutation offer(
  user: User,
  edit db: State,
  edit tx: Tx,
  seen: Seen<Tenure>,
  relief_id: Text,
  note: BriefingNote,
) {
  post_id = seen.value.post_id
  (saved, holder) = access.post_to_release(db, user, post_id)
  seen.check_unchanged(Tenure(post_id, holder))
  (title, relief) = (saved.details.title, account.name_of(db, relief_id))
  if holder.offer is some(earlier) {
    fail calls.invalid("{title} is already on offer to {account.name_of(db, earlier.relief_id)}.")
  }

  if relief_id == holder.user_id {
    fail calls.invalid("{relief} already holds {title}.", field: "relief_id")
  }

  if not account.can_sign_in(tx.members.get(relief_id)) {
    fail calls.invalid("That person can't sign in, so they couldn't accept.", field: "relief_id")
  }

  id = briefings.leave(edit db, edit tx, [post_id], relief_id, note)
  offered = Holder { ..holder, offer: Offer { id, relief_id, at: tx.now }, declined_by: none }
  db.posts.put(post_id, Post { ..saved, holder: offered })

  behalf = if holder.user_id == user.id {
    ""
  } else {
    " on behalf of {account.name_of(db, holder.user_id)}"
  }

  logbook.record(edit db, edit tx, :staffing(post_id), "offered {title} to {relief}{behalf}")
}

// The post's tasks aren't touched. They name the post, so they're the relief's from now on.
//
// `must_look_again` is the page's word that the tasks changed on the screen, where the relief may
// not have noticed. site/src/looking_again.stet says why it leaves the refusing to this.
export mutation accept(
  user: User,
  edit db: State,
  edit tx: Tx,
  seen: Seen<Terms>,
  must_look_again: Bool = false,
) {
  // The acceptance names the open tasks that come with the post, each at its latest revision.
  claim if succeeds {
    offers.are_current(old db, seen.value.post_id, seen.value.tasks)
  }

  claim if must_look_again { fails }
  claim if succeeds { db.posts.row(seen.value.post_id)?.holder?.user_id == user.id }
  claim if succeeds { raising.only_adds_tasks(old db, db, seen.value.post_id) }

  // The relief comes to answer for each task that they named, and no other task changes hands.
  claim if succeeds {
    every number: Int {
      if open_post(old db, number) is some(id) {
        owed_by(db.posts, id)
          == if any task in seen.value.tasks { task.number == number } {
            some(user.id)
          } else {
            owed_by(old db.posts, id)
          }
      }
    }
  }

  post_id = seen.value.post_id
  (saved, holder) = access.post_offered_to(db, user, post_id, seen.value.offer_id)
  if holder.user_id == user.id { panic("no post is on offer to its own holder") }
  look_again = "This post's tasks have changed. Look at them again before you accept."
  if must_look_again {
    fail calls.invalid(look_again).with_code("changed_elsewhere")
  }

  terms = offers.terms(db, post_id, seen.value.offer_id)
  seen.check_unchanged(terms, look_again)

  tasks = terms.tasks.size.with_noun("open task", "open tasks")
  deed = "relieved {account.name_of(db, holder.user_id)} as {saved.details.title}, with {tasks}"
  staffing.seat(edit db, edit tx, post_id, saved, user.id, deed)

  // For the last claim: the relief now answers for just the posts whose duties reach this one.
  prove every id: Text {
    owed_by(db.posts, id)
      == if duties.reaches(old db.posts, id, post_id, db.posts.size()) {
        some(user.id)
      } else {
        owed_by(old db.posts, id)
      }
  } by {
    duties.changing_hands(old db.posts, db.posts, post_id, id, db.posts.size())
  }
}

export mutation decline(user: User, edit db: State, edit tx: Tx, post_id: Text, offer_id: Text) {
  (saved, holder) = access.post_offered_to(db, user, post_id, offer_id)
  db.posts.put(post_id, Post {
    ..saved,
    holder: Holder { ..holder, offer: none, declined_by: user.id },
  })

  logbook.record(edit db, edit tx, :staffing(post_id), "declined {saved.details.title}")
}

export mutation withdraw(user: User, edit db: State, edit tx: Tx, post_id: Text, offer_id: Text) {
  (saved, holder) = access.post_to_release(db, user, post_id)
  if holder.offer?.id != offer_id { fail calls.invalid("That offer is no longer open.") }
  end_offer(edit db, edit tx, post_id, saved, holder)
}

// The only way for a held post to pass without an offer. The caller has just disabled its holder.
pub fn take_over_top(edit db: State, edit tx: Tx, top: Post, holder_id: Str) {
  if holder_id == tx.user_id or tx.members.get(holder_id)?.disabled != true {
    panic("the top post is only taken from someone else, who has been disabled")
  }

  deed = "took over {top.details.title} from {account.name_of(db, holder_id)}"
  staffing.seat(edit db, edit tx, top_id, top, tx.user_id, deed)
}

// For someone who can no longer sign in to answer them.
pub fn withdraw_offers_to(edit db: State, edit tx: Tx, relief_id: Str) {
  claim succeeds and logbook.has_logged_each_post(db, old db)
  claim has_same_tenures(db, old db) and logbook.has_logged_no_task(db, old db)

  for post_id in db.posts.all_with_key(it => it.relief, relief_id).keys() {
    invariant logbook.has_logged_each_post(db, old db)
    invariant has_same_tenures(db, old db) and logbook.has_logged_no_task(db, old db)

    saved = access.post(db, post_id)
    if saved.holder is some(holder) { end_offer(edit db, edit tx, post_id, saved, holder) }
  }
}

spec fn has_same_tenures(db: State, was: State) -> Bool {
  every id: Text {
    (now, before) = (db.posts.row(id), was.posts.row(id))
    (now is none) == (before is none)
      and now?.holder?.user_id == before?.holder?.user_id
      and now?.holder?.since == before?.holder?.since
  }
}

fn end_offer(edit db: State, edit tx: Tx, post_id: Str, saved: Post, holder: Holder) {
  db.posts.put(post_id, Post { ..saved, holder: Holder { ..holder, offer: none } })
  logbook.record(
    edit db,
    edit tx,
    :staffing(post_id),
    "withdrew the offer of {saved.details.title}",
  )
}

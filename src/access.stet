// Who may do what. Queries and mutations ask these functions, and don't test the user themselves.
import calls
import server/backend { Staff, User }
import server/members
import server/private_rows { Private }
import ./account
import ./board { Tenure }
import ./duties
import ./post { Briefing, Holder, Post }
import ./roles { Role }
import ./standing_duty { Duty }
import ./state { State }
import ./task { Task }

pub fn is_coordinator(user: User) -> Bool { user.role >= Role.coordinator.rank() }

pub fn is_admin(user: User) -> Bool { user.role >= Role.admin.rank() }

pub fn check_may_give_roles(staff: Staff) {
  if staff.role < Role.admin.rank() { fail calls.forbidden("You aren't allowed to do that.") }
}

// Whether People offers to change this account. server/members refuses any other change itself.
pub fn may_change_account(staff: Staff, member: members.Member) -> Bool {
  member.role < staff.role
    or (member.role == staff.role and staff.role >= Role.admin.rank() and member.id != staff.id)
}

// Everyone who is signed in may see every post.
pub fn post(db: State, id: Str) -> Post {
  db.posts.get(id) else fail calls.not_found("That post is no longer on the chart.")
}

// Whether the user may offer this holder's post to a relief, or empty it.
pub fn may_release(user: User, holder: Holder) -> Bool {
  holder.user_id == user.id or is_coordinator(user)
}

pub fn post_to_release(db: State, user: User, id: Str) -> (Post, Holder) {
  saved = post(db, id)
  holder = saved.holder else fail calls.invalid("Nobody holds {saved.details.title} now.")
  if not may_release(user, holder) {
    fail calls.forbidden("You don't hold {saved.details.title}.")
  }

  (saved, holder)
}

// The posts that the user leaves by going off duty, in the order of their ids. They're just the
// user's own, even for a coordinator.
pub fn own_tenures(db: State, user: User) -> List<Tenure> {
  claim every tenure in result { is_own(db, user, tenure) }
  claim every id: Text {
    (any tenure in result { tenure.post_id == id })
      == (db.posts.row(id)?.holder?.user_id == user.id)
  }

  var found = List<Tenure>()
  ids = db.posts.all().keys()
  for _done, id in ids {
    invariant every tenure in found { is_own(db, user, tenure) }
    invariant every other: Text {
      (any tenure in found { tenure.post_id == other })
        == (ids[.._done].has(other) and db.posts.row(other)?.holder?.user_id == user.id)
    }

    if db.posts.get(id)?.holder is some(holder) and holder.user_id == user.id {
      found.push(Tenure(id, holder))
    }
  }

  found
}

pub spec fn is_own(db: State, user: User, tenure: Tenure) -> Bool {
  db.posts.row(tenure.post_id)?.holder is some(holder)
    and holder.user_id == user.id
    and holder.since == tenure.since
}

pub fn post_offered_to(db: State, user: User, id: Str, offer_id: Str) -> (Post, Holder) {
  saved = post(db, id)
  if saved.holder is some(holder)
      and holder.offer is some(offer)
      and offer.relief_id == user.id
      and offer.id == offer_id {
    return (saved, holder)
  }

  fail calls.forbidden("{saved.details.title} isn't on offer to you now.")
}

pub fn may_read_briefings(db: State, user: User, post_id: Str) -> Bool {
  saved = db.posts.get(post_id) else return false
  is_coordinator(user)
    or saved.holder?.offer?.relief_id == user.id
    or duties.answerer(db, post_id) == user.id
}

// This is the only way to look inside a briefing, as main.stet claims.
pub fn briefing(db: State, user: User, stored: Private<Briefing>) -> read Briefing? {
  from stored
  claim (result is not none)
    == (db.posts.row(stored.owner) is some(owner)
      and (user.role >= Role.coordinator.rank()
        or owner.holder?.offer?.relief_id == user.id
        or duties.answerer(db, stored.owner) == user.id))

  if not may_read_briefings(db, user, stored.owner) { return none }
  stored.read(private_rows.read_as(stored.owner))
}

// Everyone who is signed in may see every standing duty.
pub fn standing_duty(db: State, id: Str) -> Duty {
  db.standing_duties.get(id) else fail calls.not_found("That standing duty has been removed.")
}

// Everyone who is signed in may see every task.
pub fn task(db: State, number: Int) -> Task {
  db.tasks.get(number) else fail calls.not_found("There's no task with that number.")
}

pub fn task_to_finish(db: State, user: User, number: Int) -> Task {
  saved = task(db, number)
  answerer_id = duties.answerer(db, saved.details.post_id)
  if answerer_id != user.id {
    name = account.name_of(db, answerer_id)
    fail calls.forbidden("{name} answers for this task, so only they can finish it.")
  }

  saved
}

// Whether the user may edit, move, cancel or reopen a task.
pub fn may_change_task(db: State, user: User, saved: Task) -> Bool {
  is_coordinator(user)
    or saved.author_id == user.id
    or saved.closing?.user_id == user.id
    or duties.answerer(db, saved.details.post_id) == user.id
}

pub fn task_to_change(db: State, user: User, number: Int) -> Task {
  saved = task(db, number)
  if not may_change_task(db, user, saved) {
    fail calls.forbidden(
      "Only its author, whoever answers for it or a coordinator can change this task."
    )
  }

  saved
}

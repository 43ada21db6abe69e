// Who may do what. Queries and mutations ask these functions, and don't test the user themselves.
import calls
import server/backend { User }
import ./post { Holder, Post }
import ./roles { Role }
import ./state { State }

pub fn is_coordinator(user: User) -> Bool { user.role >= Role.coordinator.rank() }

// Everyone who is signed in may see every post.
pub fn post(db: State, id: Str) -> Post {
  db.posts.get(id) else fail calls.not_found("That post is no longer on the chart.")
}

// Whether the user may offer this holder's post to a relief, or empty it.
pub fn may_release(user: User, holder: Holder) -> Bool {
  holder.user_id == user.id or is_coordinator(user)
}

pub fn post_to_release(db: State, user: User, id: Str) -> (Post, Holder) {
  saved = post(db, id)
  holder = saved.holder else fail calls.invalid("Nobody holds {saved.details.title} now.")
  if not may_release(user, holder) {
    fail calls.forbidden("You don't hold {saved.details.title}.")
  }

  (saved, holder)
}

// Who may do what. Queries and mutations ask these functions, and don't test the user themselves.
import calls
import server/backend { User }
import ./post { Post }
import ./roles { Role }
import ./state { State }

pub fn is_coordinator(user: User) -> Bool { user.role >= Role.coordinator.rank() }

// Everyone who is signed in may see every post.
pub fn post(db: State, id: Str) -> Post {
  db.posts.get(id) else fail calls.not_found("That post is no longer on the chart.")
}

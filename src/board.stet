// The chart as everyone sees it.
import server/backend { User }
import ./account
import ./post { top_id }
import ./state { State }

pub data OnDuty { post_title: Text, name: Text }

// Who holds the top post, or none until the center has been opened.
export query in_charge(_: User, db: State) -> OnDuty? {
  top = try db.posts.get(top_id)
  OnDuty { post_title: top.title, name: account.name_of(db, try top.holder?.user_id) }
}

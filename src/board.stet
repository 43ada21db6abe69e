// The chart as everyone sees it.
import server/backend { User }
import ./account
import ./outline
import ./post { top_id }
import ./state { State }

pub data OnDuty { post_title: Text, name: Text }

// Who holds the top post, or none until the center has been opened.
export query in_charge(_: User, db: State) -> OnDuty? {
  top = try db.posts.get(top_id)
  OnDuty { post_title: top.details.title, name: account.name_of(db, try top.holder?.user_id) }
}

pub data PostName { key id: Text, title: Text }

pub data ChartPost { key id: Text, title: Text, purpose: Text, parent_id: Text?, depth: Int }

// Every post, from the top down, with each one followed by those under it.
export query posts(_: User, db: State) -> List<ChartPost> {
  outline.in_order(db).map(placed => ChartPost {
    id: placed.id,
    title: placed.post.details.title,
    purpose: placed.post.details.purpose,
    parent_id: placed.post.parent_id,
    depth: placed.depth,
  })
}

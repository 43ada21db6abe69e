// The chart as everyone sees it.
import server/backend { User }
import ./account
import ./outline
import ./post { PostTitle, Purpose, top_id }
import ./state { State }

pub data OnDuty { post_title: Text, name: Text }

// Who holds the top post, or none until the center has been opened.
export query in_charge(_: User, db: State) -> OnDuty? {
  top = try db.posts.get(top_id)
  OnDuty { post_title: top.details.title, name: account.name_of(db, try top.holder?.user_id) }
}

pub data PostName { key id: Text, title: Text }

pub data ChartPost {
  key id: Text,
  title: PostTitle,
  purpose: Purpose,
  parent_id: Text?,
  depth: Int,
}

export query posts(_: User, db: State) -> List<ChartPost> { chart_posts(db) }

// Every post, from the top down, with each one followed by those under it.
pub fn chart_posts(db: State) -> List<ChartPost> {
  outline.in_order(db).map(placed => ChartPost {
    id: placed.id,
    title: placed.post.details.title,
    purpose: placed.post.details.purpose,
    parent_id: placed.post.parent_id,
    depth: placed.depth,
  })
}

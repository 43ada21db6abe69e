// The chart as everyone sees it.
import server/backend { User }
import ./access
import ./account
import ./duties
import ./outline { Placed }
import ./post { Holder, PostTitle, Purpose, top_id }
import ./state { State }
import ./task { TaskDetails }

pub data OnDuty { post_title: Text, name: Text }

// Who holds the top post, or none until the center has been opened.
export query in_charge(_: User, db: State) -> OnDuty? {
  top = try db.posts.get(top_id)
  OnDuty { post_title: top.details.title, name: account.name_of(db, try top.holder?.user_id) }
}

pub data PostName { key id: Text, title: Text }

pub fn post_name(db: State, id: Str) -> PostName {
  PostName { id, title: access.post(db, id).details.title }
}

pub data Person { key id: Text, name: Text, is_me: Bool }

pub fn person(db: State, viewer_id: Str, id: Str) -> Person {
  Person { id, name: account.name_of(db, id), is_me: id == viewer_id }
}

// One person's time in one post. A page sends this back, so that a late click can't unseat whoever
// came after them.
pub data Tenure { post_id: Text, holder_id: Text, since: Moment }

pub fn Tenure.new(post_id: Str, holder: Holder) -> Tenure {
  Tenure { post_id, holder_id: holder.user_id, since: holder.since }
}

pub data OpenOffer { id: Text, relief: Text, at: Moment }

pub data ChartPost {
  key id: Text,
  title: PostTitle,
  purpose: Purpose,
  parent_id: Text?,
  depth: Int,
  tenure: Tenure?,  // It's none while the post is empty.
  nearest_filled_id: Text,
  answerer: Person,     // Its holder, or else whoever covers it.
  next_in_line: Text?,  // Who would cover it if it were empty.
  offer: OpenOffer?,
  declined_by: Text?,
  own_tasks: Int,      // The open tasks that are attached to it.
  carried_tasks: Int,  // Those, and the ones that reach it from empty posts below.
}

export query posts(user: User, db: State) -> List<ChartPost> { chart_posts(db, user.id) }

// Every post, from the top down, with each one followed by those under it.
pub fn chart_posts(db: State, viewer_id: Str) -> List<ChartPost> {
  carried = carried_counts(db)
  outline.in_order(db).map(placed => describe(db, viewer_id, placed, carried[placed.id]))
}

fn describe(db: State, viewer_id: Str, placed: Placed, carried_tasks: Int) -> ChartPost {
  Placed { id, post, depth } = placed
  ChartPost {
    id,
    title: post.details.title,
    purpose: post.details.purpose,
    parent_id: post.parent_id,
    depth,
    tenure: post.holder.map(holder => Tenure(id, holder)),
    nearest_filled_id: duties.nearest_filled(db, id),
    answerer: person(db, viewer_id, duties.answerer(db, id)),
    next_in_line: post.parent_id.map(above => account.name_of(db, duties.answerer(db, above))),
    offer: (post.holder?.offer).map(offer => OpenOffer {
      id: offer.id,
      relief: account.name_of(db, offer.relief_id),
      at: offer.at,
    }),
    declined_by: (post.holder?.declined_by).map(user_id => account.name_of(db, user_id)),
    own_tasks: open_count(db, id),
    carried_tasks,
  }
}

// Counts each post's open tasks at every post that they pass through.
fn carried_counts(db: State) -> Map<Text, Int> {
  var counts = Map<Text, Int>()
  for post_id in db.posts.all().keys() {
    for passed_id in duties.route(db, post_id) {
      counts.get_or_insert(passed_id, 0) += open_count(db, post_id)
    }
  }

  counts
}

pub fn open_count(db: State, post_id: Str) -> Int { db.tasks.count_by(it => it.open_at, post_id) }

pub data PressingTask { post_id: Text, is_urgent: Bool, due: Moment? }

// The open tasks that are urgent or have a due time. The page counts them, since one can turn
// overdue while nothing changes here.
export query pressing_tasks(_: User, db: State) -> List<PressingTask> {
  var found = List<PressingTask>()
  for row in db.tasks.all_by(it => it.open_at) {
    TaskDetails { post_id, priority, due, .. } = row.value().details
    is_urgent = priority is :urgent
    if is_urgent or due is not none { found.push(PressingTask { post_id, is_urgent, due }) }
  }

  found
}

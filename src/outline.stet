// The shape of the chart: which posts are under which.
import ./post { Post, top_id }
import ./soundness { leads_to }
import ./state { State }

// The ids of the posts that report to this one, in order.
pub fn children(db: State, parent_id: Str) -> List<Text> {
  claim every id: Text { result.has(id) == (db.posts.row(id)?.parent_id == parent_id) }

  var ids = db.posts.all_with_key(it => it.parent, parent_id).keys()
  ids.sort_by(id => db.posts.get(id)?.position else 0)
  ids
}

// Whether a post is `other_id`, or is anywhere below it. A walk up the chart that takes more steps
// than there are posts has gone round a loop.
pub fn is_within(db: State, post_id: Str, other_id: Str) -> Bool {
  claim result == leads_to(db.posts, post_id, other_id, db.posts.size())

  var at = Text(post_id)
  for _steps in 0..db.posts.size() {
    invariant leads_to(db.posts, post_id, other_id, db.posts.size())
      == leads_to(db.posts, at, other_id, db.posts.size() - _steps)

    post = db.posts.get(at) else return false
    if at == other_id { return true }
    at = post.parent_id else return false
  }

  false
}

// These posts' ids, in the chart's order.
pub fn sorted(db: State, ids: [Text]) -> List<Text> {
  claim every id: Text { result.has(id) == ids.has(id) }

  var places = Map<Text, Int>()
  for place, placed in in_order(db) { places[placed.id] = place }
  ids.sorted_by(id => places[id])
}

pub data Placed { id: Text, post: Post, depth: Int }

// Every post, from the top down, with each one followed by those under it.
pub fn in_order(db: State) -> List<Placed> {
  var placed = List<Placed>()
  var to_visit: List<(Text, Int)> = [(top_id, 0)]
  while to_visit.pop() is some((id, depth)) {
    post = db.posts.get(id) else continue
    placed.push(Placed { id, post, depth })
    for child_id in reverse children(db, id) { to_visit.push((child_id, depth + 1)) }
  }

  placed
}

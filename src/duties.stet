// Who answers for what. This is never saved, but worked out from the chart whenever it's needed, so
// it can't fall behind when a post is filled, emptied or moved.
import ./post { Post }
import ./state { State }

// The posts that this one's duties pass through, from itself up to the nearest that's filled.
pub fn route(db: State, post_id: Str) -> List<Text> {
  claim result.first() == post_id
  claim every i in 1..result.size { passes_up(db, result[i - 1], result[i]) }
  claim result.last() is some(last_id) and holder_of(db, last_id) is not none

  var passed = List<Text>(), at = Text(post_id)
  loop {
    invariant if passed.last() is some(below) { passes_up(db, below, at) }

    post = on_chart(db, at)
    passed.push(at)
    if post.holder is not none { return passed }
    at = post.parent_id else panic("the top post is filled")
  }
}

// The id of the post itself if it's filled, or else of the nearest filled one above it.
pub fn nearest_filled(db: State, post_id: Str) -> Text {
  route(db, post_id).last() else panic("a route isn't empty")
}

// The id of the person who answers for a post's tasks.
pub fn answerer(db: State, post_id: Str) -> Text {
  claim route(db, post_id).last() is some(last_id) and holder_of(db, last_id) == result

  // Nobody loses their own post's tasks to someone above them.
  claim if holder_of(db, post_id) is some(holder_id) { result == holder_id }

  on_chart(db, nearest_filled(db, post_id)).holder?.user_id
    else panic("a route ends at a filled post")
}

// The posts whose tasks come with this one: itself, and the empty ones whose duties reach it.
pub fn carried_by(db: State, post_id: Str) -> List<Text> {
  db.posts.all().keys().filter(id => route(db, id).has(post_id))
}

spec fn holder_of(db: State, post_id: Text) -> Text? { db.posts.row(post_id)?.holder?.user_id }

// Whether a post is empty, and reports to `above`.
spec fn passes_up(db: State, post_id: Text, above: Text) -> Bool {
  db.posts.row(post_id) is some(post) and post.holder is none and post.parent_id == above
}

fn on_chart(db: State, post_id: Str) -> Post {
  db.posts.get(post_id) else panic("every post leads up to the top post")
}

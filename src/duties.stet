// Who answers for what. This is never saved, but worked out from the chart whenever it's needed, so
// it can't fall behind when a post is filled, emptied or moved.
import ./outline { Placed }
import ./post { Post, top_id }
import ./soundness { Posts, is_sound, leads_to }
import ./state { State }

// The center's main rule, as the claims use it: a post's duties are its holder's, or else they go
// wherever those of the post above it do.
pub spec fn owed_by(posts: Posts, post_id: Text) -> Text? {
  nearest_holder(posts, post_id, posts.size())
}

spec fn nearest_holder(posts: Posts, post_id: Text, limit: Int) -> Text? {
  decreases max(limit, 0)

  if limit <= 0 { return none }
  post = try posts.row(post_id)
  if post.holder is some(holder) { return holder.user_id }
  nearest_holder(posts, try post.parent_id, limit - 1)
}

// Whether a post's duties come to `goal`: it's that post, or it's empty and those of the post above
// it do.
pub spec fn reaches(posts: Posts, post_id: Text, goal: Text, limit: Int) -> Bool {
  decreases max(limit, 0)

  if limit <= 0 { return false }
  post = posts.row(post_id) else return false
  post_id == goal
    or (post.holder is none
      and post.parent_id is some(above)
      and reaches(posts, above, goal, limit - 1))
}

// The posts that this one's duties pass through, from itself up to the nearest that's filled.
pub fn route(db: State, post_id: Str) -> List<Text> {
  claim is_route(db, post_id, result)
  claim every id: Text {
    result.has(id) == reaches(db.posts, post_id, id, db.posts.size())
  }

  find_route(db, post_id) else panic("every post leads up to the top post")
}

// Returns none if the post isn't on the chart, or if the chart has a loop or a loose end above it.
fn find_route(db: State, post_id: Str) -> List<Text>? {
  claim if result is some(found) { is_route(db, post_id, found) }
  claim if result is some(found) {
    every id: Text {
      found.has(id) == reaches(db.posts, post_id, id, db.posts.size())
    }
  }

  claim if is_sound(db.posts) and db.posts.has(post_id) { result is not none }

  var passed = List<Text>(), at = Text(post_id)
  for _steps in 0..db.posts.size() {
    invariant owed_by(db.posts, post_id) == nearest_holder(db.posts, at, db.posts.size() - _steps)
    invariant every id: Text {
      reaches(db.posts, post_id, id, db.posts.size())
        == (passed.has(id) or reaches(db.posts, at, id, db.posts.size() - _steps))
    }

    invariant if is_sound(db.posts) and db.posts.has(post_id) {
      leads_to(db.posts, at, top_id, db.posts.size() - _steps)
    }

    post = try db.posts.get(at)
    passed.push(at)
    if post.holder is not none { return passed }
    at = try post.parent_id
  }

  none
}

// The id of the post itself if it's filled, or else of the nearest filled one above it.
pub fn nearest_filled(db: State, post_id: Str) -> Text {
  route(db, post_id).last() else panic("a route isn't empty")
}

// The id of the person who answers for a post's tasks.
pub fn answerer(db: State, post_id: Str) -> Text {
  claim owed_by(db.posts, post_id) == result
  claim route(db, post_id).last() is some(last_id) and holder_of(db, last_id) == result

  // Nobody loses their own post's tasks to someone above them.
  claim if holder_of(db, post_id) is some(holder_id) { result == holder_id }

  on_chart(db, nearest_filled(db, post_id)).holder?.user_id
    else panic("a route ends at a filled post")
}

// The same for every post, by its id. This takes one pass down the chart, where asking `answerer`
// about each would take one walk up it for each.
pub fn answerers(db: State) -> Map<Text, Text> {
  var found = Map<Text, Text>()
  for Placed { id, post, .. } in outline.in_order(db) {
    found[id] = post.holder?.user_id else found[post.parent_id else panic("the top post is filled")]
  }

  found
}

// The posts whose tasks come with this one: itself, and the empty ones whose duties reach it.
pub fn carried_by(db: State, post_id: Str) -> List<Text> {
  claim every id: Text {
    result.has(id) == reaches(db.posts, id, post_id, db.posts.size())
  }

  db.posts.all().keys().filter(id => route(db, id).has(post_id))
}

// When a filled post changes hands, so do the duties that reach it, and no others.
pub proof fn changing_hands(before: Posts, after: Posts, post_id: Text, id: Text, limit: Int) {
  decreases max(limit, 0)
  require before.row(post_id)?.holder is not none, after.row(post_id)?.holder is not none
  require after.differs_only_at(before, post_id)
  claim nearest_holder(after, id, limit)
    == if reaches(before, id, post_id, limit) {
      after.row(post_id)?.holder?.user_id
    } else {
      nearest_holder(before, id, limit)
    }

  if limit > 0 and before.row(id)?.parent_id is some(above) {
    changing_hands(before, after, post_id, above, limit - 1)
  }
}

// The claims above are about calls that return. This proves that on a sound chart they all do, so
// that somebody answers for every post. Nothing calls it.
pub fn someone_answers(db: State, post_id: Str) -> Text {
  proved require is_sound(db.posts), db.posts.has(post_id)
  claim never panics
  claim terminates

  answerer(db, post_id)
}

pub spec fn tasks_are_on_chart(db: State) -> Bool {
  every number: Int {
    if db.tasks.row(number) is some(task) { db.posts.row(task.details.post_id) is not none }
  }
}

// Whether these posts start at this one, go up through empty ones, and end at the filled one
// whose holder answers for it.
spec fn is_route(db: State, post_id: Text, ids: [Text]) -> Bool {
  ids.first() == post_id
    and (every i in 1..ids.size { passes_up(db, ids[i - 1], ids[i]) })
    and ids.last() is some(last_id)
    and holder_of(db, last_id) is not none
    and holder_of(db, last_id) == owed_by(db.posts, post_id)
}

spec fn holder_of(db: State, post_id: Text) -> Text? { db.posts.row(post_id)?.holder?.user_id }

// Whether a post is empty, and reports to `above`.
spec fn passes_up(db: State, post_id: Text, above: Text) -> Bool {
  db.posts.row(post_id) is some(post) and post.holder is none and post.parent_id == above
}

fn on_chart(db: State, post_id: Str) -> Post {
  db.posts.get(post_id) else panic("every post leads up to the top post")
}

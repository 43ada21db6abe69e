// What it means for the chart to be in one piece, and why each way of redrawing it leaves it so.
// Nothing here runs. state.stet uses it to prove that the saved chart is always sound.
import server/store
import ./post { Post, PostIndexes, top_id }

pub type Posts = store.Table<Text, Post, store.InMemory, PostIndexes>

// Only the top post has none above it, and every post leads up to that one.
pub spec fn is_sound(posts: Posts) -> Bool {
  opaque

  every id: Text {
    if posts.row(id) is some(post) {
      (id == top_id) == (post.parent_id is none) and leads_to(posts, id, top_id, posts.size())
    }
  }
}

// Whether a walk up the chart from `id` comes to `goal`, having visited at most `limit` posts.
pub spec fn leads_to(posts: Posts, id: Text, goal: Text, limit: Int) -> Bool {
  decreases max(limit, 0)
  claim if result { posts.row(id) is not none and posts.row(goal) is not none }

  if limit <= 0 { return false }
  post = posts.row(id) else return false
  id == goal or (post.parent_id is some(above) and leads_to(posts, above, goal, limit - 1))
}

// Whether a post is on both charts under the same post, or else on neither.
pub spec fn is_in_same_place(before: Posts, after: Posts, id: Text) -> Bool {
  (before.row(id) is none) == (after.row(id) is none)
    and before.row(id)?.parent_id == after.row(id)?.parent_id
}

pub spec fn has_same_shape(before: Posts, after: Posts) -> Bool {
  every id: Text { is_in_same_place(before, after, id) }
}

// ## Changes that keep the chart sound

pub proof fn keeping_the_shape(before: Posts, after: Posts) {
  claim if is_sound(before) and has_same_shape(before, after) { is_sound(after) }

  if is_sound(before) and has_same_shape(before, after) {
    prove every id: Text {
      if after.row(id) is not none { leads_to(after, id, top_id, after.size()) }
    } by {
      walk_is_same(before, after, id, before.size())
      size_is_enough(after, id, top_id, before.size())
    }
  }
}

// A post is added or moved under one that wasn't below it, and the others stay where they are.
pub proof fn placing_a_post(before: Posts, after: Posts, placed_id: Text, parent_id: Text) {
  require after.row(placed_id)?.parent_id == parent_id
  require before.row(parent_id) is not none,
    not leads_to(before, parent_id, placed_id, before.size())
  require every id: Text { id == placed_id or is_in_same_place(before, after, id) }
  claim if is_sound(before) { is_sound(after) }

  if is_sound(before) {
    size = before.size()
    walk_misses_placed(before, after, placed_id, parent_id, size)
    prove every id: Text {
      if after.row(id) is not none { leads_to(after, id, top_id, after.size()) }
    } by {
      if id == placed_id {
        size_is_enough(after, id, top_id, size + 1)
      } else {
        walk_follows_placed(before, after, placed_id, size + 1, id, size)

        // That walk may take the old way to the placed post, and then its new way to the top.
        size_is_enough(after, id, top_id, size + size + 1)
      }
    }
  }
}

// Whether the only change of shape is that a post has gone, and those under it have gone up a
// level.
pub spec fn is_spliced_out(before: Posts, after: Posts, removed_id: Text) -> Bool {
  after.row(removed_id) is none and every id: Text {
    if id == removed_id {
      true
    } else if before.row(id)?.parent_id == removed_id {
      after.row(id)?.parent_id == before.row(removed_id)?.parent_id
    } else {
      is_in_same_place(before, after, id)
    }
  }
}

pub proof fn removing_a_post(before: Posts, after: Posts, removed_id: Text) {
  require before.row(removed_id)?.parent_id is some(heir_id) and heir_id != removed_id
  require is_spliced_out(before, after, removed_id)
  claim if is_sound(before) { is_sound(after) }

  if is_sound(before) {
    prove every id: Text {
      if after.row(id) is not none { leads_to(after, id, top_id, after.size()) }
    } by {
      walk_skips_removed(before, after, removed_id, id, before.size())
      size_is_enough(after, id, top_id, before.size())
    }
  }
}

// ## Walks

proof fn walk_is_same(before: Posts, after: Posts, id: Text, limit: Int) {
  require has_same_shape(before, after), leads_to(before, id, top_id, limit)
  decreases max(limit, 0)
  claim leads_to(after, id, top_id, limit)

  if id != top_id and before.row(id)?.parent_id is some(above) {
    walk_is_same(before, after, above, limit - 1)
  }
}

proof fn walk_misses_placed(before: Posts, after: Posts, placed_id: Text, id: Text, limit: Int) {
  require every other: Text { other == placed_id or is_in_same_place(before, after, other) }
  require leads_to(before, id, top_id, limit), not leads_to(before, id, placed_id, limit)
  decreases max(limit, 0)
  claim leads_to(after, id, top_id, limit)

  if id != top_id and before.row(id)?.parent_id is some(above) {
    walk_misses_placed(before, after, placed_id, above, limit - 1)
  }
}

proof fn walk_follows_placed(
  before: Posts,
  after: Posts,
  placed_id: Text,
  detour: Int,
  id: Text,
  limit: Int,
) {
  require every other: Text { other == placed_id or is_in_same_place(before, after, other) }
  require leads_to(before, id, top_id, limit), leads_to(after, placed_id, top_id, detour)
  decreases max(limit, 0)
  claim leads_to(after, id, top_id, limit + detour)

  if id == placed_id {
    more_is_enough(after, id, top_id, detour, limit + detour)
  } else if id != top_id and before.row(id)?.parent_id is some(above) {
    walk_follows_placed(before, after, placed_id, detour, above, limit - 1)
  }
}

proof fn walk_skips_removed(before: Posts, after: Posts, removed_id: Text, id: Text, limit: Int) {
  require is_spliced_out(before, after, removed_id), removed_id != top_id, id != removed_id
  require before.row(removed_id)?.parent_id is some(heir_id) and heir_id != removed_id
  require leads_to(before, id, top_id, limit)
  decreases max(limit, 0)
  claim leads_to(after, id, top_id, limit)

  if id != top_id and before.row(id)?.parent_id is some(above) {
    if above != removed_id {
      walk_skips_removed(before, after, removed_id, above, limit - 1)
    } else if before.row(above)?.parent_id is some(next) {
      walk_skips_removed(before, after, removed_id, next, limit - 2)
      more_is_enough(after, next, top_id, limit - 2, limit - 1)
    }
  }
}

proof fn more_is_enough(posts: Posts, id: Text, goal: Text, limit: Int, more: Int) {
  require leads_to(posts, id, goal, limit), limit <= more
  decreases max(limit, 0)
  claim leads_to(posts, id, goal, more)

  if id != goal and posts.row(id)?.parent_id is some(above) {
    more_is_enough(posts, above, goal, limit - 1, more - 1)
  }
}

// A walk that arrives visits no post twice, so it's no longer than the chart is large.
proof fn size_is_enough(posts: Posts, id: Text, goal: Text, limit: Int) {
  require leads_to(posts, id, goal, limit)
  claim leads_to(posts, id, goal, posts.size())

  ids_are_enough(posts, id, goal, limit, posts.contents().keys())
}

// `ids` has every post that's within `limit` of the goal. If this one is the farthest, the rest of
// its walk does without it.
proof fn ids_are_enough(posts: Posts, id: Text, goal: Text, limit: Int, ids: [Text]) {
  require leads_to(posts, id, goal, limit)
  require every other: Text {
    if leads_to(posts, other, goal, limit) { ids.has(other) }
  }

  decreases max(limit, 0)
  claim leads_to(posts, id, goal, ids.size)

  prove every other: Text {
    if leads_to(posts, other, goal, limit - 1) { ids.has(other) }
  } by {
    more_is_enough(posts, other, goal, limit - 1, limit)
  }

  if leads_to(posts, id, goal, limit - 1) {
    ids_are_enough(posts, id, goal, limit - 1, ids)
  } else if id != goal and posts.row(id)?.parent_id is some(above) and ids.find(id) is some(at) {
    ids_are_enough(posts, above, goal, limit - 1, ids.without(at))
  }
}

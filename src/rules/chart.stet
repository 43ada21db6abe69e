// The rules on the chart's shape, and on who may redraw it.
part of rules

pub fn on_chart(before: State, after: State, edit tx: Tx) {
  kept_top = tx.keeps_rule("the top post is never emptied or removed", top_stays(before, after))
  proved require kept_top

  kept_chart =
    tx.keeps_rule("only a coordinator changes the chart", chart_is_coordinated(before, after, tx))
  proved require kept_chart

  kept_size = tx.keeps_rule("no post is added to a full chart", chart_is_bounded(before, after))
  proved require kept_size

  kept_holders = tx.keeps_rule(
    "redrawing the chart changes no holder and no offer",
    redrawing_keeps_holders(before, after),
  )
  proved require kept_holders
}

pub fn chart_invariants(before: State, after: State, edit checks: Checks) {
  checks.guard_rule("every post leads up to the top post", posts_lead_to_top(before, after))
}

fn top_stays(before: State, after: State) -> Bool {
  after.posts.all_changes(before.posts, (id, old_post, new_post) => {
    id != top_id or old_post?.holder is none or new_post?.holder is not none
  })
}

fn chart_is_coordinated(before: State, after: State, tx: Tx) -> Bool {
  is_coordinator(tx) or has_same_chart(before, after)
}

// This only judges a post that's added, so a larger chart that an earlier release saved still
// works.
fn chart_is_bounded(before: State, after: State) -> Bool {
  after.posts.size() <= max_posts
    or after.posts.all_changes(before.posts, (_, old_post, _) => old_post is not none)
}

// The rules on holders let a coordinator empty a post or end its offer. This keeps that from being
// a side effect of adding, renaming, moving or removing a post, whether that one or another.
fn redrawing_keeps_holders(before: State, after: State) -> Bool {
  is_opening = not before.posts.has(top_id)
  has_same_chart(before, after)
    or after.posts.all_changes(before.posts, (id, old_post, new_post) => {
      old_post?.holder == new_post?.holder or (is_opening and id == top_id)
    })
}

fn has_same_chart(before: State, after: State) -> Bool {
  after.posts.all_changes(before.posts, (_, old_post, new_post) => {
    old_post?.details == new_post?.details
      and old_post?.position == new_post?.position
      and old_post?.parent_id == new_post?.parent_id
  })
}

// A loop or a loose end has to go through a post that was added or moved, so only those are
// followed. When a release starts, `before` is empty, and that's all of them.
fn posts_lead_to_top(before: State, after: State) -> Bool {
  claim if result and before.posts.size() == 0 { is_sound(after.posts) }

  if before.posts.size() == 0 { return all_lead_to_top(after) }
  after.posts.all_changes(before.posts, (id, old_post, new_post) => match new_post {
    some(post) if old_post is some(was) and was.parent_id == post.parent_id => true
    some(post) => leads_to_top(after, id, post)
    none => after.posts.count_by(it => it.parent, id) == 0
  })
}

fn all_lead_to_top(db: State) -> Bool {
  claim if result { is_sound(db.posts) }

  db.posts.all().to_list().all(((id, post)) => leads_to_top(db, id, post))
}

fn leads_to_top(db: State, id: Str, post: Post) -> Bool {
  (id == top_id) == (post.parent_id is none) and outline.is_within(db, id, top_id)
}

import ../post { Holder, PostDetails }

fn new_post_under(parent_id: Str) -> Post {
  Post { details: PostDetails { title: "A new post" }, parent_id }
}

type Redrawing = add | rename | move | reorder | remove

fn redraw(edit db: State, redrawing: Redrawing) {
  match redrawing {
    :add => db.posts.insert("new", new_post_under("shelter"))
    :rename => _ = db.posts.update("shelter", post => { post.details.title = "Chief" })
    :move => _ = db.posts.update("shelter", post => { post.parent_id = "media" })
    :reorder => _ = db.posts.update("shelter", post => { post.position += 1 })
    :remove => db.posts.remove("media")
  }
}

test "not even a coordinator can remove the top post" {
  expect broken_if_logged("cora", db => db.posts.remove(top_id))
    == "the top post is never emptied or removed"
}

test "only a coordinator changes the chart" {
  added = new_post_under(top_id)
  id = each("new", "kitchen")
  expect broken_if_logged("cora", db => db.posts.put(id, added)) == ""

  rule = "only a coordinator changes the chart"
  expect broken_if_logged("ann", db => db.posts.put(id, added)) == rule
  expect broken_if_logged("ann", db => db.posts.remove("media")) == rule
  expect broken_if_logged("bo", db => _ =
      db.posts.update("shelter", post => { post.details.title = "Chief" }))
    == rule
}

test "no post is added to a full chart, though a larger one still opens and can be redrawn" {
  size = each(1_999, 2_000, 2_500)
  var before = sample_state(), tx = change_by("cora")
  for count in before.posts.size()..size { before.posts.insert("{count}", post_under(top_id)) }
  expect posts_lead_to_top(State {}, before)

  var after = copy before
  redrawing = Redrawing.all[each(0..5)]
  redraw(edit after, redrawing)
  expect first_broken(before, after, edit tx)
    == if redrawing is :add and size >= 2_000 { "no post is added to a full chart" } else { "" }
}

test "redrawing the chart changes no holder and no offer" {
  redrawing = Redrawing.all[each(0..5)]
  expect broken_if_logged("cora", db => redraw(edit db, redrawing)) == ""

  // Cora may do any of these by itself.
  seatings: List<(Text, Holder?)> = [
    ("shelter", none),
    (top_id, held_by("ann")),
    ("kitchen", held_by("cora")),
  ]
  for (post_id, holder) in seatings {
    expect broken_if_logged("cora", db => seat(edit db, post_id, holder)) == ""
    broken = broken_if_logged("cora", db => {
      redraw(edit db, redrawing)
      seat(edit db, post_id, holder)
    })

    expect broken == "redrawing the chart changes no holder and no offer"
  }
}

test "a post isn't removed from under its holder" {
  expect broken_if_logged("cora", db => db.posts.remove("shelter"))
    == "redrawing the chart changes no holder and no offer"
}

test "the chart has no loop, loose end or second top" {
  rule = "every post leads up to the top post"
  parent_id = each("kitchen", "shelter", "nowhere")
  expect broken_if_logged(
    "cora",
    db => db.posts.put("shelter", post_under(parent_id, held_by("bo"))),
  ) == rule
  expect broken_if_logged("cora", db => db.posts.put("shelter", post_under(none, held_by("bo"))))
    == rule
  expect broken_if_logged(
    "cora",
    db => db.posts.put(top_id, post_under("shelter", offering("ann", "di"))),
  ) == rule
  expect broken_if_logged("cora", db => db.posts.remove("roads")) == rule
}

test "a release doesn't start on a chart that has a loop, a loose end or a second top" {
  var saved = sample_state()
  expect posts_lead_to_top(State {}, saved)
  parent_id: Text? = each(some("kitchen"), some("nowhere"), none)
  saved.posts.put("shelter", post_under(parent_id, held_by("bo")))
  expect not posts_lead_to_top(State {}, saved)
}

import server/members
import ../post { Holder }

test "nobody is put in a post, and nobody seizes one" {
  expect broken_if_logged("cy", db => seat(edit db, "kitchen", held_by("cy"))) == ""

  rule = "a post is only filled by someone who takes it or accepts it"
  expect broken_if_logged("cora", db => seat(edit db, "kitchen", held_by("cy"))) == rule
  expect broken_if_logged(each("bo", "cy", "cora"), db => seat(edit db, "shelter", held_by("cy")))
    == rule
}

test "a held post only passes to the relief, by their own doing" {
  expect broken_if_logged("di", db => seat(edit db, top_id, held_by("di"))) == ""

  rule = "a post is only filled by someone who takes it or accepts it"
  expect broken_if_logged(each("ann", "cora"), db => seat(edit db, top_id, held_by("di"))) == rule
  expect broken_if_logged(each("cy", "di"), db => seat(edit db, top_id, held_by("cy"))) == rule
}

// The rule that's broken if someone disables an account, puts `heir` in a post and logs that.
fn broken_by_takeover(name: Str, disabled: Str, post_id: Str, heir: Str) -> Text {
  var after = sample_state(), tx = change_by(name)
  before = copy after
  disable(edit tx, disabled)
  seat(edit after, post_id, held_by(heir))
  log(edit after, name, :staffing(post_id))
  first_broken(before, after, edit tx)
}

test "only the top post passes without an offer, and only to whoever disables its holder" {
  expect broken_by_takeover("cora", "ann", top_id, "cora") == ""

  rule = "a post is only filled by someone who takes it or accepts it"
  expect broken_by_takeover("cora", "cy", top_id, "cora") == rule
  expect broken_by_takeover("cora", "ann", top_id, each("cy", "di")) == rule
  expect broken_by_takeover("cy", "ann", top_id, "cy") == rule
  expect broken_by_takeover("cora", "bo", "shelter", "cora") == rule
}

// Di accepts the top post, Cy takes the kitchen, and Bo stays in the shelter.
test "a holder's time in a post starts when they come to hold it, and isn't moved" {
  (name, post_id) = each(("di", top_id), ("cy", "kitchen"), ("bo", "shelter"))
  since = Moment.epoch() + 1h
  expect broken_if_logged(name, db => seat(edit db, post_id, Holder { ..held_by(name), since }))
    == "a holder's time in a post starts when they come to hold it"
}

test "only its holder or a coordinator empties a post" {
  expect broken_if_logged(each("bo", "cora"), db => seat(edit db, "shelter", none)) == ""
  expect broken_if_logged("ann", db => seat(edit db, "shelter", none))
    == "only its holder or a coordinator empties a post"
}

test "only its holder or a coordinator offers a post" {
  offered = offering("bo", "cy")
  expect broken_if_logged(each("bo", "cora"), db => seat(edit db, "shelter", offered)) == ""
  expect broken_if_logged(each("ann", "cy"), db => seat(edit db, "shelter", offered))
    == "only its holder or a coordinator offers a post"
}

test "only its holder, its relief or a coordinator ends an offer" {
  expect broken_if_logged(each("ann", "di", "cora"), db => seat(edit db, top_id, held_by("ann")))
    == ""
  expect broken_if_logged("bo", db => seat(edit db, top_id, held_by("ann")))
    == "only its holder, its relief or a coordinator ends an offer"
}

test "an open offer isn't turned to another relief, or inherited by the next holder" {
  rule = "an open offer stays as it was made"
  expect broken_if_logged(each("ann", "cora"), db => seat(edit db, top_id, offering("ann", "cy")))
    == rule
  expect broken_if_logged("di", db => seat(edit db, top_id, offering("di", "di"))) == rule
}

type Loss = disabled | removed | password_cleared

test "every holder and relief has an account that works" {
  (name, rule) = each(
    ("cy", ""),
    ("ann", "every holder has an account that works"),
    ("bo", "every holder has an account that works"),
    ("di", "every relief has an account that works"),
  )

  (db, id, permission) = (sample_state(), id_of(name), members.allowed_by_app())
  var tx = change_by("cora")
  match Loss.all[each(0..3)] {
    :disabled => disable(edit tx, name)
    :removed => members.remove_account(edit tx, id, permission, state.database)
    :password_cleared =>
      members.set_password(edit tx, id, members.no_password(), permission, state.database)
  }

  expect first_broken(db, db, edit tx) == rule
}

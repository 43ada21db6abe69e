import calls
import server/backend
import ../board
import ../handovers
import ../offers
import ../post { PostDetails }

test "a new name looks like no other" {
  name = each("Anne", "A nn\u{200b}", "\u{3164}")
  broken = broken_if_logged("cora", db => {
    db.names.put(id_of("ann"), "Ann")
    db.names.put(id_of("bo"), name)
  })

  expect broken == if name == "Anne" { "" } else { "a new name looks like no other" }
}

test "a new name doesn't read like a change of name, though a saved one may" {
  var before = sample_state(), tx = change_by("cora")
  before.names.put(id_of("ann"), "Chief (now Di)")
  var after = copy before
  name = each("Bo (Fire)", "Bo ( NOW Ann)")
  after.names.put(id_of("bo"), name)
  expect first_broken(before, after, edit tx)
    == if name == "Bo (Fire)" { "" } else { "a new name doesn't read like a change of name" }
}

// The sample's posts all have one title, which shows that those that are already saved can stay.
test "a new title looks like no other" {
  title = each("A pest", "a  post", "\u{3164}")
  post = Post { details: PostDetails { title }, parent_id: top_id }
  id = each("new", "media")
  expect broken_if_logged("cora", db => db.posts.put(id, post))
    == if title == "A pest" { "" } else { "a new title looks like no other" }
}

test "a new name or title is on one line" {
  label = each("Night Desk", "Night\nDesk")
  rule = if label == "Night Desk" { "" } else { "a new name or title is on one line" }
  expect broken_if_logged("cora", db => db.names.put(id_of("bo"), label)) == rule
  post = Post { details: PostDetails { title: label }, parent_id: top_id }
  expect broken_if_logged("cora", db => db.posts.put(each("new", "media"), post)) == rule
}

test "a name and a title that were saved in two lines stay, and their post can be handed over" {
  var before = sample_state()
  before.names.put(id_of("di"), "Di\nNight")
  _ = before.posts.update(top_id, post => { post.details.title = "Night\nDesk" })
  var after = copy before, tx = change_by("di")
  di = backend.fake_user(id_of("di"))
  account.set_name(edit after, edit tx, di.id, "Di\nNight")
  handovers.accept(di, edit after, edit tx, calls.Seen.of(offers.terms(before, top_id, "1")))
  expect first_broken(before, after, edit tx) == ""
  expect board.in_charge(di, after) == board.OnDuty { post_title: "Night\nDesk", name: "Di\nNight" }
}

test "only a coordinator can set someone else's name" {
  expect broken_if_logged(each("ann", "cora"), db => db.names.put(id_of("ann"), "Ann")) == ""
  expect broken_if_logged("bo", db => db.names.put(id_of("ann"), "Ann"))
    == "only a coordinator can set someone else's name"
}

test "anyone's change may remove a name whose account is gone, but no other" {
  id = each("gone", id_of("ann"))
  var before = sample_state()
  before.names.put(id, "Ann")
  expect broken_by("bo", before: before, db => db.names.remove(id))
    == if id == "gone" { "" } else { "only a coordinator can set someone else's name" }
}

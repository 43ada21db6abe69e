// These tests break each rule on purpose. The mutations never do, so nothing else would notice if
// a rule were weakened or removed.
import server/saved_state
import ./entry { Entry }
import ./post { Holder, Post }

fn held_by(user_id: Str) -> Holder { Holder { user_id, since: Moment.epoch() } }

fn logged_by(user_id: Str) -> Entry {
  at = Moment.epoch()
  Entry { at, user_id, name: "", topic: :chart, deed: "", remark: "", subject_id: top_id }
}

// Ann holds the top post.
fn sample_state() -> State {
  var sample = State {}
  sample.posts.insert(top_id, Post { title: "Top", parent_id: none, holder: held_by("ann") })
  sample.log.insert("1", logged_by("ann"))
  sample
}

// Returns the name of the rule that this edit breaks, or "". Only Cora is a coordinator.
fn broken_by(user_id: Str, make_edit: fn(edit State)) -> Text {
  role = if user_id == "cora" { Role.coordinator } else { Role.responder }
  before = sample_state()
  var after = copy before, tx = saved_state.fake_tx(user_id, Moment.epoch(), role.rank())
  make_edit(edit after)
  saved_state.run_rules(before, after, edit tx)
  if tx.broken_rule is some(rule) { "{rule.text()}" } else { "" }
}

test "only a coordinator can set someone else's name" {
  expect broken_by(each("ann", "cora"), db => db.names.put("ann", "Ann")) == ""
  expect broken_by("bo", db => db.names.put("ann", "Ann"))
    == "only a coordinator can set someone else's name"
}

test "not even a coordinator can remove the top post" {
  expect broken_by("cora", db => db.posts.remove(top_id))
    == "the top post is never emptied or removed"
}

test "only a coordinator changes the chart" {
  added = Post { title: "Media", parent_id: top_id }
  expect broken_by("cora", db => db.posts.put("media", added)) == ""
  expect broken_by("ann", db => db.posts.put("media", added))
    == "only a coordinator changes the chart"
}

test "the log is only added to, and each entry is its author's own" {
  expect broken_by("bo", db => db.log.put("2", logged_by("bo"))) == ""
  expect broken_by("bo", db => db.log.put("2", logged_by("ann")))
    == "nothing is logged in someone else's name"

  rule = "nothing in the log is changed or removed"
  expect broken_by("cora", db => db.log.put("1", logged_by("cora"))) == rule
  expect broken_by(each("ann", "cora"), db => db.log.remove("1")) == rule
}

// The sample center that the tests in rules/ start from, and how they judge a change to it. They
// break each rule on purpose. The mutations never do, so nothing else would notice if a rule were
// weakened or removed.
import clock { FakeRandom }
import sim
import system
import tasks
import server/members
import server/private_rows { Private }
import server/saved_state
import ./entry { Entry, Subject }
import ./post { Briefing, Holder, Offer, Post, PostDetails }
import ./standing_duty { Duty, DutyDetails }
import ./task { Closing, Outcome, Task, TaskDetails }
import ./handovers
import ./staffing

// ## Judging a change

// The name of the first rule that's broken if this person makes just this edit, or "".
fn broken_by(name: Str, before: State = sample_state(), make_edit: fn(edit State)) -> Text {
  var after = copy before, tx = change_by(name)
  make_edit(edit after)
  first_broken(before, after, edit tx)
}

// The same, if they also log an entry about each post's staffing and each task. That gets an edit
// past the rules on the log, when it's meant to test another.
fn broken_if_logged(name: Str, make_edit: fn(edit State)) -> Text {
  broken_by(name, db => {
    make_edit(edit db)
    for id in db.posts.all().keys() { log(edit db, name, :staffing(id)) }
    for number in db.tasks.all().keys() { log(edit db, name, :task(number)) }
  })
}

// For a test that changes an account too, or calls a mutation, and so has its own Tx.
fn first_broken(before: State, after: State, edit tx: Tx) -> Text {
  saved_state.run_rules(before, after, edit tx)
  if tx.broken_rule is some(rule) { "{rule.text()}" } else { "" }
}

// ## People

const people: List<Text> = ["ann", "bo", "cy", "di", "cora"]

// Gives everyone an account. Those can't choose their ids, but get the same ones each time.
fn accounts(password: members.PasswordHash) -> members.Members {
  with Random = FakeRandom() {
    var tx = saved_state.fake_tx("", Moment.epoch())
    for name in people {
      _ = members.add_account(edit tx, "{name}@example.com", password, state.database)
    }

    tx.members
  }
}

const everyone = accounts(members.no_password()).list().items

fn id_of(name: Str) -> Text {
  everyone.first_where(member => member.name == "{name}@example.com")?.id else never
}

// An account with no password is only an invitation, and hashing one takes an open store.
fn a_password() -> members.PasswordHash {
  sim.fast_hashes()
  with Fs, Disk, FileInfo, FileControl = system.FakeDisk(), Env = system.FakeEnv() {
    with saved_state.Store = state.database.open(state.store_options) {
      members.hash_password("a-password", state.database)
    }
  }
}

// A change by this person. Only Cora is a coordinator.
fn change_by(name: Str) -> Tx {
  role = if name == "cora" { Role.coordinator } else { Role.responder }
  var tx = saved_state.fake_tx(id_of(name), Moment.epoch(), role.rank())
  tx.members = accounts(a_password())
  tx
}

fn disable(edit tx: Tx, name: Str) {
  members.disable(edit tx, id_of(name), members.allowed_by_app(), state.database)
}

// ## Rows

fn held_by(name: Str) -> Holder { Holder { user_id: id_of(name), since: Moment.epoch() } }

fn offering(name: Str, relief: Str) -> Holder {
  Holder { ..held_by(name), offer: Offer { id: "1", relief_id: id_of(relief), at: Moment.epoch() } }
}

fn post_under(parent_id: Text?, holder: Holder? = none) -> Post {
  Post { details: PostDetails { title: "A post" }, parent_id, holder }
}

fn briefing(note: Str, post_id: Str = "media") -> Private<Briefing> {
  Private(post_id, Briefing { author_id: id_of("bo"), relief_id: none, at: Moment.epoch(), note })
}

fn entry_by(name: Str, subject: Subject = :chart(top_id)) -> Entry {
  at = Moment.epoch()
  Entry { at, user_id: id_of(name), name, subject, deed: "", remark: "" }
}

// Its revision is one more than that of the sample's task.
fn task_at(post_id: Str, closing: Closing? = none) -> Task {
  Task {
    details: TaskDetails { title: "Cook", post_id },
    author_id: id_of("ann"),
    closing,
    revision: 2,
  }
}

fn closed_by(name: Str, outcome: Outcome) -> Closing {
  Closing { outcome, user_id: id_of(name), at: Moment.epoch(), post_title: "" }
}

fn arrival_duty(post_id: Str) -> Duty {
  Duty { post_id, details: DutyDetails { title: "Check", kind: :on_arrival }, next_round: none }
}

// Each change is made at the epoch.
fn hourly_duty(post_id: Str, next_round_in: Duration) -> Duty {
  details = DutyDetails { title: "Count", kind: :repeating(60) }
  Duty { post_id, details, next_round: Moment.epoch() + next_round_in }
}

// Ann holds the top post, and has offered it to Di. Under it is "shelter", which Bo holds, and
// under that "kitchen", which is empty and has a task. The rest are empty: "media" and "roads"
// under the top post, and "bridges" under "roads", which has a task that Cy canceled.
fn sample_state() -> State {
  var sample = State {}
  sample.posts.insert(top_id, post_under(none, offering("ann", "di")))
  sample.posts.insert("shelter", post_under(top_id, held_by("bo")))
  sample.posts.insert("kitchen", post_under("shelter"))
  sample.posts.insert("media", post_under(top_id))
  sample.posts.insert("roads", post_under(top_id))
  sample.posts.insert("bridges", post_under("roads"))
  for post_id in [top_id, "shelter", "media"] {
    sample.briefings.insert((post_id, "1"), briefing("All quiet", post_id))
  }

  sample.tasks.insert(1, Task { ..task_at("kitchen"), revision: 1 })
  sample.tasks.insert(2, Task { ..task_at("bridges", closed_by("cy", :canceled)), revision: 1 })
  sample.log.insert("1", entry_by("ann"))
  sample
}

// The sample, in which "roads" has the arrival duty "radio", and the hourly duty "count".
fn sample_with_duties(next_round_in: Duration = 1h) -> State {
  var sample = sample_state()
  sample.standing_duties.insert("radio", arrival_duty("roads"))
  sample.standing_duties.insert("count", hourly_duty("roads", next_round_in))
  sample
}

// ## Edits

fn seat(edit db: State, post_id: Str, holder: Holder?) {
  db.posts.put(post_id, Post { ..(db.posts.get(post_id) else panic("no such post")), holder })
}

fn log(edit db: State, name: Str, subject: Subject) {
  db.log.insert("{db.log.size() + 1}", entry_by(name, subject))
}

type DutyChange = add | retitle | pause | postpone | remove

fn change_duty(edit db: State, change: DutyChange) {
  match change {
    :add => db.standing_duties.insert("new", arrival_duty("roads"))
    :retitle => _ = db.standing_duties.update("radio", duty => { duty.details.title = "Rest" })
    :pause => _ = db.standing_duties.update("count", duty => { duty.is_paused = true })
    :postpone => db.standing_duties.put("count", hourly_duty("roads", 2h))
    :remove => db.standing_duties.remove("count")
  }
}

// ## All the rules at once

// A request may take 10 s, and a chart that an earlier release saved may be of any size.
test "the rules keep up with the disabling of someone who holds a great many posts" {
  set_time_limit(2m)
  var before = sample_state(), tx = change_by("cora"), parent_id = "media"
  for count in 0..12_000 {
    before.posts.insert("{count}", post_under(parent_id, held_by("cy")))
    parent_id = "{count}"
  }

  seat(edit before, top_id, held_by("cy"))
  for count in 0..500 {
    before.standing_duties.insert("{count}", arrival_duty(top_id))
  }

  var after = copy before
  disable(edit tx, "cy")
  handovers.take_over_top(edit after, edit tx, before.posts.get(top_id) else never, id_of("cy"))
  staffing.stand_down_everywhere(edit after, edit tx, id_of("cy"))
  limits = tasks.Limits { cpu: :total(5s) }
  expect tasks.isolated(limits: limits, () => {
    var judged = copy tx
    first_broken(before, after, edit judged)
  }) == ""
}

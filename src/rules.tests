// These tests break each rule on purpose. The mutations never do, so nothing else would notice if
// a rule were weakened or removed.
import calls
import clock { FakeRandom }
import sim
import system
import tasks
import server/backend
import server/members
import server/private_rows { Private }
import server/saved_state
import ./entry { Entry, Subject }
import ./invitation { Batch, Invitation, Stage }
import ./post { Briefing, Holder, Offer, Post, PostDetails }
import ./standing_duty { Duty, DutyDetails }
import ./task { Closing, Outcome, Raised, Task, TaskDetails, max_open_by_author }
import ./handovers
import ./staffing
import ./offers
import ./board

const people: List<Text> = ["ann", "bo", "cy", "di", "cora"]

// Gives everyone an account. Those can't choose their ids, but get the same ones each time.
fn accounts(password: members.PasswordHash) -> members.Members {
  with Random = FakeRandom() {
    var tx = saved_state.fake_tx("", Moment.epoch())
    for name in people {
      _ = members.add_account(edit tx, "{name}@example.com", password, state.database)
    }

    tx.members
  }
}

const everyone = accounts(members.no_password()).list().items

fn id_of(name: Str) -> Text {
  everyone.first_where(member => member.name == "{name}@example.com")?.id else never
}

// An account with no password is only an invitation, and hashing one takes an open store.
fn a_password() -> members.PasswordHash {
  sim.fast_hashes()
  with Fs, Disk, FileInfo, FileControl = system.FakeDisk(), Env = system.FakeEnv() {
    with saved_state.Store = state.database.open(state.store_options) {
      members.hash_password("a-password", state.database)
    }
  }
}

// A change by this person. Only Cora is a coordinator.
fn change_by(name: Str) -> Tx {
  role = if name == "cora" { Role.coordinator } else { Role.responder }
  var tx = saved_state.fake_tx(id_of(name), Moment.epoch(), role.rank())
  tx.members = accounts(a_password())
  tx
}

fn held_by(name: Str) -> Holder { Holder { user_id: id_of(name), since: Moment.epoch() } }

fn offering(name: Str, relief: Str) -> Holder {
  Holder { ..held_by(name), offer: Offer { id: "1", relief_id: id_of(relief), at: Moment.epoch() } }
}

fn briefing(note: Str, post_id: Str = "media") -> Private<Briefing> {
  Private(post_id, Briefing { author_id: id_of("bo"), relief_id: none, at: Moment.epoch(), note })
}

fn logged_by(name: Str, subject: Subject = :chart(top_id)) -> Entry {
  at = Moment.epoch()
  Entry { at, user_id: id_of(name), name, subject, deed: "", remark: "" }
}

fn post_under(parent_id: Text?, holder: Holder? = none) -> Post {
  Post { details: PostDetails { title: "A post" }, parent_id, holder }
}

fn new_post_under(parent_id: Str) -> Post {
  Post { details: PostDetails { title: "A new post" }, parent_id }
}

// Its revision is one more than that of the sample's task.
fn task_at(post_id: Str, closing: Closing? = none) -> Task {
  Task {
    details: TaskDetails { title: "Cook", post_id },
    author_id: id_of("ann"),
    closing,
    revision: 2,
  }
}

fn arrival_duty(post_id: Str) -> Duty {
  Duty { post_id, details: DutyDetails { title: "Check", kind: :on_arrival }, next_round: none }
}

// Each change is made at the epoch.
fn hourly_duty(post_id: Str, next_round_in: Duration) -> Duty {
  details = DutyDetails { title: "Count", kind: :repeating(60) }
  Duty { post_id, details, next_round: Moment.epoch() + next_round_in }
}

fn closed_by(name: Str, outcome: Outcome) -> Closing {
  Closing { outcome, user_id: id_of(name), at: Moment.epoch(), post_title: "" }
}

// Ann holds the top post, and has offered it to Di. Under it is "shelter", which Bo holds, and
// under that "kitchen", which is empty and has a task. The rest are empty: "media" and "roads"
// under the top post, and "bridges" under "roads", which has a task that Cy canceled.
fn sample_state() -> State {
  var sample = State {}
  sample.posts.insert(top_id, post_under(none, offering("ann", "di")))
  sample.posts.insert("shelter", post_under(top_id, held_by("bo")))
  sample.posts.insert("kitchen", post_under("shelter"))
  sample.posts.insert("media", post_under(top_id))
  sample.posts.insert("roads", post_under(top_id))
  sample.posts.insert("bridges", post_under("roads"))
  for post_id in [top_id, "shelter", "media"] {
    sample.briefings.insert((post_id, "1"), briefing("All quiet", post_id))
  }

  sample.tasks.insert(1, Task { ..task_at("kitchen"), revision: 1 })
  sample.tasks.insert(2, Task { ..task_at("bridges", closed_by("cy", :canceled)), revision: 1 })
  sample.log.insert("1", logged_by("ann"))
  sample
}

// Returns the name of the rule that this edit breaks, or "". It logs an entry for each post and
// each task, as a mutation would for those that it changed.
fn broken_by(name: Str, make_edit: fn(edit State)) -> Text {
  broken_by_just(name, db => {
    make_edit(edit db)
    for id in db.posts.all().keys() { db.log.insert("post {id}", logged_by(name, :staffing(id))) }

    for number in db.tasks.all().keys() {
      db.log.insert("task {number}", logged_by(name, :task(number)))
    }
  })
}

// The same, with nothing added to the edit.
fn broken_by_just(name: Str, make_edit: fn(edit State)) -> Text {
  before = sample_state()
  var after = copy before, tx = change_by(name)
  make_edit(edit after)
  first_broken(before, after, edit tx)
}

fn first_broken(before: State, after: State, edit tx: Tx) -> Text {
  saved_state.run_rules(before, after, edit tx)
  if tx.broken_rule is some(rule) { "{rule.text()}" } else { "" }
}

test "only a coordinator can set someone else's name" {
  expect broken_by(each("ann", "cora"), db => db.names.put(id_of("ann"), "Ann")) == ""
  expect broken_by("bo", db => db.names.put(id_of("ann"), "Ann"))
    == "only a coordinator can set someone else's name"
}

test "anyone's change may remove a name whose account is gone, but no other" {
  id = each("gone", id_of("ann"))
  var before = sample_state()
  before.names.put(id, "Ann")
  expect broken_from(before, "bo", db => db.names.remove(id))
    == if id == "gone" { "" } else { "only a coordinator can set someone else's name" }
}

// Bo has sent Cy's invitation.
fn sample_with_invitation(stage: Stage) -> State {
  var sample = sample_state()
  sample.invitation_batches.insert("1", Batch { sender_id: id_of("bo"), stage })
  sample.invitations.insert(id_of("cy"), Invitation { sender_id: id_of("bo"), batch_id: "1" })
  sample
}

test "someone's invitations end when they're disabled or demoted" {
  is_disabled = each(false, true)
  var before = sample_with_invitation(:open(if is_disabled { 0 } else { 1 }))
  _ = before.posts.update("shelter", post => { post.holder = none })
  for has_ended in [false, true] {
    var after = copy before, tx = change_by("cora")
    if is_disabled {
      members.disable(edit tx, id_of("bo"), members.allowed_by_app(), state.database)
    }

    if has_ended {
      _ = after.invitation_batches.update("1", batch => { batch.stage = :ended(tx.now) })
    }

    expect first_broken(before, after, edit tx)
      == if has_ended { "" } else { "someone's invitations end when they're disabled or demoted" }
  }
}

test "an invitation that has ended is never revived or accepted" {
  rule = "an invitation that has ended is never revived or accepted"
  (open, ended) = (sample_with_invitation(:open(0)), sample_with_invitation(:ended(Moment.epoch())))
  accepted = Invitation { sender_id: id_of("bo"), batch_id: none }
  expect broken_from(open, "cy", db => db.invitations.put(id_of("cy"), accepted)) == ""
  expect broken_from(ended, "cy", db => db.invitations.put(id_of("cy"), accepted)) == rule
  expect broken_from(ended, "cora", db => { db.invitation_batches = copy open.invitation_batches })
    == rule
}

// Cy has a password by the end of her change.
test "nobody joins without accepting their invitation" {
  before = sample_with_invitation(each(Stage.open(0), Stage.ended(Moment.epoch())))
  expect broken_from(before, "cy", _ => {}) == "nobody joins without accepting their invitation"
}

test "a new name looks like no other" {
  name = each("Anne", "A nn\u{200b}", "\u{3164}")
  broken = broken_by("cora", db => {
    db.names.put(id_of("ann"), "Ann")
    db.names.put(id_of("bo"), name)
  })

  expect broken == if name == "Anne" { "" } else { "a new name looks like no other" }
}

test "a new name doesn't read like a change of name, though a saved one may" {
  var before = sample_state(), tx = change_by("cora")
  before.names.put(id_of("ann"), "Chief (now Di)")
  var after = copy before
  name = each("Bo (Fire)", "Bo ( NOW Ann)")
  after.names.put(id_of("bo"), name)
  expect first_broken(before, after, edit tx)
    == if name == "Bo (Fire)" { "" } else { "a new name doesn't read like a change of name" }
}

// The sample's posts all have one title, which shows that those that are already saved can stay.
test "a new title looks like no other" {
  title = each("A pest", "a  post", "\u{3164}")
  post = Post { details: PostDetails { title }, parent_id: top_id }
  id = each("new", "media")
  expect broken_by("cora", db => db.posts.put(id, post))
    == if title == "A pest" { "" } else { "a new title looks like no other" }
}

test "a new name or title is on one line" {
  label = each("Night Desk", "Night\nDesk")
  rule = if label == "Night Desk" { "" } else { "a new name or title is on one line" }
  expect broken_by("cora", db => db.names.put(id_of("bo"), label)) == rule
  post = Post { details: PostDetails { title: label }, parent_id: top_id }
  expect broken_by("cora", db => db.posts.put(each("new", "media"), post)) == rule
}

test "a name and a title that were saved in two lines stay, and their post can be handed over" {
  var before = sample_state()
  before.names.put(id_of("di"), "Di\nNight")
  _ = before.posts.update(top_id, post => { post.details.title = "Night\nDesk" })
  var after = copy before, tx = change_by("di")
  di = backend.fake_user(id_of("di"))
  account.set_name(edit after, edit tx, di.id, "Di\nNight")
  handovers.accept(di, edit after, edit tx, calls.Seen.of(offers.terms(before, top_id, "1")))
  expect first_broken(before, after, edit tx) == ""
  expect board.in_charge(di, after) == board.OnDuty { post_title: "Night\nDesk", name: "Di\nNight" }
}

test "not even a coordinator can remove the top post" {
  expect broken_by("cora", db => db.posts.remove(top_id))
    == "the top post is never emptied or removed"
}

test "only a coordinator changes the chart" {
  added = new_post_under(top_id)
  id = each("new", "kitchen")
  expect broken_by("cora", db => db.posts.put(id, added)) == ""

  rule = "only a coordinator changes the chart"
  expect broken_by("ann", db => db.posts.put(id, added)) == rule
  expect broken_by("ann", db => db.posts.remove("media")) == rule
  expect broken_by("bo", db => _ =
      db.posts.update("shelter", post => { post.details.title = "Chief" }))
    == rule
}

test "no post is added to a full chart, though a larger one still opens and can be redrawn" {
  size = each(1_999, 2_000, 2_500)
  var before = sample_state(), tx = change_by("cora")
  for count in before.posts.size()..size { before.posts.insert("{count}", post_under(top_id)) }
  expect posts_lead_to_top(State {}, before)

  var after = copy before
  redrawing = Redrawing.all[each(0..5)]
  redraw(edit after, redrawing)
  expect first_broken(before, after, edit tx)
    == if redrawing is :add and size >= 2_000 { "no post is added to a full chart" } else { "" }
}

test "the log is only added to, and each entry is its author's own" {
  expect broken_by("bo", db => db.log.put("2", logged_by("bo"))) == ""
  expect broken_by("bo", db => db.log.put("2", logged_by("ann")))
    == "nothing is logged in someone else's name"

  rule = "nothing in the log is changed or removed"
  expect broken_by("cora", db => db.log.put("1", logged_by("cora"))) == rule
  expect broken_by(each("ann", "cora"), db => db.log.remove("1")) == rule
}

test "the chart has no loop, loose end or second top" {
  rule = "every post leads up to the top post"
  parent_id = each("kitchen", "shelter", "nowhere")
  expect broken_by("cora", db => db.posts.put("shelter", post_under(parent_id, held_by("bo"))))
    == rule
  expect broken_by("cora", db => db.posts.put("shelter", post_under(none, held_by("bo")))) == rule
  expect broken_by("cora", db => db.posts.put(top_id, post_under("shelter", offering("ann", "di"))))
    == rule
  expect broken_by("cora", db => db.posts.remove("roads")) == rule
}

test "a release doesn't start on a chart that has a loop, a loose end or a second top" {
  var saved = sample_state()
  expect posts_lead_to_top(State {}, saved)
  parent_id: Text? = each(some("kitchen"), some("nowhere"), none)
  saved.posts.put("shelter", post_under(parent_id, held_by("bo")))
  expect not posts_lead_to_top(State {}, saved)
}

fn seat(edit db: State, post_id: Str, holder: Holder?) {
  db.posts.put(post_id, Post { ..(db.posts.get(post_id) else panic("no such post")), holder })
}

test "nobody is put in a post, and nobody seizes one" {
  expect broken_by("cy", db => seat(edit db, "kitchen", held_by("cy"))) == ""

  rule = "a post is only filled by someone who takes it or accepts it"
  expect broken_by("cora", db => seat(edit db, "kitchen", held_by("cy"))) == rule
  expect broken_by(each("bo", "cy", "cora"), db => seat(edit db, "shelter", held_by("cy"))) == rule
}

// Di accepts the top post, Cy takes the kitchen, and Bo stays in the shelter.
test "a holder's time in a post starts when they come to hold it, and isn't moved" {
  (name, post_id) = each(("di", top_id), ("cy", "kitchen"), ("bo", "shelter"))
  since = Moment.epoch() + 1h
  expect broken_by(name, db => seat(edit db, post_id, Holder { ..held_by(name), since }))
    == "a holder's time in a post starts when they come to hold it"
}

test "only its holder or a coordinator empties a post" {
  expect broken_by(each("bo", "cora"), db => seat(edit db, "shelter", none)) == ""
  expect broken_by("ann", db => seat(edit db, "shelter", none))
    == "only its holder or a coordinator empties a post"
}

fn finished_by(name: Str) -> Task { task_at("kitchen", closed_by(name, :finished)) }

test "only whoever answers for a task finishes it" {
  expect broken_by("bo", db => db.tasks.put(1, finished_by("bo"))) == ""

  rule = "only whoever answers for a task finishes it"
  other = each("ann", "cora")
  expect broken_by(other, db => db.tasks.put(1, finished_by(other))) == rule
  expect broken_by("bo", db => db.tasks.put(1, finished_by(other))) == rule
}

test "no task is deleted, or left without a post" {
  expect broken_by("cora", db => db.tasks.remove(1)) == "no task is deleted"
  expect broken_by("cora", db => db.tasks.put(1, task_at("nowhere")))
    == "a task's post is on the chart"
  expect broken_by("cora", db => db.posts.remove("kitchen"))
    == "a removed post leaves no task behind"
}

test "a bystander can't change a task" {
  expect broken_by(each("ann", "bo", "cora"), db => db.tasks.put(1, task_at("media"))) == ""
  expect broken_by("cy", db => db.tasks.put(1, task_at("media")))
    == "a bystander can't change a task"
}

test "a task's author is whoever added it" {
  rule = "a task's author is whoever added it"
  expect broken_by("ann", db => db.tasks.insert(3, task_at("media"))) == ""
  expect broken_by(each("bo", "cora"), db => db.tasks.insert(3, task_at("media"))) == rule

  reopener = each("cy", "cora")
  reopened = task_at("bridges")
  expect broken_by(reopener, db => db.tasks.put(2, reopened)) == ""
  expect broken_by(reopener, db => db.tasks.put(2, Task { ..reopened, author_id: id_of(reopener) }))
    == rule
}

// The sample has one open task of Ann's, and one that's closed.
test "no one person's open tasks swamp the center" {
  (is_reopening, is_over) = (each(false, true), each(false, true))
  broken = broken_by("ann", db => {
    for count in 2..max_open_by_author { db.tasks.insert(count + 10, task_at("media")) }
    db.tasks.put(if is_reopening { 2 } else { 3 }, task_at("bridges"))
    if is_over { db.tasks.insert(4, task_at("media")) }
  })

  expect broken == if is_over { "no one person's open tasks swamp the center" } else { "" }
}

test "no task is canceled in someone else's name" {
  canceled = task_at("kitchen", closed_by("bo", :canceled))
  expect broken_by("bo", db => db.tasks.put(1, canceled)) == ""
  expect broken_by(each("ann", "cora"), db => db.tasks.put(1, canceled))
    == "no task is closed in someone else's name"
}

test "a closed task stays as it is until it's reopened" {
  changed = each(
    task_at("roads", closed_by("cy", :canceled)),
    task_at("bridges", closed_by("cora", :canceled)),
  )
  expect broken_by("cora", db => db.tasks.put(2, changed))
    == "a closed task stays as it is until it's reopened"
}

fn remove_kitchen(edit db: State, heir_id: Str) {
  db.posts.remove("kitchen")
  _ = db.tasks.update(1, task => { task.details.post_id = heir_id })
}

test "a change to a task raises its revision, unless it only passes up from a removed post" {
  rule = "a change to a task raises its revision"
  unraised = Task { ..each(task_at("shelter"), finished_by("bo")), revision: each(0, 1) }
  expect broken_by("bo", db => db.tasks.put(1, unraised)) == rule
  expect broken_by("cora", db => remove_kitchen(edit db, "shelter")) == ""
  expect broken_by("cora", db => remove_kitchen(edit db, "media")) == rule
}

test "a held post only passes to the relief, by their own doing" {
  expect broken_by("di", db => seat(edit db, top_id, held_by("di"))) == ""

  rule = "a post is only filled by someone who takes it or accepts it"
  expect broken_by(each("ann", "cora"), db => seat(edit db, top_id, held_by("di"))) == rule
  expect broken_by(each("cy", "di"), db => seat(edit db, top_id, held_by("cy"))) == rule
}

test "only its holder or a coordinator offers a post" {
  offered = offering("bo", "cy")
  expect broken_by(each("bo", "cora"), db => seat(edit db, "shelter", offered)) == ""
  expect broken_by(each("ann", "cy"), db => seat(edit db, "shelter", offered))
    == "only its holder or a coordinator offers a post"
}

test "only its holder, its relief or a coordinator ends an offer" {
  expect broken_by(each("ann", "di", "cora"), db => seat(edit db, top_id, held_by("ann"))) == ""
  expect broken_by("bo", db => seat(edit db, top_id, held_by("ann")))
    == "only its holder, its relief or a coordinator ends an offer"
}

test "an open offer isn't turned to another relief, or inherited by the next holder" {
  rule = "an open offer stays as it was made"
  expect broken_by(each("ann", "cora"), db => seat(edit db, top_id, offering("ann", "cy"))) == rule
  expect broken_by("di", db => seat(edit db, top_id, offering("di", "di"))) == rule
}

type Redrawing = add | rename | move | reorder | remove

fn redraw(edit db: State, redrawing: Redrawing) {
  match redrawing {
    :add => db.posts.insert("new", new_post_under("shelter"))
    :rename => _ = db.posts.update("shelter", post => { post.details.title = "Chief" })
    :move => _ = db.posts.update("shelter", post => { post.parent_id = "media" })
    :reorder => _ = db.posts.update("shelter", post => { post.position += 1 })
    :remove => db.posts.remove("media")
  }
}

test "redrawing the chart changes no holder and no offer" {
  redrawing = Redrawing.all[each(0..5)]
  expect broken_by("cora", db => redraw(edit db, redrawing)) == ""

  // Cora may do any of these by itself.
  seatings: List<(Text, Holder?)> = [
    ("shelter", none),
    (top_id, held_by("ann")),
    ("kitchen", held_by("cora")),
  ]
  for (post_id, holder) in seatings {
    expect broken_by("cora", db => seat(edit db, post_id, holder)) == ""
    broken = broken_by("cora", db => {
      redraw(edit db, redrawing)
      seat(edit db, post_id, holder)
    })

    expect broken == "redrawing the chart changes no holder and no offer"
  }
}

test "a post isn't removed from under its holder" {
  expect broken_by("cora", db => db.posts.remove("shelter"))
    == "redrawing the chart changes no holder and no offer"
}

test "a briefing stays as it was written while its post lasts" {
  rule = "a briefing stays as it was written while its post lasts"
  expect broken_by("cora", db => db.briefings.put(("media", "1"), briefing("Fire"))) == rule
  expect broken_by("cora", db => db.briefings.remove(("media", "1"))) == rule
}

test "a briefing belongs to the post that it's filed under" {
  expect broken_by("bo", db => db.briefings.put(("shelter", "2"), briefing("Fire", "shelter")))
    == ""
  expect broken_by("bo", db => db.briefings.put(("shelter", "2"), briefing("Fire", "media")))
    == "a briefing belongs to the post that it's filed under"
}

test "an open offer has its briefing" {
  offered = Holder {
    ..held_by("bo"),
    offer: Offer { id: "2", relief_id: id_of("cy"), at: Moment.epoch() },
  }

  (post_id, id) = (each("shelter", "media"), each("2", "3"))
  broken = broken_by("bo", db => {
    seat(edit db, "shelter", offered)
    db.briefings.insert((post_id, id), briefing("Fire", post_id))
  })

  expect broken
    == if post_id == "shelter" and id == "2" { "" } else { "an open offer has its briefing" }
}

test "each change of holder or offer is logged, under that post" {
  holder: Holder? = each(none, some(offering("bo", "cy")))
  subject: Subject = each(:staffing("shelter"), :staffing("kitchen"), :chart("shelter"))
  broken = broken_by_just("bo", db => {
    seat(edit db, "shelter", holder)
    db.log.insert("2", logged_by("bo", subject))
  })

  rule = "each change of holder or offer is logged"
  expect broken == if subject == :staffing("shelter") { "" } else { rule }
  expect broken_by_just("bo", db => seat(edit db, "shelter", holder)) == rule
}

test "each change to a task is logged, under that task" {
  (changed, logged) = (each(1, 3), each(1, 3))
  broken = broken_by_just("ann", db => {
    db.tasks.put(changed, task_at("media"))
    db.log.insert("2", logged_by("ann", :task(logged)))
  })

  expect broken == if changed == logged { "" } else { "each change to a task is logged" }
}

test "each change that someone makes to their name is logged" {
  var before = sample_state(), tx = change_by("bo")
  before.names.put(id_of("bo"), "Bo")
  var after = copy before
  after.names.put(id_of("bo"), each("Fire Chief", "BO"))
  subject: Subject? = each(none, some(:staffing("shelter")), some(:own_name))
  if subject is some(about) { after.log.insert("2", logged_by("bo", about)) }

  rule = "each change that someone makes to their name is logged"
  expect first_broken(before, after, edit tx) == if subject is some(:own_name) { "" } else { rule }
}

fn disable(edit tx: Tx, name: Str) {
  members.disable(edit tx, id_of(name), members.allowed_by_app(), state.database)
}

// Returns the rule that's broken if someone disables a post's holder, and puts `heir` in it.
fn broken_by_takeover(name: Str, disabled: Str, post_id: Str, heir: Str) -> Text {
  var after = sample_state(), tx = change_by(name)
  before = copy after
  disable(edit tx, disabled)
  seat(edit after, post_id, held_by(heir))
  after.log.insert("2", logged_by(name, :staffing(post_id)))
  first_broken(before, after, edit tx)
}

test "only the top post passes without an offer, and only to whoever disables its holder" {
  expect broken_by_takeover("cora", "ann", top_id, "cora") == ""

  rule = "a post is only filled by someone who takes it or accepts it"
  expect broken_by_takeover("cora", "cy", top_id, "cora") == rule
  expect broken_by_takeover("cora", "ann", top_id, each("cy", "di")) == rule
  expect broken_by_takeover("cy", "ann", top_id, "cy") == rule
  expect broken_by_takeover("cora", "bo", "shelter", "cora") == rule
}

type Loss = disabled | removed | password_cleared

test "every holder and relief has an account that works" {
  (name, rule) = each(
    ("cy", ""),
    ("ann", "every holder has an account that works"),
    ("bo", "every holder has an account that works"),
    ("di", "every relief has an account that works"),
  )

  (db, id, permission) = (sample_state(), id_of(name), members.allowed_by_app())
  var tx = change_by("cora")
  match Loss.all[each(0..3)] {
    :disabled => disable(edit tx, name)
    :removed => members.remove_account(edit tx, id, permission, state.database)
    :password_cleared =>
      members.set_password(edit tx, id, members.no_password(), permission, state.database)
  }

  expect first_broken(db, db, edit tx) == rule
}

// A request may take 10 s, and a chart that an earlier release saved may be of any size.
test "the rules keep up with the disabling of someone who holds a great many posts" {
  set_time_limit(2m)
  var before = sample_state(), tx = change_by("cora"), parent_id = "media"
  for count in 0..12_000 {
    before.posts.insert("{count}", post_under(parent_id, held_by("cy")))
    parent_id = "{count}"
  }

  seat(edit before, top_id, held_by("cy"))
  for count in 0..500 {
    before.standing_duties.insert("{count}", arrival_duty(top_id))
  }

  var after = copy before
  disable(edit tx, "cy")
  handovers.take_over_top(edit after, edit tx, before.posts.get(top_id) else never, id_of("cy"))
  staffing.stand_down_everywhere(edit after, edit tx, id_of("cy"))
  limits = tasks.Limits { cpu: :total(5s) }
  expect tasks.isolated(limits: limits, () => {
    var judged = copy tx
    first_broken(before, after, edit judged)
  }) == ""
}

// ## Standing duties

// The sample, in which "roads" has the arrival duty "radio", and the hourly duty "count".
fn sample_with_duties(next_round_in: Duration = 1h) -> State {
  var sample = sample_state()
  sample.standing_duties.insert("radio", arrival_duty("roads"))
  sample.standing_duties.insert("count", hourly_duty("roads", next_round_in))
  sample
}

// Returns the rule that this edit breaks, if it's logged under "roads".
fn broken_from(before: State, name: Str, make_edit: fn(edit State)) -> Text {
  var after = copy before, tx = change_by(name)
  make_edit(edit after)
  after.log.insert("roads", logged_by(name, :chart("roads")))
  first_broken(before, after, edit tx)
}

type DutyChange = add | retitle | pause | postpone | remove

fn change_duty(edit db: State, change: DutyChange) {
  match change {
    :add => db.standing_duties.insert("new", arrival_duty("roads"))
    :retitle => _ = db.standing_duties.update("radio", duty => { duty.details.title = "Rest" })
    :pause => _ = db.standing_duties.update("count", duty => { duty.is_paused = true })
    :postpone => db.standing_duties.put("count", hourly_duty("roads", 2h))
    :remove => db.standing_duties.remove("count")
  }
}

test "only a coordinator changes standing duties, and each change is logged" {
  (before, change) = (sample_with_duties(), DutyChange.all[each(0..5)])
  expect broken_from(before, "cora", db => change_duty(edit db, change)) == ""
  expect broken_from(before, "ann", db => change_duty(edit db, change))
    == "only a coordinator changes standing duties"

  var after = copy before, tx = change_by("cora")
  change_duty(edit after, change)
  after.log.insert("2", logged_by("cora", :chart("media")))
  expect first_broken(before, after, edit tx) == "each change to a standing duty is logged"
}

test "a standing duty's kind never changes" {
  (id, duty) = each(("radio", hourly_duty("roads", 1h)), ("count", arrival_duty("roads")))
  expect broken_from(sample_with_duties(), "cora", db => db.standing_duties.put(id, duty))
    == "a standing duty's kind never changes"
}

test "no standing duty is added to a center that has 500" {
  size = each(499, 500)
  var before = sample_state()
  for count in 0..size {
    before.standing_duties.insert("{count}", arrival_duty("media"))
  }

  expect broken_from(before, "cora", db => change_duty(edit db, :add))
    == if size == 499 { "" } else { "no standing duty is added to a center that has its fill" }
}

test "a standing duty's description is filed for its tasks, and stays as it was" {
  var before = sample_with_duties()
  before.descriptions.insert("1", "Use channel 4.")
  description_id: Text? = each(some("1"), some("2"), none)
  broken = broken_from(before, "cora", db => _ = db.standing_duties.update("radio", duty => {
    duty.details.description = "Use channel 4."
    duty.description_id = description_id
  }))

  rule = "a standing duty's description is filed for its tasks, and stays as it was"
  expect broken == if description_id == "1" { "" } else { rule }
  expect broken_from(before, "cora", db => db.descriptions.put("1", "Shout.")) == rule
  expect broken_from(before, "cora", db => db.descriptions.remove("1")) == rule
}

test "no standing duty is left without a post" {
  var before = sample_with_duties()
  expect broken_from(before, "cora", db => db.standing_duties.put("radio", arrival_duty("nowhere")))
    == "a standing duty's post is on the chart"
  before.standing_duties.put("radio", arrival_duty("media"))
  expect broken_from(before, "cora", db => db.posts.remove("media"))
    == "a removed post leaves no standing duty behind"
}

fn raised_by(duty_id: Str, title: Str = "Check") -> Task {
  details = TaskDetails { title, post_id: "roads" }
  Task { details, author_id: none, raised: Raised { duty_id } }
}

fn add_raised(edit db: State, number: Int, take task: Task) {
  db.tasks.insert(number, task)
  db.log.insert("task {number}", Entry { ..logged_by("cy", :task(number)), user_id: "", name: "" })
}

// Returns the rule that's broken if Cy takes "roads", and this edit comes with that.
fn broken_on_arrival(before: State, make_edit: fn(edit State)) -> Text {
  broken_from(before, "cy", db => {
    seat(edit db, "roads", held_by("cy"))
    db.log.insert("arrival", logged_by("cy", :staffing("roads")))
    make_edit(edit db)
  })
}

test "an arrival raises just the tasks that the post's arrival duties describe" {
  var before = sample_with_duties()
  expect broken_on_arrival(before, db => add_raised(edit db, 3, raised_by("radio"))) == ""
  expect broken_on_arrival(before, _ => {})
    == "whoever comes to hold a post has its arrival duties raised"

  rule = "a task is only raised when its standing duty calls for it"
  expect broken_from(before, "cy", db => add_raised(edit db, 3, raised_by("radio"))) == rule
  for task in [raised_by("radio", "Rest"), raised_by("count", "Count"), raised_by("nothing")] {
    expect broken_on_arrival(before, db => add_raised(edit db, 3, task)) == rule
  }

  _ = before.standing_duties.update("radio", duty => { duty.is_paused = true })
  expect broken_on_arrival(before, db => add_raised(edit db, 3, raised_by("radio"))) == rule
}

test "a raised task has no author, is logged under nobody, and stays its duty's" {
  var before = sample_with_duties()
  claimed = Task { ..raised_by("radio"), author_id: id_of("cy") }
  expect broken_on_arrival(before, db => add_raised(edit db, 3, claimed))
    == "a task's author is whoever added it"

  signed = broken_on_arrival(before, db => {
    db.tasks.insert(3, raised_by("radio"))
    db.log.insert("2", logged_by("cy", :task(3)))
  })

  unsigned = broken_from(before, "ann", db => add_raised(edit db, 3, task_at("roads")))
  expect signed == "nothing is logged in someone else's name" and unsigned == signed

  add_raised(edit before, 3, raised_by("radio"))
  disowned = Task { ..raised_by("radio"), raised: none, revision: 2 }
  expect broken_from(before, "cora", db => db.tasks.put(3, disowned))
    == "a task's author is whoever added it"
}

test "a standing duty never has two open tasks" {
  var before = sample_with_duties()
  add_raised(edit before, 3, Task { ..raised_by("radio"), closing: closed_by("cy", :canceled) })
  add_raised(edit before, 4, raised_by("radio"))

  rule = "a standing duty never has two open tasks"
  expect broken_on_arrival(before, db => add_raised(edit db, 5, raised_by("radio"))) == rule
  reopened = broken_from(before, "cy", db => {
    db.tasks.put(3, Task { ..raised_by("radio"), revision: 2 })
    db.log.insert("2", logged_by("cy", :task(3)))
  })

  expect reopened == rule
}

// Gives the hourly duty its next round, and its task this many missed ones, raising that if need
// be.
fn count_rounds(edit db: State, next_round_in: Duration, rounds_missed: Int?) {
  _ = db.standing_duties.update("count", duty => {
    duty.next_round = Moment.epoch() + next_round_in
  })

  raised = Raised { duty_id: "count", rounds_missed: rounds_missed else return }
  task = Task { ..raised_by("count", "Count"), raised }
  if db.tasks.has(3) { db.tasks.put(3, task) } else { add_raised(edit db, 3, task) }
}

// Three rounds have come, of which the last is at this very moment. Di has no say in any of it.
test "each round is raised or missed, once and never early" {
  var before = sample_with_duties(next_round_in: -2h)
  is_open = each(false, true)
  if is_open { add_raised(edit before, 3, raised_by("count", "Count")) }
  missed = if is_open { 3 } else { 2 }
  expect broken_from(before, "di", db => count_rounds(edit db, 1h, missed)) == ""

  rule = "each round is raised or missed, once and never early"
  for miscount in [none, some(missed - 1), some(missed + 1)] {
    expect broken_from(before, "di", db => count_rounds(edit db, 1h, miscount)) == rule
  }

  expect broken_from(before, "di", db => count_rounds(edit db, 2h, missed))
    == "only a coordinator changes standing duties"
  expect broken_from(before, "cora", db => count_rounds(edit db, 0h, missed)) == rule
  for change in [DutyChange.pause, :postpone, :remove] {
    expect broken_from(before, "cora", db => change_duty(edit db, change)) == rule
  }

  expect broken_from(before, "di", db => count_rounds(edit db, -2h, missed))
    == if is_open {
      "only an open task misses a round, as that passes"
    } else {
      "a task is only raised when its standing duty calls for it"
    }
}

test "no round is counted before it comes, or while its duty is paused" {
  is_paused = each(false, true)
  var before = sample_with_duties(next_round_in: if is_paused { 0ms } else { 1ms })
  _ = before.standing_duties.update("count", duty => { duty.is_paused = is_paused })
  expect broken_from(before, "cora", db => count_rounds(edit db, 1h, none)) == ""
  expect broken_from(before, "cora", db => count_rounds(edit db, 1h, 0))
    == "a task is only raised when its standing duty calls for it"
  add_raised(edit before, 3, raised_by("count", "Count"))
  expect broken_from(before, "cora", db => count_rounds(edit db, 1h, 1))
    == "each round is raised or missed, once and never early"
}

test "a round that has come is counted before its task is closed, and a miss hides no other change" {
  var before = sample_with_duties(next_round_in: 0h)
  add_raised(edit before, 3, raised_by("count", "Count"))
  canceled = Task {
    ..raised_by("count", "Count"),
    closing: closed_by("ann", :canceled),
    revision: 2,
  }

  broken = broken_from(before, "ann", db => {
    db.tasks.put(3, canceled)
    db.log.insert("2", logged_by("ann", :task(3)))
  })

  expect broken == "a round that has come is counted before its task is closed or reopened"

  retitled = broken_from(before, "di", db => {
    count_rounds(edit db, 1h, 1)
    _ = db.tasks.update(3, task => { task.details.title = "Rest" })
  })

  expect retitled == "a bystander can't change a task"
}

// The helpers that scenes share. One that only a single file needs stays in that file.
//
// `Server.FILE.NAME(…)` makes the call that the page would. A client's `send` sends it and returns
// the result, or fails as it would on the page. `post_call` returns the whole reply.
import calls { Seen }
import test_tabs { BrowserTab }
import time
import extra/data_table { Query }
import server/scenarios {
  Checkpoint, TestClient, anonymous, as_user, becomes_true, checkpoint, last_as_reply, wait,
}
import ./account
import ./board { Tenure }
import ./chart
import ./handovers
import ./logbook { Line }
import ./offers { Terms }
import ./people { Account }
import ./post { PostDetails, top_id }
import ./post_page
import ./reset
import ./roles { Role }
import ./standing_duties { DutyVersion, ListedDuty }
import ./standing_duty { DutyDetails, MinutesAllowed }
import ./task { TaskDetails }
import ./task_lists { TaskVersion }
import ./work

// ## People

// Someone whom the admin has invited, and who has then chosen a password and signed in.
pub fn joined(name: Str, role: Role = :responder) -> TestClient { joined_with_id(name, role).0 }

// The same, for a scene that also needs their account's id.
pub fn joined_with_id(name: Str, role: Role = :responder) -> (TestClient, Text) {
  admin = signed_in("admin")
  anonymous().send(Server.reset.set_password(send_invitation(admin, name, role), "a-password"))
  (signed_in(name), id_of(admin, name))
}

// Only invites them, and returns the code in the link that they're mailed.
pub fn send_invitation(sender: TestClient, name: Str, role: Role = :responder) -> Text {
  since = checkpoint()
  sender.send(Server.people.invite(name, address_of(name), role))
  mailed_code(name, since)
}

// The code that ends the link in the newest mail to them.
pub fn mailed_code(name: Str, since: Checkpoint) -> Text {
  to_them: Text = "MAIL {address_of(name)}"
  expect becomes_true(20s, () => not since.outgoing_calls(to_them).is_empty())
  link = copy last_as_reply(since.outgoing_calls(to_them)).body.lines()[0]
  Text(link.cut('#').1 else panic("the mail starts with a link"))
}

// A new session for someone who has joined. The settings in `play` add `signed_in("admin")`.
pub fn signed_in(name: Str) -> TestClient {
  signing_in = Server.account.sign_in("{name}@example.com", "a-password")
  as_user(name).with_login(anonymous().post_call(signing_in))
}

pub fn sign_in_by_form(tab: BrowserTab, name: Str, password: Str) {
  tab.type("Email", "{name}@example.com")
  tab.type("Password", password)
  tab.click("Sign in")
}

// Everyone on People, in the order of their names.
pub fn everyone(staff: TestClient) -> List<Account> {
  staff.send(Server.people.list(Query { page_size: 1_000 })).rows
}

pub fn id_of(staff: TestClient, name: Str) -> Text {
  accounts = everyone(staff)
  copy (accounts.first_where(it => it.email == address_of(name)) else panic("not listed")).id
}

fn address_of(name: Str) -> Text { "{name.lower_ascii()}@example.com" }

// ## Posts

// A small center to start from. It has the ids of these posts, and the admin holds the first:
//
//     Duty Officer
//       Operations
//         Shelter Lead
//           Kitchen
//       Logistics
pub data Center {
  admin: TestClient,
  operations: Text,
  shelter: Text,
  kitchen: Text,
  logistics: Text,
}

pub fn open_center() -> Center {
  admin = signed_in("admin")
  admin.send(Server.chart.open_center("Duty Officer"))
  operations = add_post(admin, top_id, "Operations")
  shelter = add_post(admin, operations, "Shelter Lead")
  kitchen = add_post(admin, shelter, "Kitchen")
  Center { admin, operations, shelter, kitchen, logistics: add_post(admin, top_id, "Logistics") }
}

pub fn add_post(coordinator: TestClient, parent_id: Str, title: Str) -> Text {
  coordinator.send(Server.chart.add(parent_id, PostDetails { title }))
}

// Who answers for each post, in the chart's order.
pub fn answerers(client: TestClient) -> List<Text> {
  client.send(Server.board.posts()).map(post => post.answerer.name)
}

// A filled post's holder, as this client sees it now.
pub fn tenure(client: TestClient, post_id: Str) -> Seen<Tenure> {
  posts = client.send(Server.board.posts())
  Seen.of(posts.first_where(post => post.id == post_id)?.tenure else panic("it's empty"))
}

// All of this client's posts, as they see them now.
pub fn my_tenures(client: TestClient) -> Seen<List<Tenure>> {
  posts = client.send(Server.board.posts())
  Seen.of(posts.filter(post => post.answerer.is_me).filter_map(post => post.tenure))
}

pub fn offer_to(client: TestClient, post_id: Str, relief_id: Str, note: Str = "All quiet.") {
  client.send(Server.handovers.offer(tenure(client, post_id), relief_id, note))
}

// The first offer that's waiting for this client, as they see it now.
pub fn waiting_terms(relief: TestClient) -> Seen<Terms> {
  Seen.of(relief.send(Server.offers.mine())[0].terms)
}

// A post's briefings, newest first, as in "Ann: All quiet." It's none if they may not read them.
pub fn briefings_of(client: TestClient, post_id: Str) -> List<Text>? {
  shown = try client.send(Server.post_page.get(post_id)).briefings
  shown.map(briefing => "{briefing.author}: {briefing.note}")
}

// ## Tasks

pub fn add_task(client: TestClient, post_id: Str, title: Str) -> Int {
  client.send(Server.work.add(TaskDetails { title, post_id }))
}

pub fn my_tasks(client: TestClient) -> List<Text> {
  client.send(Server.task_lists.mine()).map(task => task.title)
}

pub fn version(number: Int, revision: Int) -> Seen<TaskVersion> {
  Seen.of(TaskVersion { number, revision })
}

// ## The log

// Every entry, oldest first, however many pages that takes.
pub fn whole_log(client: TestClient) -> List<Text> {
  var lines = List<Line>(), before: Text? = none
  loop {
    page = client.send(Server.logbook.page(none, before))
    lines.extend(page.lines)
    before = page.next else return lines.reversed().map(sentence)
  }
}

pub fn last_logged(client: TestClient) -> Text {
  sentence(client.send(Server.logbook.page(none, none)).lines[0])
}

// A raised task's entry has no name, and only a note's has a remark.
fn sentence(line: Line) -> Text { Text("{line.name} {line.deed} {line.remark}".trim()) }

// ## Time

// A time on the day that each scene starts, just after 9:00.
pub fn at(hour: Int, minute: Int = 0) -> Moment {
  utc("2027-03-01T00:00:00Z") + 1h * hour + 1m * minute
}

pub fn utc(written: Str) -> Moment { time.parse(written) else panic("that isn't a time") }

pub fn wait_until(moment: Moment) { wait(moment - Clock.now()) }

// ## Standing duties

pub const headcount = DutyDetails {
  title: "Headcount",
  kind: :repeating(120),
  priority: :high,
  minutes_allowed: 30,
}

// Its first round is at 10:00. Returns its id.
pub fn add_headcount(coordinator: TestClient, post_id: Str) -> Text {
  coordinator.send(Server.standing_duties.add(post_id, headcount, at(10)))
}

pub fn add_arrival_duty(
  coordinator: TestClient,
  post_id: Str,
  title: Str,
  minutes_allowed: MinutesAllowed? = none,
) -> Text {
  details = DutyDetails { title, kind: :on_arrival, minutes_allowed }
  coordinator.send(Server.standing_duties.add(post_id, details, none))
}

pub fn duties_of(client: TestClient, post_id: Str) -> List<ListedDuty> {
  client.send(Server.post_page.get(post_id)).standing_duties
}

// A post's first duty, as this client sees it now.
pub fn first_duty(client: TestClient, post_id: Str) -> Seen<DutyVersion> {
  Seen.of(duties_of(client, post_id)[0].version)
}

// A small center for scenes to start from.
import calls { Seen }
import time
import server/scenarios { TestClient, wait }
import ./account { signed_in }
import ./board { Tenure }
import ./chart
import ./handovers
import ./logbook
import ./offers { Terms }
import ./post { PostDetails, top_id }
import ./post_page
import ./standing_duties { DutyVersion, ListedDuty }
import ./standing_duty { DutyDetails, MinutesAllowed }
import ./task { TaskDetails }
import ./task_lists { TaskVersion }
import ./work

// The ids of these posts, of which only the first is filled, by the admin:
//
//     Duty Officer
//       Operations
//         Shelter Lead
//           Kitchen
//       Logistics
pub data Center {
  admin: TestClient,
  operations: Text,
  shelter: Text,
  kitchen: Text,
  logistics: Text,
}

pub fn open_center() -> Center {
  admin = signed_in("admin")
  admin.send(Server.chart.open_center("Duty Officer"))
  operations = add_post(admin, top_id, "Operations")
  shelter = add_post(admin, operations, "Shelter Lead")
  kitchen = add_post(admin, shelter, "Kitchen")
  Center { admin, operations, shelter, kitchen, logistics: add_post(admin, top_id, "Logistics") }
}

pub fn add_post(coordinator: TestClient, parent_id: Str, title: Str) -> Text {
  coordinator.send(Server.chart.add(parent_id, PostDetails { title }))
}

pub fn last_logged(client: TestClient) -> Text {
  line = copy client.send(Server.logbook.page(none, none)).lines[0]
  "{line.name} {line.deed}"
}

// Who answers for each post, in the chart's order.
pub fn answerers(client: TestClient) -> List<Text> {
  client.send(Server.board.posts()).map(post => post.answerer.name)
}

// A filled post's holder, as this client sees it now.
pub fn tenure(client: TestClient, post_id: Str) -> Seen<Tenure> {
  posts = client.send(Server.board.posts())
  Seen.of(posts.first_where(post => post.id == post_id)?.tenure else panic("it's empty"))
}

// All of this client's posts, as they see them now.
pub fn my_tenures(client: TestClient) -> Seen<List<Tenure>> {
  posts = client.send(Server.board.posts())
  Seen.of(posts.filter(post => post.answerer.is_me).filter_map(post => post.tenure))
}

pub fn add_task(client: TestClient, post_id: Str, title: Str) -> Int {
  client.send(Server.work.add(TaskDetails { title, post_id }))
}

pub fn my_tasks(client: TestClient) -> List<Text> {
  client.send(Server.task_lists.mine()).map(task => task.title)
}

pub fn version(number: Int, revision: Int) -> Seen<TaskVersion> {
  Seen.of(TaskVersion { number, revision })
}

pub fn offer_to(client: TestClient, post_id: Str, relief_id: Str, note: Str = "All quiet.") {
  client.send(Server.handovers.offer(tenure(client, post_id), relief_id, note))
}

// The first offer that's waiting for this client, as they see it now.
pub fn waiting_terms(relief: TestClient) -> Seen<Terms> {
  Seen.of(relief.send(Server.offers.mine())[0].terms)
}

// A time on the day that each scene starts, just after 9:00.
pub fn at(hour: Int, minute: Int = 0) -> Moment {
  (time.parse("2027-03-01T00:00:00Z") else never) + 1h * hour + 1m * minute
}

pub fn wait_until(hour: Int, minute: Int = 0) { wait(at(hour, minute) - Clock.now()) }

pub const headcount = DutyDetails {
  title: "Headcount",
  kind: :repeating(120),
  priority: :high,
  minutes_allowed: 30,
}

// Its first round is at 10:00. Returns its id.
pub fn add_headcount(coordinator: TestClient, post_id: Str) -> Text {
  coordinator.send(Server.standing_duties.add(post_id, headcount, at(10)))
}

pub fn add_arrival_duty(
  coordinator: TestClient,
  post_id: Str,
  title: Str,
  minutes_allowed: MinutesAllowed? = none,
) -> Text {
  details = DutyDetails { title, kind: :on_arrival, minutes_allowed }
  coordinator.send(Server.standing_duties.add(post_id, details, none))
}

pub fn duties_of(client: TestClient, post_id: Str) -> List<ListedDuty> {
  client.send(Server.post_page.get(post_id)).standing_duties
}

// A post's first duty, as this client sees it now.
pub fn first_duty(client: TestClient, post_id: Str) -> Seen<DutyVersion> {
  Seen.of(duties_of(client, post_id)[0].version)
}

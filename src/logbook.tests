import calls { Edit }
import tasks
import test_tabs { BrowserTab, css }
import server/backend
import server/saved_state
import server/scenarios { TestClient }
import ./helpers { add_task, joined, open_center, signed_in, tenure, whole_log }
import ./main { play }
import ./chart
import ./post { Holder, Post, PostDetails, top_id }
import ./staffing
import ./task { TaskDetails }
import ./task_lists
import ./task_page
import ./work

test "everyone can read who opened the center, and when" with scenarios, test_tabs {
  play(() => {
    tab = joined("Ann").open_tab("/log")
    expect tab.is_visible("Nothing has been logged yet.")
    signed_in("admin").send(Server.chart.open_center("Duty Officer"))
    tab.reload()
    expect tab.texts(css(".deed")) == ["Admin opened the center as Duty Officer"]
    expect tab.texts(css(".timeline small")) == ["Mar 1, 9:00 AM"]
    tab.click("Task work")
    expect tab.count(css(".deed")) == 0
    tab.click("Staffing")
    expect tab.count(css(".deed")) == 1
  })
}

test "the log's second page starts where the first ends, on the same topic"
    with scenarios, test_tabs {
  play(() => {
    admin = open_center().admin
    for number in 1..=52 { _ = add_task(admin, "top", "Job {number}") }
    tab = admin.open_tab("/log?topic=task")
    expect tab.count(css(".deed")) == 50
    tab.click("Older entries")
    expect tab.texts(css(".deed"))
      == ["Admin added #2 “Job 2” for Duty Officer", "Admin added #1 “Job 1” for Duty Officer"]
    tab.click("Newest entries")
    expect tab.texts(css(".deed"))[0] == "Admin added #52 “Job 52” for Duty Officer"

    log = whole_log(admin)
    expect log.size == 57 and log[0] == "Admin opened the center as Duty Officer"
  })
}

// A request may use 256 MiB. This is the same on a smaller scale, with 3 MB of notes.
test "a task's notes don't make it too large to list or to open" {
  (user, at) = (backend.fake_user("ann"), Moment.epoch())
  var db = State {}, tx = saved_state.fake_tx("ann", at, 0)
  holder = Holder { user_id: "ann", since: at }
  db.posts.insert(top_id, Post { details: PostDetails { title: "Chief" }, parent_id: none, holder })
  _ = work.add(user, edit db, edit tx, TaskDetails { title: "Cook", post_id: top_id })
  for count in 1..=3_000 {
    work.add_note(user, edit db, edit tx, 1, "{count}".pad_end(1_000))
  }

  limits = tasks.Limits { memory: 1 << 20 }
  listed = tasks.isolated(limits: limits, () => task_lists.mine(user, db))
  expect listed.map(open => open.latest_note?.remark.trim()) == [some("3000")]
  expect tasks.isolated(limits: limits, () => task_page.get(user, db, 1, none).details.title)
    == "Cook"
}

fn rename(client: TestClient, name: Str) {
  _ = client.send(Server.account.rename(Edit.of(client.send(Server.account.my_name()), name)))
}

test "the log says who acted under a borrowed name" with scenarios, test_tabs {
  play(() => {
    (center, mal) = (open_center(), joined("Mal"))
    mal.send(Server.staffing.take_post(center.kitchen))
    rename(mal, "Fire Chief")
    _ = add_task(mal, top_id, "Evacuate the school")
    rename(mal, "Mal")
    rename(mal, "Mal")

    added = "Fire Chief (now Mal) added #1 “Evacuate the school” for Duty Officer"
    tab = center.admin.open_tab("/log")
    expect tab.texts(css(".deed"))[..4] == [
      "Fire Chief (now Mal) changed their name to Mal",
      added,
      "Mal changed their name to Fire Chief",
      "Mal took Kitchen",
    ]
    tab.visit("/tasks/1")
    expect tab.texts(css(".deed")) == [added]
  })
}

type Who = Int where 0 <= it <= 1
type Alias = Int where 0 <= it <= 2
type Act = rename(Who, Alias) | note(Who) | visit_kitchen(Who)
type Acts = List<Act> where it.size <= 9  // A post's page has room for all of their entries.

// The first two are the names that the two people start with, so each can come by the other's.
const aliases: List<Text> = ["Ann", "Mal", "Fire Chief"]

// What was done, by whom, and what they were called then.
data Deed { who: Who, name: Text, topic: Topic, words: Text }

fn byline(deed: Deed, names: [Text]) -> Text {
  if names[deed.who] == deed.name { deed.name } else { "{deed.name} (now {names[deed.who]})" }
}

// How a screen should show the deeds on a topic, or on all of them.
fn sentences(deeds: [Deed], names: [Text], topic: Topic?) -> List<Text> {
  on_topic = deeds.reversed().filter(deed => topic is none or deed.topic == topic)
  on_topic.map(deed => "{byline(deed, names)} {deed.words}")
}

// The admin only sets the scene.
fn shown(tab: BrowserTab, address: Str) -> List<Text> {
  tab.visit(address)
  tab.texts(css(".deed")).filter(sentence => not sentence.starts_with("Admin "))
}

test "however people change names, every screen says who made each entry" (acts: Acts)
    with scenarios, test_tabs {
  set_time_limit(2m)
  play(() => {
    (center, crew) = (open_center(), [joined("Ann"), joined("Mal")])
    number = add_task(center.admin, center.kitchen, "Cook")
    var names: List<Text> = ["Ann", "Mal"], deeds = List<Deed>()
    for act in acts {
      (who, topic, done): (Who, Topic, List<Text>) = match act {
        :rename(who, alias) => {
          if aliases[alias] == names[1 - who] {
            expect rename(crew[who], aliases[alias]) fails e and e.kind is :invalid
            continue
          }

          rename(crew[who], aliases[alias])
          if aliases[alias] == names[who] { continue }
          (who, :names, ["changed their name to {aliases[alias]}"])
        }
        :note(who) => {
          crew[who].send(Server.work.add_note(number, "Soup"))
          (who, :task, ["added a note to #1 “Cook”"])
        }
        :visit_kitchen(who) => {
          crew[who].send(Server.staffing.take_post(center.kitchen))
          crew[who].send(Server.staffing.vacate(tenure(crew[who], center.kitchen), none))
          (who, :staffing, ["took Kitchen", "stepped down from Kitchen, which Admin now covers"])
        }
      }

      for words in done { deeds.push(Deed { who, name: names[who], topic, words }) }
      if act is :rename(_, alias) { names[who] = aliases[alias] }
    }

    tab = center.admin.open_tab("/")
    latest_note = deeds.last_where(deed => deed.topic is :task)
    expect tab.texts(css(".latest-note")).first()
      == latest_note.map(deed => "{byline(deed, names)}: Soup")
    expect shown(tab, "/log") == sentences(deeds, names, none)
    expect shown(tab, "/log?topic=names") == sentences(deeds, names, :names)
    expect shown(tab, "/tasks/{number}") == sentences(deeds, names, :task)
    expect shown(tab, "/posts/{center.kitchen}") == sentences(deeds, names, :staffing)
  })
}

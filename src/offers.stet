// The offers that are waiting for someone's answer.
import server/backend { User }
import ./access
import ./account
import ./briefings { ShownBriefing }
import ./duties
import ./standing_duties { ListedDuty }
import ./state { database, State }
import ./task_lists { OpenTask, TaskVersion }

// What a relief agrees to. They send this back, so that they can't accept a task that they haven't
// been shown, or that has changed since.
pub data Terms { post_id: Text, offer_id: Text, tasks: List<TaskVersion> }

pub fn terms(db: State, post_id: Str, offer_id: Str) -> Terms {
  claim succeeds and are_current(db, post_id, result.tasks)

  numbers = task_lists.open_numbers(db, duties.carried_by(db, post_id)).sorted()
  Terms {
    post_id,
    offer_id,
    tasks: numbers.map(number => TaskVersion(number, access.task(db, number))),
  }
}

// Whether these are just the open tasks that come with a post, each as it is now.
pub spec fn are_current(db: State, post_id: Text, tasks: [TaskVersion]) -> Bool {
  (every task in tasks { db.tasks.row(task.number)?.revision == task.revision })
    and every number: Int {
      (any task in tasks { task.number == number })
        == task_lists.is_open_at(db, number, duties.carried_by(db, post_id))
    }
}

pub data WaitingOffer {
  terms: Terms,
  title: Text,
  holder: Text,
  briefing: ShownBriefing,
  tasks: List<OpenTask>,
  standing_duties: List<ListedDuty>,
}

export query mine(user: User, db: State) -> List<WaitingOffer> {
  // My duties waits for this query, so no data that can be saved may reach the panic below.
  claim if briefings.are_in_place(db) { briefings.get never returned none }

  var waiting = List<WaitingOffer>()
  for row in db.posts.all_with_key(it => it.relief, user.id) {
    (post_id, post) = (row.key(), row.value())
    holder = post.holder else continue
    offer = holder.offer else continue
    waiting.push(WaitingOffer {
      terms: terms(db, post_id, offer.id),
      title: post.details.title,
      holder: account.name_of(db, holder.user_id),
      briefing: briefings.get(db, user, post_id, offer.id) else panic("an offer has a briefing"),
      tasks: task_lists.open_at(db, user.id, duties.carried_by(db, post_id)),
      standing_duties: standing_duties.of_post(db, post_id),
    })
  }

  waiting
}

// For the banner on every screen. It reads just one post, so that no number of offers can keep a
// coordinator from getting to People.
export query first_title(user: User, db: State) -> Text? {
  first = db.posts.all_with_key(it => it.relief, user.id).limit(1)
  first.map(row => Text(row.value().details.title)).pop()
}

pub data Relief { key id: Text, name: Text }

// Everyone who could accept an offer.
export query reliefs(_: User) -> List<Relief> {
  active = database.members().list().items.filter(member => account.can_sign_in(member))
  found = active.map(member => Relief {
    id: member.id,
    name: account.name_of(database.state(), member.id),
  })

  found.sorted_by(relief => relief.name[..])
}

// The offers that are waiting for someone's answer.
import server/backend { User }
import ./account
import ./briefings { ShownBriefing }
import ./duties
import ./state { database, State }
import ./task_lists { OpenTask, TaskVersion }

// What a relief agrees to. They send this back, so that they can't accept a task that they haven't
// been shown, or that has changed since.
pub data Terms { post_id: Text, offer_id: Text, tasks: List<TaskVersion> }

pub fn terms(db: State, post_id: Str, offer_id: Str) -> Terms {
  var tasks = List<TaskVersion>()
  for id in duties.carried_by(db, post_id) {
    for row in db.tasks.all_with_key(it => it.open_at, id) {
      tasks.push(TaskVersion(row.key(), row.value()))
    }
  }

  tasks.sort_by(task => task.number)
  Terms { post_id, offer_id, tasks }
}

pub data WaitingOffer {
  terms: Terms,
  title: Text,
  holder: Text,
  briefing: ShownBriefing,
  tasks: List<OpenTask>,
}

export query mine(user: User, db: State) -> List<WaitingOffer> {
  var waiting = List<WaitingOffer>()
  for row in db.posts.all_with_key(it => it.relief, user.id) {
    (post_id, post) = (row.key(), row.value())
    holder = post.holder else continue
    offer = holder.offer else continue
    waiting.push(WaitingOffer {
      terms: terms(db, post_id, offer.id),
      title: post.details.title,
      holder: account.name_of(db, holder.user_id),
      briefing: briefings.get(db, user, post_id, offer.id) else panic("an offer has a briefing"),
      tasks: task_lists.open_at(db, user.id, duties.carried_by(db, post_id)),
    })
  }

  waiting
}

pub data Relief { key id: Text, name: Text }

// Everyone who could accept an offer.
export query reliefs(_: User) -> List<Relief> {
  active = database.members().list().items.filter(member => account.can_sign_in(member))
  found = active.map(member => Relief {
    id: member.id,
    name: account.name_of(database.state(), member.id),
  })

  found.sorted_by(relief => relief.name[..])
}

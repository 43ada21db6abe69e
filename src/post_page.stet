// What's shown about one post, beyond what's on the chart.
import server/backend { User }
import ./access
import ./briefings { ShownBriefing }
import ./duties
import ./logbook { Line }
import ./standing_duties { ListedDuty }
import ./state { State }
import ./task_lists { OpenTask }

// `briefings` is none for someone who may not read them.
pub data PostPage {
  tasks: List<OpenTask>,
  standing_duties: List<ListedDuty>,
  briefings: List<ShownBriefing>?,
  history: List<Line>,
  may_release: Bool,
}

// The log has the older history.
const recent = 20

export query get(user: User, db: State, id: Text) -> PostPage {
  saved = access.post(db, id)
  PostPage {
    tasks: task_lists.open_at(db, user.id, duties.carried_by(db, id)),
    standing_duties: standing_duties.of_post(db, id),
    briefings: if access.may_read_briefings(db, user, id) {
      briefings.newest(db, user, id, recent)
    } else {
      none
    },
    history: logbook.about_post(db, id, recent),
    may_release: saved.holder is some(holder) and access.may_release(user, holder),
  }
}

// All that's shown about one task.
import server/backend { User }
import ./access
import ./account
import ./board { Person, PostName }
import ./duties
import ./logbook { LogPage }
import ./state { State }
import ./task { Outcome, Raised, TaskDetails }
import ./task_lists { TaskVersion }
import ./work

// An open task's `route` has the posts that it passes through, ending with the filled one.
pub type Standing =
  | open(route: List<PostName>, answerer: Person)
  | closed(outcome: Outcome, name: Text, post_title: Text, at: Moment)

pub data TaskPage {
  version: TaskVersion,
  details: TaskDetails,
  raised: Raised?,
  standing: Standing,
  may_change: Bool,
  history: LogPage,
}

// `before` picks the page of its history, as it does for the log.
export query get(user: User, db: State, number: Int, before: Text?) -> TaskPage {
  saved = access.task(db, number)
  post_id = saved.details.post_id
  standing: Standing = if saved.closing is some(closing) {
    :closed(closing.outcome, account.name_of(db, closing.user_id), closing.post_title, closing.at)
  } else {
    route = duties.route(db, post_id).map(id => board.post_name(db, id))
    :open(route, board.person(db, user.id, duties.answerer(db, post_id)))
  }

  TaskPage {
    version: TaskVersion(number, saved),
    details: work.details_of(db, saved),
    raised: saved.raised,
    standing,
    may_change: access.may_change_task(db, user, saved),
    history: logbook.about_task(db, number, before),
  }
}

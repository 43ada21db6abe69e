// Every task in the center, for a table that can be searched, filtered and sorted.
import fields
import text_search
import extra/data_table
import extra/data_table { Query }
import server/backend { User }
import ./access
import ./account
import ./state { State }
import ./task { Closing, Outcome, Priority, Task }
import ./task_lists

pub data OpenRow {
  number: Int,
  written_number: Text,  // As in "#12", for the table's search.
  title: Text,
  priority: Priority,
  post: Text,
  is_passed_up: Bool,
  answerer: Text,
  due: Moment?,
  rounds_missed: Int?,  // It's none unless a standing duty raised the task.
}

pub OpenRow is fields.Fields

// There are few enough open tasks for the page to sort them.
export query open(user: User, db: State) -> List<OpenRow> {
  task_lists.open_at(db, user.id, db.posts.all().keys()).map(it => OpenRow {
    number: it.version.number,
    written_number: "#{it.version.number}",
    title: it.title,
    priority: it.priority,
    post: it.post.title,
    is_passed_up: it.is_passed_up,
    answerer: it.answerer.name,
    due: it.due,
    rounds_missed: it.raised?.rounds_missed,
  })
}

pub data ClosedRow {
  number: Int,
  title: Text,
  post: Text,
  outcome: Outcome,
  name: Text,
  at: Moment,
  rounds_missed: Int?,
}

pub ClosedRow is fields.Fields

// Closed tasks pile up, so they're sent a page at a time, with the latest first. Only that page's
// rows are kept in memory.
export query closed(_: User, db: State, query: Query) -> data_table.ServerPage<ClosedRow> {
  words = query.search_words()
  var found = List<(Moment, Int)>()
  for saved in db.tasks.all() {
    row = closed_row(db, saved.key(), saved.value()) else continue
    text = text_search.fold("#{row.number} {row.title} {row.post} {row.name}")
    if words.all(word => text.contains(word)) { found.push((row.at, row.number)) }
  }

  found.sort_by(((at, number)) => (-at.ms(), -number))
  page = query.page_of(found)
  rows = page.rows.map(((_, number)) => {
    closed_row(db, number, access.task(db, number)) else panic("only closed tasks were found")
  })

  data_table.ServerPage { rows, total: page.total, query: page.query }
}

fn closed_row(db: State, number: Int, task: Task) -> ClosedRow? {
  Closing { outcome, user_id, at, post_title } = try task.closing
  name = account.name_of(db, user_id)
  rounds_missed = task.raised?.rounds_missed
  ClosedRow {
    number,
    title: task.details.title,
    post: post_title,
    outcome,
    name,
    at,
    rounds_missed,
  }
}

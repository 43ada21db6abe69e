// Every task in the center, for a table that can be searched, filtered and sorted.
import fields
import text_search
import extra/data_table
import extra/data_table { Query }
import server/backend { User }
import ./account

import ./state { State }
import ./task { Closing, Outcome, Priority }
import ./task_lists

pub data OpenRow {
  number: Int,
  title: Text,
  priority: Priority,
  post: Text,
  is_passed_up: Bool,
  answerer: Text,
  due: Moment?,
}

pub OpenRow is fields.Fields

// There are few enough open tasks for the page to sort them.
export query open(user: User, db: State) -> List<OpenRow> {
  task_lists.open_at(db, user.id, db.posts.all().keys()).map(it => OpenRow {
    number: it.version.number,
    title: it.title,
    priority: it.priority,
    post: it.post.title,
    is_passed_up: it.is_passed_up,
    answerer: it.answerer.name,
    due: it.due,
  })
}

pub data ClosedRow {
  number: Int,
  title: Text,
  post: Text,
  outcome: Outcome,
  name: Text,
  at: Moment,
}

pub ClosedRow is fields.Fields

// Closed tasks pile up, so they're sent a page at a time, with the latest first.
export query closed(_: User, db: State, query: Query) -> data_table.ServerPage<ClosedRow> {
  words = query.search_words()
  var found = List<ClosedRow>()
  for row in db.tasks.all().reversed() {
    (number, task) = (row.key(), row.value())
    Closing { outcome, user_id, at, post_title } = task.closing else continue
    (title, name) = (task.details.title, account.name_of(db, user_id))
    if words.all(word => text_search.contains("#{number} {title} {post_title} {name}", word)) {
      found.push(ClosedRow { number, title, post: post_title, outcome, name, at })
    }
  }

  found.sort_by(it => -it.at.ms())
  query.page_of(found)
}

// How coordinators draw up the chart.
import calls
import server/backend { Staff, Tx }
import ./logbook
import ./post { Holder, Post, PostTitle, top_id }
import ./state { State }

// The top post can't be empty, so whoever opens the center is its first holder.
export mutation open_center(staff: Staff, edit db: State, edit tx: Tx, title: PostTitle) {
  if db.posts.has(top_id) { fail calls.invalid("The center is already open.") }
  holder = Holder { user_id: staff.id, since: tx.now }
  db.posts.insert(top_id, Post { title: title, parent_id: none, holder })
  logbook.record(edit db, edit tx, :staffing, top_id, "opened the center as {title}")
}

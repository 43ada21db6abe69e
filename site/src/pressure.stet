// How many of the tasks that each post carries are urgent, and how many are overdue.
import ../../src/board { ChartPost, PressingTask }

pub data Pressure { urgent: Int = 0, overdue: Int = 0 }

// By post id. As in `carried_tasks`, an empty post's tasks also count at the post above.
pub fn pressures(posts: [ChartPost], tasks: [PressingTask], now: Moment) -> Map<Text, Pressure> {
  var found = Map<Text, Pressure>()
  for pressing in tasks {
    edit own = found.get_or_insert(pressing.post_id, Pressure {})
    if pressing.is_urgent { own.urgent += 1 }
    if pressing.due is some(due) and due < now { own.overdue += 1 }
  }

  // The chart lists each post before those under it, so going backward finishes them first.
  for post in reverse posts {
    carried = copy found.get_or_insert(post.id, Pressure {})
    if post.tenure is none and post.parent_id is some(parent_id) {
      edit above = found.get_or_insert(parent_id, Pressure {})
      above.urgent += carried.urgent
      above.overdue += carried.overdue
    }
  }

  found
}

pub view PressureBadges(pressure: Pressure) {
  if pressure.urgent > 0 {
    <span class="badge danger pressure">"{pressure.urgent} urgent"</span>
  }
  if pressure.overdue > 0 {
    <span class="badge warning pressure">"{pressure.overdue} overdue"</span>
  }
}

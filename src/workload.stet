// How much each person is carrying.
import server/backend { User }
import ./board { ChartPost, Person }
import ./state { State }

// `total` counts the open tasks that someone answers for, and `passed_up` those of them that belong
// to empty posts.
pub data Load { person: Person, total: Int, passed_up: Int, is_heaviest: Bool = false }

// Everyone who holds a post, with the heaviest load first.
export query loads(user: User, db: State) -> List<Load> {
  var found = with_heaviest(add_up(board.chart_posts(db, user.id)))
  found.sort_by(load => (-load.total, load.person.name[..]))
  found
}

fn add_up(posts: [ChartPost]) -> List<Load> {
  var by_person = Map<Text, Load>()
  for post in posts {
    edit load = by_person.get_or_insert(post.answerer.id, Load {
      person: post.answerer,
      total: 0,
      passed_up: 0,
    })

    load.total += post.own_tasks
    if post.tenure is none { load.passed_up += post.own_tasks }
  }

  by_person.values()
}

// Marks everyone who ties for the most tasks, unless that's none at all.
fn with_heaviest(unmarked: [Load]) -> List<Load> {
  claim result.size == unmarked.size
  claim every i, load in result {
    load.person == unmarked[i].person
      and load.total == unmarked[i].total
      and load.is_heaviest
        == (load.total > 0 and every other in unmarked { other.total <= load.total })
  }

  most = unmarked.map(load => load.total).max() else 0
  unmarked.map(load => Load { ..load, is_heaviest: load.total == most and most > 0 })
}

// How much each person is carrying.
import server/backend { User }
import ./board { Person }
import ./duties { owed_by }
import ./state { State }

// `total` counts the open tasks that someone answers for, and `passed_up` those of them that belong
// to empty posts.
pub data Load { person: Person, total: Int, passed_up: Int, is_heaviest: Bool = false }

// Everyone who holds a post, with the heaviest load first.
export query loads(user: User, db: State) -> List<Load> {
  claim succeeds and every load in result { is_counted_right(db, load) }
  claim succeeds and every id in db.posts.all().keys() {
    any load in result { owed_by(db.posts, id) == load.person.id }
  }

  claim succeeds and every load in result {
    load.is_heaviest == (load.total > 0 and every other in result { other.total <= load.total })
  }

  var found = with_heaviest(add_up(db, user.id))
  found.sort_by(load => (-load.total, load.person.name[..]))
  found
}

spec fn is_counted_right(db: State, load: Load) -> Bool {
  load.total == share_of(db, db.posts.all().keys(), load.person.id)
}

// How many open tasks someone answers for at these posts. An index counts no higher than 2^50.
spec fn share_of(db: State, post_ids: [Text], user_id: Text) -> Int {
  post_ids.sum(id => if owed_by(db.posts, id) == user_id {
    min(db.tasks.rows_with(it => it.open_at, id).size(), 1 << 50)
  } else {
    0
  })
}

fn add_up(db: State, viewer_id: Str) -> List<Load> {
  claim every load in result { is_counted_right(db, load) }
  claim every id in db.posts.all().keys() {
    any load in result { owed_by(db.posts, id) == load.person.id }
  }

  post_ids = db.posts.all().keys()
  var by_person = Map<Text, Load>()
  for _done, post_id in post_ids {
    invariant every id: Text {
      (by_person.get(id)?.total else 0) == share_of(db, post_ids[.._done], id)
    }

    invariant every id, load in by_person { load.person.id == id }
    invariant every id in post_ids[.._done] {
      owed_by(db.posts, id) is some(user_id) and by_person.has(user_id)
    }

    person = board.person(db, viewer_id, duties.answerer(db, post_id))
    count = board.open_count(db, post_id)
    edit load = by_person.get_or_insert(person.id, Load { person, total: 0, passed_up: 0 })
    load.total += count
    if db.posts.get(post_id)?.holder is none { load.passed_up += count }
  }

  by_person.values()
}

// Marks everyone who ties for the most tasks, unless that's none at all.
fn with_heaviest(unmarked: [Load]) -> List<Load> {
  claim result.size == unmarked.size
  claim every i, load in result {
    load.person == unmarked[i].person
      and load.total == unmarked[i].total
      and load.is_heaviest
        == (load.total > 0 and every other in unmarked { other.total <= load.total })
  }

  most = unmarked.map(load => load.total).max() else 0
  unmarked.map(load => Load { ..load, is_heaviest: load.total == most and most > 0 })
}

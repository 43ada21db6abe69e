// The server follows each post up the chart. This model hands duties down from the top instead, and
// the two are compared on generated charts.
import server/backend
import ./board
import ./post { Holder, PostDetails, top_id }
import ./task { Closing, Task, TaskDetails }
import ./task_lists
import ./workload

type Someone = ann | bo | cy
type Few = Int where 0 <= it <= 3

// `above` picks the parent from the posts that come earlier.
data Drawn { above: u8, holder: Someone?, open_tasks: Few, closed_tasks: Few }

fn id_at(position: Int) -> Text {
  if position == 0 { top_id } else { "post {position}" }
}

fn parent_of(position: Int, post: Drawn) -> Int { Int(post.above) % position }

fn build(chart: [Drawn]) -> State {
  var db = State {}
  at = Moment.epoch()
  for position, drawn in chart {
    post_id = id_at(position)
    parent_id = if position == 0 { none } else { some(id_at(parent_of(position, drawn))) }
    holder = drawn.holder.map(someone => Holder { user_id: someone.name, since: at })
    db.posts.insert(post_id, Post { details: PostDetails { title: "A post" }, parent_id, holder })

    open = Task { details: TaskDetails { title: "Work", post_id }, author_id: "" }
    closing = Closing { outcome: :finished, user_id: "", at, post_title: "" }
    for _ in 0..drawn.open_tasks { db.tasks.insert(db.tasks.size() + 1, open) }
    for _ in 0..drawn.closed_tasks {
      db.tasks.insert(db.tasks.size() + 1, Task { ..open, closing })
    }
  }

  db
}

// For each post, the position of the filled post that answers for it.
fn hand_down(chart: [Drawn]) -> List<Int> {
  var filled = List<Int>()
  for position, drawn in chart {
    filled.push(if drawn.holder is none { filled[parent_of(position, drawn)] } else { position })
  }

  filled
}

test "every open task is carried by exactly one filled post, the nearest" (
  top: Drawn,
  below: List<Drawn>,
) {
  chart = [Drawn { ..top, holder: top.holder else :ann }] + below
  (db, filled) = (build(chart), hand_down(chart))
  shown = board.chart_posts(db, "ann")
  expect shown.size == chart.size

  expect answerers(db) == Map.of(shown, post => (post.id, post.answerer.id))

  var carried = List<Int>()
  for position, drawn in chart {
    post = shown.first_where(it => it.id == id_at(position)) else never
    expect post.answerer.id == chart[filled[position]].holder?.name
      and post.own_tasks == drawn.open_tasks
    if drawn.holder is none { continue }

    var expected = 0
    for other, covered in chart {
      if filled[other] == position { expected += covered.open_tasks }
    }

    tasks = task_lists.open_at(db, "ann", carried_by(db, post.id))
    expect tasks.size == expected and post.carried_tasks == expected
    for open in tasks { carried.push(open.version.number) }
  }

  expect Set.of(carried).size == chart.sum(drawn => drawn.open_tasks)
}

test "a route can be as long as the chart, and there's none from a loop or a loose end" {
  empty = Drawn { above: 0, holder: none, open_tasks: 0, closed_tasks: 0 }
  var db = build([Drawn { ..empty, holder: :ann }, empty, Drawn { ..empty, above: 1 }])
  expect route(db, "post 2") == ["post 2", "post 1", top_id]

  parent_id = each("post 1", "post 2", "nowhere")
  _ = db.posts.update("post 1", post => { post.parent_id = parent_id })
  expect find_route(db, "post 2") is none
}

test "each person's list and load are what's handed down to them" (top: Drawn, below: List<Drawn>) {
  chart = [Drawn { ..top, holder: top.holder else :ann }] + below
  (db, filled) = (build(chart), hand_down(chart))
  for someone in Someone.all {
    var post_ids = List<Text>(), passed_up = 0
    for position, drawn in chart {
      if chart[filled[position]].holder != someone { continue }
      for _ in 0..drawn.open_tasks { post_ids.push(id_at(position)) }
      if drawn.holder is none { passed_up += drawn.open_tasks }
    }

    user = backend.fake_user(someone.name)
    tasks = task_lists.mine(user, db)
    expect tasks.map(open => open.post.id).sorted() == post_ids.sorted()
    expect tasks.count(open => open.is_passed_up) == passed_up

    own_loads = workload.loads(user, db).filter(load => load.person.is_me)
    expect own_loads.size == min(chart.count(drawn => drawn.holder == someone), 1)
    for load in own_loads {
      expect (load.total, load.passed_up) == (post_ids.size, passed_up)
    }
  }
}

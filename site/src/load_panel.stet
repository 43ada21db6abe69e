// Who is carrying what, and which empty posts would relieve them.
import avatar { Avatar }
import icons { Icon }
import ../../src/board { ChartPost }
import ../../src/staffing
import ../../src/workload { Load }
import ./pressure { Pressure, PressureBadges }

pub view LoadPanel(loads: [Load]) {
  live most = max(1, loads.first()?.total else 0)

  <div class="card stack">
    <h2>"Who's carrying what"</h2>
    <ul class="loads">
      for load in loads key load.person.id { <LoadRow load={load} most={@most}/> }
    </ul>
    <p class="legend">
      <span><i class="own"></i>"Own posts"</span>
      <span><i class="passed"></i>"From empty posts"</span>
    </p>
  </div>
}

view LoadRow(load: Load, most: Int) {
  live own = load.total - load.passed_up

  <li class.heaviest={load.is_heaviest}>
    <Avatar name={load.person.name}/>
    <div>
      <p class="carrier">
        <span class="name">
          {load.person.name} if load.person.is_me { " (you)" }
        </span>
        if load.is_heaviest { <HeaviestBadge/> }
      </p>
      <div
        class="bar"
        role="img"
        aria-label="{@own} of their own, {load.passed_up} from empty posts"
      >
        <i class="own" style.width="{@own * 100 / most}%"></i>
        <i class="passed" style.width="{load.passed_up * 100 / most}%"></i>
      </div>
    </div>
    <strong class="total">{load.total}</strong>
  </li>
}

pub view HeaviestBadge() {
  <span class="badge most"><Icon name={icons.weight}/>"Carrying the most"</span>
}

// The empty posts that would take the most pressing work off someone. Ties keep the chart's order.
pub view HelpWanted(posts: [ChartPost], pressures: Map<Text, Pressure>, limit: Size) {
  live empty = posts.filter(post => post.tenure is none).sorted_by(post => {
    (-pressures[post.id].urgent, -pressures[post.id].overdue, -post.carried_tasks)
  })

  <div class="card stack">
    <h2>"Where help is needed"</h2>
    if @empty.is_empty() { <p class="muted">"Every post is filled."</p> }
    <ul class="list wanted">
      for post in @empty[..min(limit, @empty.size)] {
        <li>
          <div>
            <a class="quiet" href="/posts/{post.id}">{post.title}</a>
            <small>{relief_from(post)}</small>
            if pressures[post.id] != Pressure {} {
              <p class="flags"><PressureBadges pressure={pressures[post.id]}/></p>
            }
          </div>
          if not post.answerer.is_me { <TakeButton post={post}/> }
        </li>
      }
    </ul>
  </div>
}

fn relief_from(post: ChartPost) -> Text {
  if post.carried_tasks == 0 { return "No open tasks" }
  tasks = post.carried_tasks.with_noun("task", "tasks")
  if post.answerer.is_me {
    "You're covering its {tasks}"
  } else {
    "Would take {tasks} off {post.answerer.name}"
  }
}

pub view TakeButton(post: ChartPost) {
  <button
    class="small take"
    aria-label="Take {post.title}"
    on.click={await Server.staffing.take_post(post.id)}
  >
    "Take"
  </button>
}

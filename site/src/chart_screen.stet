// The command chart, with who holds or covers each post.
import avatar { Avatar }
import icons { Icon }
import ../../src/account
import ../../src/board { ChartPost }
import ../../src/workload
import ./chart_editor { StandardChartOffer }
import ./clock
import ./load_panel { HeaviestBadge, TakeButton }
import ./opening { Opening }
import ./pressure { Pressure, PressureBadges, pressures }
import ./shell { Shell }

view ChartScreen() at "/chart" in Shell {
  live posts = await Server.board.posts()
  live loads = await Server.workload.loads()
  live heaviest_ids = @loads.filter(load => load.is_heaviest).map(load => load.person.id)
  live pressing = await Server.board.pressing_tasks()
  live by_post = pressures(@posts, @pressing, clock.now)
  live is_coordinator = await Server.account.is_coordinator()

  <title>"Command chart"</title>
  <main class="flow">
    if @posts.first() is some(top) {
      <header>
        <hgroup>
          <h1>"Command chart"</h1>
          <p class="tally">{tally(@posts)}</p>
        </hgroup>
        if @is_coordinator {
          <a class="button" href="/chart/edit"><Icon name={icons.pencil}/>"Edit the chart"</a>
        }
      </header>
      if @is_coordinator and @posts.size == 1 { <StandardChartOffer/> }
      <div class="chart">
        <Branch post={top} posts={@posts} heaviest_ids={@heaviest_ids} by_post={@by_post}/>
      </div>
      <p class="key">
        <span><i></i>"Filled"</span>
        <span>
          <i class="unfilled"></i>
          "Empty, so its tasks also count at the posts above, up to a filled one"
        </span>
        <span><i class="mine"></i>"Yours to answer for"</span>
      </p>
    } else {
      <Opening is_coordinator={@is_coordinator}/>
    }
  </main>
}

fn tally(posts: [ChartPost]) -> Text {
  filled = posts.count(post => post.tenure is not none)
  tasks = posts.sum(post => post.own_tasks).with_noun("open task", "open tasks")
  "{filled} of {posts.size.with_noun("post", "posts")} filled, {tasks}"
}

// Each level is drawn inside the one above, and a browser runs out of stack if there are too many.
const max_nesting = 20

view Branch(
  post: ChartPost,
  posts: [ChartPost],
  heaviest_ids: [Text],
  by_post: Map<Text, Pressure>,
) {
  live below = posts.filter(other => other.parent_id == post.id)

  <PostBox post={post} heaviest_ids={heaviest_ids} pressure={by_post[post.id]}/>
  if post.depth >= max_nesting and not @below.is_empty() {
    <ul class="units">
      for lower in all_under(post, posts) {
        <li class.passes-up={lower.tenure is none}>
          <PostBox post={lower} heaviest_ids={heaviest_ids} pressure={by_post[lower.id]}/>
          <small class="muted">
            "Under {posts.first_where(it => it.id == lower.parent_id)?.title else ""}"
          </small>
        </li>
      }
    </ul>
  } else if not @below.is_empty() {
    <ul class={if post.depth == 0 { "sections" } else { "units" }}>
      for child in @below {
        <li class.passes-up={child.tenure is none}>
          <Branch post={child} posts={posts} heaviest_ids={heaviest_ids} by_post={by_post}/>
        </li>
      }
    </ul>
  }
}

// The chart lists each post just before all those that are under it.
fn all_under(post: ChartPost, posts: [ChartPost]) -> List<ChartPost> {
  at = posts.find_where(it => it.id == post.id) else panic("it's on the chart")
  later = posts[at + 1..]
  end = later.find_where(it => it.depth <= post.depth) else later.size
  copy later[..end]
}

view PostBox(post: ChartPost, heaviest_ids: [Text], pressure: Pressure) {
  live is_heaviest = post.tenure is some(tenure) and heaviest_ids.has(tenure.holder_id)

  <div
    class="box"
    class.unfilled={post.tenure is none}
    class.mine={post.answerer.is_me}
    class.heaviest={@is_heaviest}
  >
    <a class="title" href="/posts/{post.id}">{post.title}</a>
    if post.carried_tasks > 0 {
      <span class="count">{post.carried_tasks.with_noun("task", "tasks")}</span>
    }
    <p class="who">
      if post.tenure is none {
        <Icon name={icons.corner_left_up}/>
        <span class="name">
          if post.answerer.is_me { "You cover this" } else { "{post.answerer.name} covers this" }
        </span>
        <TakeButton post={post}/>
      } else {
        <Avatar name={post.answerer.name}/>
        <span class="name">
          {post.answerer.name} if post.answerer.is_me { " (you)" }
        </span>
      }
    </p>
    if @is_heaviest or post.offer is not none or pressure != Pressure {} {
      <p class="flags">
        <PressureBadges pressure={pressure}/>
        if @is_heaviest { <HeaviestBadge/> }
        if post.offer is some(offer) {
          <span class="badge primary offered">
            <Icon name={icons.arrow_right_left}/>"Offered to {offer.relief}"
          </span>
        }
      </p>
    }
  </div>
}

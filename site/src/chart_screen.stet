// The command chart, with who holds or covers each post.
import avatar { Avatar }
import icons { Icon }
import ../../src/account
import ../../src/board { ChartPost }
import ../../src/staffing
import ./opening { Opening }
import ./shell { Shell }

view ChartScreen() at "/chart" in Shell {
  live posts = await Server.board.posts()
  live is_coordinator = await Server.account.is_coordinator()

  <title>"Command chart"</title>
  <main class="flow">
    if @posts.first() is some(top) {
      <header>
        <hgroup>
          <h1>"Command chart"</h1>
          <p class="tally">{tally(@posts)}</p>
        </hgroup>
        if @is_coordinator {
          <a class="button" href="/chart/edit"><Icon name={icons.pencil}/>"Edit the chart"</a>
        }
      </header>
      <div class="chart"><Branch post={top} posts={@posts}/></div>
    } else {
      <Opening is_coordinator={@is_coordinator}/>
    }
  </main>
}

fn tally(posts: [ChartPost]) -> Text {
  filled = posts.count(post => post.tenure is not none)
  "{filled} of {posts.size.with_noun("post", "posts")} filled"
}

view Branch(post: ChartPost, posts: [ChartPost]) {
  live below = posts.filter(other => other.parent_id == post.id)

  <PostBox post={post}/>
  if not @below.is_empty() {
    <ul class={if post.depth == 0 { "sections" } else { "units" }}>
      for child in @below {
        <li class.passes-up={child.tenure is none}><Branch post={child} posts={posts}/></li>
      }
    </ul>
  }
}

view PostBox(post: ChartPost) {
  <div class="box" class.unfilled={post.tenure is none} class.mine={post.answerer.is_me}>
    <a class="title" href="/posts/{post.id}">{post.title}</a>
    <p class="who">
      if post.tenure is none {
        <Icon name={icons.corner_left_up}/>
        <span>
          if post.answerer.is_me { "You cover this" } else { "{post.answerer.name} covers this" }
        </span>
      } else {
        <Avatar name={post.answerer.name}/>
        <span>
          {post.answerer.name} if post.answerer.is_me { " (you)" }
        </span>
      }
    </p>
    if post.tenure is none {
      <button
        class="small"
        aria-label="Take {post.title}"
        on.click={await Server.staffing.take_post(post.id)}
      >
        "Take"
      </button>
    }
  </div>
}

// One post, with its holder, its tasks, its briefings and its history.
import avatar { Avatar }
import icons { Icon }
import ../../src/account
import ../../src/board { ChartPost }
import ../../src/briefings { ShownBriefing }
import ../../src/post_page
import ../../src/staffing
import ./briefing_quote { BriefingQuote }
import ./clock
import ./duty_forms { AddDutyButton }
import ./duty_list { DutyList }
import ./post_actions { PostActions }
import ./shell { Shell }
import ./task_forms { AddTaskButton }
import ./task_list { TaskList }
import ./timeline { Timeline }

view PostScreen(id: Text) at "/posts/{id}" in Shell {
  live shown = await Server.post_page.get(id)
  live posts = await Server.board.posts()
  live is_coordinator = await Server.account.is_coordinator()

  post = @posts.first_where(it => it.id == id) else return

  <title>{post.title}</title>
  <main class="flow">
    <header>
      <hgroup>
        <h1>{post.title}</h1>
        <p>
          if not post.purpose.is_blank() { "{post.purpose} " }
          if @posts.first_where(it => it.id == post.parent_id) is some(parent) {
            "Reports to " <a href="/posts/{parent.id}">{parent.title}</a> "."
          } else {
            "This is the top post, so it's never empty."
          }
        </p>
      </hgroup>
      <AddTaskButton posts={@posts} post_id={id}/>
    </header>
    <div class="with-sidebar">
      <div class="stack">
        <h2>{@shown.tasks.size.with_noun("open task", "open tasks")}</h2>
        if @shown.tasks.is_empty() { <p class="empty">"Nothing is waiting for this post."</p> }
        <TaskList tasks={@shown.tasks}/>
        <div class="row">
          <h2>"Standing duties"</h2>
          if @is_coordinator { <AddDutyButton post_id={id}/> }
        </div>
        if @shown.standing_duties.is_empty() { <p class="muted">"This post has none."</p> }
        <DutyList duties={@shown.standing_duties} may_change={@is_coordinator}/>
        <h2>"Recent history"</h2>
        if @shown.history.is_empty() { <p class="muted">"Nobody has held this post yet."</p> }
        <Timeline lines={@shown.history}/>
      </div>
      <aside class="stack">
        <HolderCard post={post} may_release={@shown.may_release}/>
        <BriefingsCard briefings={@shown.briefings}/>
      </aside>
    </div>
  </main>
}

view HolderCard(post: ChartPost, may_release: Bool) {
  <div class="card stack holder">
    if post.tenure is some(tenure) {
      <div class="row">
        <Avatar name={post.answerer.name}/>
        <hgroup>
          <h2>{post.answerer.name}</h2>
          <p>"In this post since {clock.short_time(tenure.since, clock.now)}"</p>
        </hgroup>
      </div>
      if may_release {
        <PostActions post={post} tenure={tenure}/>
      } else if post.offer is some(offer) {
        <p class="alert">"Offered to {offer.relief}, who hasn't answered yet."</p>
      }
    } else {
      <hgroup>
        <h2>"This post is empty"</h2>
        <p>
          if post.answerer.is_me { "You cover it." } else { "{post.answerer.name} covers it." }
        </p>
      </hgroup>
      <button on.click={await Server.staffing.take_post(post.id)}>
        <Icon name={icons.hand}/>"Take this post"
      </button>
    }
  </div>
}

view BriefingsCard(briefings: List<ShownBriefing>?) {
  <div class="card stack">
    <h2>"Briefings"</h2>
    if briefings is some(notes) {
      if notes.is_empty() { <p class="muted">"Nobody has left one yet."</p> }
      for briefing in notes { <BriefingQuote briefing={briefing}/> }
    } else {
      <p class="muted">
        "These are only for whoever answers for this post, their relief, and coordinators."
      </p>
    }
  </div>
}

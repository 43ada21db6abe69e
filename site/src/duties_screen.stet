// The first screen, which has what this person answers for.
import icons { Icon }
import locale
import ../../src/account
import ../../src/board { ChartPost, Tenure }
import ../../src/offers
import ../../src/task_lists { OpenTask }
import ../../src/workload
import ./clock
import ./held_post { HeldPost }
import ./load_panel { HelpWanted, LoadPanel }
import ./going_off { GoOffDutyDialog }
import ./offer_card { OfferCard }
import ./opening { Opening }
import ./pressure
import ./shell { Shell }
import ./task_forms { AddTaskButton }
import ./task_list { TaskList }

view DutiesScreen() at "/" in Shell {
  live is_coordinator = await Server.account.is_coordinator()
  live posts = await Server.board.posts()
  live tasks = await Server.task_lists.mine()
  live loads = await Server.workload.loads()
  live offers = await Server.offers.mine()
  live pressing = await Server.board.pressing_tasks()
  live pressures = pressure.pressures(@posts, @pressing, clock.now)
  live held = @posts.filter(post => post.answerer.is_me and post.tenure is not none)

  // The posts that Go off duty has asked about, while its question is open.
  var asked: List<Tenure>? = none

  fn ask() { @asked = @held.filter_map(post => post.tenure) }

  <title>"My duties ({@tasks.size})"</title>
  <main class="flow">
    if @posts.first() is some(top) {
      <header>
        <hgroup>
          <h1>"My duties"</h1>
          <p class="tally">{summary(@held, @tasks)}</p>
        </hgroup>
        <div class="row">
          if not @held.is_empty() {
            <button on.click={ask()}><Icon name={icons.log_out}/>"Go off duty"</button>
          }
          <AddTaskButton posts={@posts} post_id={@held.first()?.id else top.id}/>
        </div>
      </header>
      if @is_coordinator and @posts.size == 1 {
        <p class="alert">
          "The chart has only its top post so far. " <a href="/chart/edit">"Draw up the rest"</a>
        </p>
      }
      for offer in @offers key offer.terms.offer_id { <OfferCard offer={offer}/> }
      <div class="with-sidebar">
        <div class="stack">
          if @held.is_empty() {
            <HelpWanted posts={@posts} pressures={@pressures} limit={8}/>
          } else if @tasks.is_empty() {
            <p class="empty">
              "Nothing is waiting for you. New tasks for your posts will appear here."
            </p>
          } else {
            <TaskList tasks={@tasks}/>
          }
        </div>
        <aside class="stack">
          for post in @held {
            if post.tenure is some(tenure) {
              <HeldPost post={post} tenure={tenure} posts={@posts}/>
            }
          }
          <LoadPanel loads={@loads}/>
          if not @held.is_empty() {
            <HelpWanted posts={@posts} pressures={@pressures} limit={3}/>
          }
        </aside>
      </div>
    } else {
      <Opening is_coordinator={@is_coordinator}/>
    }
  </main>
  if @asked is some(asked) {
    <GoOffDutyDialog
      asked={asked}
      held={@held}
      posts={@posts}
      on.outdated={ask()}
      on.close={@asked = none}
    />
  }
}

fn summary(held: [ChartPost], tasks: [OpenTask]) -> Text {
  if held.is_empty() { return "You hold no post, so no task is yours." }
  titles = locale.list(held.map(post => Text(post.title)))
  total = "As {titles}, you answer for {tasks.size.with_noun("open task", "open tasks")}"
  passed_up = tasks.count(open => open.is_passed_up)
  if passed_up == 0 { return "{total}." }
  if tasks.size == 1 { return "{total}, from an empty post below you." }
  if passed_up == tasks.size { return "{total}, all from empty posts below you." }
  "{total}, {passed_up} from empty posts below you."
}

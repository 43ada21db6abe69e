// One task, with who answers for it and what's happened so far.
import avatar { Avatar }
import calls
import icons { Icon }
import widgets/dialog
import ../../src/board { ChartPost, Person, PostName }
import ../../src/task_page { TaskPage }
import ../../src/work
import ./clock
import ./shell { Shell }
import ./task_forms { EditTaskDialog }
import ./task_list { Due, PriorityBadge, RaisedBadges }
import ./timeline { Timeline }

view TaskScreen(number: Int, before: Text? = none) at "/tasks/{number}" in Shell {
  live shown = await Server.task_page.get(number, before)
  live posts = await Server.board.posts()
  live details = @shown.details

  <title>"#{number} {@details.title}"</title>
  <main class="flow reading">
    <header>
      <hgroup>
        <h1>{@details.title}</h1>
        <p class="row">
          <span>"Task #{number}"</span>
          <PriorityBadge priority={@details.priority}/>
          <RaisedBadges rounds_missed={@shown.raised?.rounds_missed}/>
          if @shown.standing is :open(_, _) and @details.due is some(due) { <Due at={due}/> }
        </p>
      </hgroup>
      <TaskButtons shown={@shown} posts={@posts}/>
    </header>
    match @shown.standing {
      :open(route, answerer) => <Route route={route} answerer={answerer}/>
      :closed(outcome, name, post_title, at) => {
        <p class="alert" class.success={outcome is :finished}>
          "{name} {outcome.name} this for {post_title} on {clock.day_and_time(at, clock.now)}."
        </p>
      }
    }
    if not @details.description.is_blank() { <p class="written">{@details.description}</p> }
    <section>
      <h2>"Notes and history"</h2>
      // A new note would be out of sight on an older page.
      if before is none { <NoteForm number={number}/> }
      <Timeline lines={@shown.history.lines}/>
      if before is not none or @shown.history.next is not none {
        <nav class="row" aria-label="Pages">
          if before is not none { <a href="/tasks/{number}">"Newest entries"</a> }
          if @shown.history.next is some(next) {
            <a href="/tasks/{number}?before={next}" class="end">"Older entries"</a>
          }
        </nav>
      }
    </section>
  </main>
}

view TaskButtons(shown: TaskPage, posts: [ChartPost]) {
  live decision = calls.deciding_on(shown.version)
  var is_editing = false

  action cancel() {
    skip if running

    detail = "It will come off everyone's list without being finished."
    if await dialog.confirm(
      "Cancel this task?",
      detail: detail,
      accept: "Cancel it",
      decline: "Keep it",
      is_destructive: true,
    ) {
      await Server.work.cancel(@decision.seen)
    }
  }

  <div class="row">
    if shown.standing is :open(_, answerer) {
      if shown.may_change {
        <button class="ghost" on.click={cancel()}>"Cancel task"</button>
        <button on.click={@is_editing = true}><Icon name={icons.pencil}/>"Edit or move"</button>
      }
      if answerer.is_me {
        <button class="primary" on.click={_ = await Server.work.finish(@decision.seen)}>
          <Icon name={icons.check}/>"Finish"
        </button>
      }
    } else if shown.may_change {
      <button on.click={await Server.work.reopen(@decision.seen)}>
        <Icon name={icons.undo_2}/>"Reopen"
      </button>
    }
  </div>
  if @is_editing {
    <EditTaskDialog
      number={shown.version.number}
      details={shown.details}
      posts={posts}
      on.close={@is_editing = false}
    />
  }
}

// The way that the task takes up the chart, through any empty posts.
view Route(route: [PostName], answerer: Person) {
  <ol class="route" aria-label="Who answers for it">
    for i, post in route {
      if i + 1 < route.size {
        <li class="unfilled">
          <div><a class="quiet" href="/posts/{post.id}">{post.title}</a><small>"Empty"</small></div>
        </li>
      } else {
        <li>
          <Avatar name={answerer.name}/>
          <div>
            <a class="quiet" href="/posts/{post.id}">{post.title}</a>
            <small>
              if answerer.is_me { "You answer for it" } else { "{answerer.name} answers for it" }
            </small>
          </div>
        </li>
      }
    }
  </ol>
}

view NoteForm(number: Int) {
  <form
    class="row"
    key={number}
    on.submit={
      await Server.work.add_note(number, form)
      form.reset()
    }
  >
    <div>
      <input
        name="note"
        aria-label="Note"
        placeholder="What's new? The next shift will see this."
        required
        autocomplete="off"
      />
    </div>
    <button>"Add note"</button>
  </form>
}

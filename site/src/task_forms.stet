// The dialogs that add a task and edit one.
import editing { Draft }
import icons { Icon }
import widgets/dialog
import widgets/toasts
import ../../src/board { ChartPost }
import ../../src/task { Priority, TaskDetails }
import ../../src/work
import ./layout { Field }
import ./task_list { priority_label }

// `post_id` is the post that the form starts with.
pub view AddTaskButton(posts: [ChartPost], post_id: Str) {
  var is_open = false

  <button class="primary" on.click={@is_open = true}><Icon name={icons.plus}/>"New task"</button>
  if @is_open {
    <NewTaskDialog posts={posts} post_id={post_id} on.close={@is_open = false}/>
  }
}

view NewTaskDialog(posts: [ChartPost], post_id: Str, on.close) {
  var draft = Draft<TaskDetails>.blank().preset((edit new) => new.post_id.set(post_id))

  <dialog.AlertDialog aria-label="New task" class="roomy" on.close={on.close()}>
    <form
      edits={edit @draft}
      key={1}
      on.submit={
        number = await Server.work.add(form)
        form.reset()
        toasts.show("Added task #{number}.", kind: :success)
        await on.close()
      }
    >
      <h2>"New task"</h2>
      <TaskFields details={edit @draft} posts={posts}/>
      <footer>
        <button type="button" on.click={on.close()}>"Cancel"</button>
        <button class="primary">"Add task"</button>
      </footer>
    </form>
  </dialog.AlertDialog>
}

pub view EditTaskDialog(number: Int, details: TaskDetails, posts: [ChartPost], on.close) {
  var draft = Draft.of(details)

  <dialog.AlertDialog aria-label="Edit task" class="roomy" on.close={on.close()}>
    <form
      edits={edit @draft}
      key={number}
      on.submit={
        await Server.work.update(number, form)
        await on.close()
      }
    >
      <h2>"Edit task #{number}"</h2>
      <TaskFields details={edit @draft} posts={posts}/>
      <footer>
        <button type="button" on.click={on.close()}>"Cancel"</button>
        <button class="primary">"Save"</button>
      </footer>
    </form>
  </dialog.AlertDialog>
}

view TaskFields(edit details: Draft<TaskDetails>, posts: [ChartPost]) {
  live chosen = posts.first_where(post => post.id == @details.post_id.text())

  <Field
    label="What has to be done"
    value={edit @details.title}
    required
    autofocus
    autocomplete="off"
  />
  <div>
    <label>
      "Post"
      <select value={edit @details.post_id}>
        for post in posts {
          <option value={post.id}>"{"\u{2003}".repeat(post.depth)}{post.title}"</option>
        }
      </select>
    </label>
    if @chosen is some(chosen) { <small class="muted goes-to">{destination(chosen)}</small> }
  </div>
  <div class="pair">
    <PriorityField priority={edit @details.priority}/>
    <Field label="Due (optional)" type="datetime-local" value={edit @details.due}/>
  </div>
  <div>
    <label>"Details (optional)" <textarea value={edit @details.description}></textarea></label>
  </div>
}

pub view PriorityField(edit priority: Draft<Priority>) {
  <div>
    <label>
      "Priority"
      <select value={edit @priority}>
        for choice in Priority.all {
          <option value={choice.name}>{priority_label(choice)}</option>
        }
      </select>
    </label>
  </div>
}

fn destination(post: ChartPost) -> Text {
  name = if post.answerer.is_me { "you" } else { post.answerer.name }
  if post.tenure is none {
    "This post is empty, so the task goes up to {name}."
  } else {
    "The task goes to {name}."
  }
}

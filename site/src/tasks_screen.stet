// Every task in the center, open or closed.
import calls
import extra/data_table
import extra/data_table { DataTable, FilterOption, Query }
import widgets/tabs
import ../../src/board
import ../../src/task { Priority }
import ../../src/task_table
import ./clock
import ./shell { Shell }
import ./task_forms { AddTaskButton }
import ./task_list { Due, PriorityBadge, RaisedBadges, priority_label }

type Status = open | closed

view TasksScreen(edit status: Status = :open) at "/tasks" in Shell {
  live posts = await Server.board.posts()

  <title>"All tasks"</title>
  <main class="flow">
    <header>
      <h1>"All tasks"</h1>
      if @posts.first() is some(top) { <AddTaskButton posts={@posts} post_id={top.id}/> }
    </header>
    <tabs.Tabs
      id="status"
      aria-label="Status"
      items={Status.all}
      selected={@status}
      on.select={@status = value}
    >
      view label(tab) {
        if tab is :open { "Open" } else { "Closed" }
      }
    </tabs.Tabs>
    <tabs.Panel id="status">
      if @status is :open { <OpenTable/> } else { <ClosedTable/> }
    </tabs.Panel>
  </main>
}

view OpenTable() {
  live rows = Server.task_table.open()
  live priorities =
    Priority.all.map(it => FilterOption { value: it.name, label: priority_label(it) })
  live columns = [
    data_table.column("title", "Task", cell_class: "wrap", also_shows: ["written_number"]),
    data_table.column("priority", "Priority", options: @priorities),
    data_table.column("post", "Post", filter: true),
    data_table.column("answerer", "Who answers", filter: true),
    data_table.column("due", "Due"),
  ]
  live table = data_table.table(@rows, row => "{row.number}", @columns)

  <DataTable table={@table} label="Open tasks" empty="There are no open tasks.">
    view cell(row, field) {
      match field {
        "title" => <TaskLink
          number={row.number}
          title={row.title}
          rounds_missed={row.rounds_missed}
        />
        "priority" => if row.priority is :routine {
          <span class="muted">"Routine"</span>
        } else {
          <PriorityBadge priority={row.priority}/>
        }
        "post" => {
          {row.post} if row.is_passed_up { <span class="muted">" (empty)"</span> }
        }
        "due" => if row.due is some(due) { <Due at={due}/> }
        else => "{row.answerer}"
      }
    }
  </DataTable>
}

view ClosedTable() {
  var query = Query {}
  live fresh = Server.task_table.closed(@query)
  live found = calls.keep_previous(@fresh)
  live columns = [
    data_table.column("title", "Task", sortable: false, cell_class: "wrap"),
    data_table.column("post", "Post", sortable: false),
    data_table.column("outcome", "Outcome", sortable: false),
    data_table.column("at", "When", sortable: false),
  ]
  live table = data_table.table(
    @found.value?.rows,
    row => "{row.number}",
    @columns,
    @query,
    server_total: @found.value?.total else 0,
    is_loading: @fresh is none,
    on.query: @query = value,
  )

  <DataTable table={@table} label="Closed tasks" empty="No task has been closed yet.">
    view cell(row, field) {
      match field {
        "title" => <TaskLink
          number={row.number}
          title={row.title}
          rounds_missed={row.rounds_missed}
        />
        "outcome" => if row.outcome is :finished {
          "Finished by {row.name}"
        } else {
          <span class="muted">"Canceled by {row.name}"</span>
        }
        "at" => "{clock.day_and_time(row.at, clock.now)}"
        else => "{row.post}"
      }
    }
  </DataTable>
}

view TaskLink(number: Int, title: Str, rounds_missed: Int?) {
  <a class="row-link" href="/tasks/{number}"><span class="muted">"#{number} "</span>{title}</a>
  if rounds_missed is not none {
    <div class="row raised-marks"><RaisedBadges rounds_missed={rounds_missed}/></div>
  }
}

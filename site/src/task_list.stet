// Open tasks, one to a row.
import calls { Seen }
import icons { Icon }
import widgets/toasts
import ../../src/task { Priority }
import ../../src/task_lists { OpenTask, TaskVersion }
import ../../src/work
import ./clock

pub view TaskList(tasks: [OpenTask]) {
  <ul class="tasks" tabindex="-1">
    for open in tasks key open.version.number { <TaskRow open={open}/> }
  </ul>
}

view TaskRow(open: OpenTask) {
  live number = open.version.number
  live decision = calls.deciding_on(open.version)

  <li class.urgent={open.priority is :urgent} class.high={open.priority is :high}>
    <div>
      <a class="quiet task-title" href="/tasks/{@number}">{open.title}</a>
      <p class="facts">
        <span>"#{@number}"</span>
        <PriorityBadge priority={open.priority}/>
        <RaisedBadges rounds_missed={open.raised?.rounds_missed}/>
        <span class="post" class.passed-up={open.is_passed_up}>
          if open.is_passed_up {
            <Icon name={icons.corner_left_up}/>
            "From {open.post.title} (empty)"
          } else {
            {open.post.title}
          }
        </span>
        if open.due is some(due) { <Due at={due}/> }
      </p>
      if open.latest_note is some(note) { <p class="latest-note">"{note.name}: {note.remark}"</p> }
    </div>
    if open.answerer.is_me {
      <button aria-label="Finish {open.title}" on.click={await finish(@decision.seen)}>
        <Icon name={icons.check}/>"Finish"
      </button>
    }
  </li>
}

fn finish(seen: Seen<TaskVersion>) { offer_undo(await Server.work.finish(seen)) }

// This is outside the row's view, so that it goes on once the row has gone.
action offer_undo(finished: TaskVersion) {
  overlap if running

  if await toasts.show_with_button("Finished task #{finished.number}.", "Undo", kind: :success) {
    // allow(unchecked-edit): This is the version that their own Finish made, and no refresh changes it.
    await Server.work.reopen(Seen.of(finished))
  }
}

pub table priority_label(priority: Priority) -> Str {
  :urgent  => "Urgent"
  :high    => "High"
  :routine => "Routine"
}

// Most tasks are routine, so those get no badge.
pub view PriorityBadge(priority: Priority) {
  if priority != :routine {
    <span class="badge" class.danger={priority is :urgent} class.warning={priority is :high}>
      {priority_label(priority)}
    </span>
  }
}

// `rounds_missed` is none for a task that a person added, which gets no badge.
pub view RaisedBadges(rounds_missed: Int?) {
  if rounds_missed is some(missed) {
    <span class="badge raised"><Icon name={icons.repeat}/>"Standing duty"</span>
    if missed > 0 {
      <span class="badge warning raised">"{missed.with_noun("round", "rounds")} missed"</span>
    }
  }
}

pub view Due(at: Moment) {
  live time = clock.short_time(at, clock.now)

  <span class="due" class.overdue={at < clock.now}>
    <Icon name={icons.clock}/>
    if at < clock.now { "Overdue since {@time}" } else { "Due {@time}" }
  </span>
}

// Entries from the log, one under another.
import icons { Icon }
import ../../src/entry { Subject }
import ../../src/logbook { Line }
import ./clock

// With `links_tasks`, an entry about a task leads to that task.
pub view Timeline(lines: [Line], links_tasks: Bool = false) {
  <ol class="timeline">
    for line in lines {
      <li>
        <span
          class="mark"
          class.staffing={line.subject is :staffing(_)}
          class.task={line.subject is :task(_)}
        >
          <Icon name={icon_for(line.subject)}/>
        </span>
        <div>
          <p class="deed">
            if not line.name.is_empty() { <strong>"{line.name} "</strong> }
            if links_tasks and line.subject is :task(number) {
              <a href="/tasks/{number}">{line.deed}</a>
            } else {
              {line.deed}
            }
          </p>
          if not line.remark.is_empty() { <p class="remark">{line.remark}</p> }
        </div>
        <small class="muted">{clock.day_and_time(line.at, clock.now)}</small>
      </li>
    }
  </ol>
}

table icon_for(subject: Subject) -> icons.Drawing {
  :staffing(_) => icons.arrow_right_left
  :task(_)     => icons.clipboard_check
  :chart(_)    => icons.network
  :own_name    => icons.user_pen
}

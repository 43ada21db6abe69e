// A post's standing duties, one to a row.
import calls
import icons { Icon }
import widgets/dialog
import widgets/menus
import ../../src/standing_duties { DutyVersion, ListedDuty }
import ./clock
import ./duty_forms { EditDutyDialog }
import ./task_list { PriorityBadge }

pub view DutyList(duties: [ListedDuty], may_change: Bool = false) {
  <ul class="list duties">
    for duty in duties key duty.version.id { <DutyRow duty={duty} may_change={may_change}/> }
  </ul>
}

view DutyRow(duty: ListedDuty, may_change: Bool) {
  live details = duty.version.details

  <li>
    <div>
      <p class="heading">
        <strong class="duty-title">{@details.title}</strong>
        <PriorityBadge priority={@details.priority}/>
        if duty.version.is_paused { <span class="badge">"Paused"</span> }
      </p>
      <small class="schedule">{schedule(duty, clock.now)}</small>
      if not @details.description.is_blank() { <p class="written">{@details.description}</p> }
    </div>
    if may_change { <DutyMenu duty={duty}/> }
  </li>
}

fn schedule(duty: ListedDuty, now: Moment) -> Text {
  DutyVersion { details, is_paused, .. } = duty.version
  var said: Text = match details.kind {
    :on_arrival => "On arrival"
    :repeating(interval) => "Every {interval} minutes"
  }

  if details.minutes_allowed is some(minutes) {
    said.add(", with {minutes.with_noun("minute", "minutes")} allowed")
  }

  round = duty.next_round else return "{said}."
  "{said}. {if is_paused { "If resumed, its next" } else { "The next" }} round is at {clock.short_time(round, now)}."
}

view DutyMenu(duty: ListedDuty) {
  live decision = calls.deciding_on(duty.version)
  live title = duty.version.details.title
  var is_editing = false

  action remove() {
    skip if running

    if await dialog.confirm(
      "Remove {@title}?",
      detail: "It will raise no more tasks. Those that it has raised stay as they are.",
      accept: "Remove",
      is_destructive: true,
    ) {
      await Server.standing_duties.remove(@decision.seen)
    }
  }

  <menus.Menu class="ghost icon" aria-label="Change {@title}">
    view label() { <Icon name={icons.ellipsis}/> }
    <menus.MenuItem on.click={@is_editing = true}>"Edit"</menus.MenuItem>
    <menus.MenuItem
      on.click={await Server.standing_duties.set_paused(@decision.seen, not duty.version.is_paused)}
    >
      if duty.version.is_paused { "Resume" } else { "Pause" }
    </menus.MenuItem>
    <menus.MenuItem on.click={remove()}>"Remove the duty"</menus.MenuItem>
  </menus.Menu>
  if @is_editing {
    <EditDutyDialog duty={duty} on.close={@is_editing = false}/>
  }
}

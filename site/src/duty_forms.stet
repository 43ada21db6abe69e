// The dialogs that add a standing duty and edit one.
import editing { Draft }
import icons { Icon }
import widgets/dialog
import ../../src/standing_duties { ListedDuty }
import ../../src/standing_duty { DutyDetails }
import ./clock
import ./layout { Field }
import ./task_forms { PriorityField }

pub view AddDutyButton(post_id: Str) {
  var is_open = false

  <button class="small end" on.click={@is_open = true}>
    <Icon name={icons.plus}/>"New standing duty"
  </button>
  if @is_open {
    <NewDutyDialog post_id={post_id} on.close={@is_open = false}/>
  }
}

view NewDutyDialog(post_id: Str, on.close) {
  var draft = Draft<DutyDetails>.blank().preset((edit new) => new.kind.set(:on_arrival))

  <dialog.AlertDialog aria-label="New standing duty" class="roomy" on.close={on.close()}>
    <form
      edits={edit @draft}
      key={post_id}
      on.submit={
        _ = await Server.standing_duties.add(post_id, form)
        form.reset()
        await on.close()
      }
    >
      <h2>"New standing duty"</h2>
      <DutyFields details={edit @draft}>
        <div>
          <label>
            "When it's raised"
            <select value={edit @draft.kind}>
              <option value="on_arrival">"On arrival, when someone comes to hold the post"</option>
              <option value="repeating">"Repeating, at an interval"</option>
            </select>
          </label>
        </div>
        if @draft.kind.repeating.is_on() {
          <div class="pair">
            <Field label="Next round" name="next_round" type="datetime-local" required/>
            <Field
              label="Interval, in minutes"
              inputmode="numeric"
              value={edit @draft.kind.repeating}
              required
            />
          </div>
        }
      </DutyFields>
      <footer>
        <button type="button" on.click={on.close()}>"Cancel"</button>
        <button class="primary">"Add duty"</button>
      </footer>
    </form>
  </dialog.AlertDialog>
}

pub view EditDutyDialog(duty: ListedDuty, on.close) {
  var draft = Draft.of(duty.version.details)

  <dialog.AlertDialog aria-label="Edit standing duty" class="roomy" on.close={on.close()}>
    <form
      edits={edit @draft}
      key={duty.version.id}
      on.submit={
        await Server.standing_duties.update(duty.version.id, form)
        form.reset()
        await on.close()
      }
    >
      <hgroup>
        <h2>"Edit standing duty"</h2>
        <p>"The tasks that it has raised stay as they are."</p>
      </hgroup>
      <DutyFields details={edit @draft}>
        if duty.next_round is some(round) {
          <div>
            <div class="pair">
              <Field
                label="Move the next round (optional)"
                name="next_round"
                type="datetime-local"
              />
              <Field
                label="Interval, in minutes"
                inputmode="numeric"
                value={edit @draft.kind.repeating}
                required
              />
            </div>
            <small class="muted">
              "The next round is at {clock.short_time(round, clock.now)}. A new interval applies after it."
            </small>
          </div>
        }
      </DutyFields>
      <footer>
        <button type="button" on.click={on.close()}>"Cancel"</button>
        <button class="primary">"Save"</button>
      </footer>
    </form>
  </dialog.AlertDialog>
}

// `children` has the fields for when it's raised.
view DutyFields(edit details: Draft<DutyDetails>, children: view()) {
  <Field
    label="What has to be done"
    value={edit @details.title}
    required
    autofocus
    autocomplete="off"
  />
  children()
  <div class="pair">
    <PriorityField priority={edit @details.priority}/>
    <Field
      label="Minutes allowed (optional)"
      inputmode="numeric"
      value={edit @details.minutes_allowed}
    />
  </div>
  <div>
    <label>"Details (optional)" <textarea value={edit @details.description}></textarea></label>
  </div>
}

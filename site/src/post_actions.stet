// How a filled post is offered to a relief, or left empty.
import calls { Seen }
import icons { Icon }
import text_search
import widgets/combobox
import widgets/dialog
import ../../src/board { ChartPost, Tenure }
import ../../src/briefings
import ../../src/handovers
import ../../src/offers
import ../../src/staffing
import ./briefing_form { BriefingField, briefing_draft, task_count }
import ./clock

type OpenDialog = offer | step_down

pub view PostActions(post: ChartPost, tenure: Tenure) {
  live decision = calls.deciding_on(tenure)
  var open: OpenDialog? = none

  if post.offer is some(offer) {
    <div class="alert row pending">
      <p>
        "Offered to {offer.relief} at {clock.short_time(offer.at, clock.now)}. "
        "Nothing changes until they accept."
      </p>
      <button
        class="small"
        aria-label="Withdraw the offer of {post.title}"
        on.click={await Server.handovers.withdraw(post.id, offer.id)}
      >
        "Withdraw"
      </button>
    </div>
  } else if post.declined_by is some(name) {
    <p class="alert warning">"{name} declined this post."</p>
  }
  if post.offer is none or post.parent_id is not none {
    <div class="row">
      if post.offer is none {
        <button aria-label="Offer {post.title} to a relief" on.click={@open = :offer}>
          <Icon name={icons.arrow_right_left}/>"Offer to a relief"
        </button>
      }
      if post.parent_id is not none {
        <button
          class="ghost"
          aria-label="{leaving_label(post)} from {post.title}"
          on.click={@open = :step_down}
        >
          {leaving_label(post)}
        </button>
      }
    </div>
  }
  if @open is some(:offer) {
    <OfferDialog post={post} seen={@decision.seen} on.close={@open = none}/>
  }
  if @open is some(:step_down) {
    <StepDownDialog post={post} seen={@decision.seen} on.close={@open = none}/>
  }
}

fn leaving_label(post: ChartPost) -> Text {
  if post.answerer.is_me { "Step down" } else { "Stand {post.answerer.name} down" }
}

view OfferDialog(post: ChartPost, seen: Seen<Tenure>, on.close) {
  live unused_note = Server.briefings.unused_note(post.id)
  live draft = briefing_draft(on.close: await on.close())

  <dialog.AlertDialog aria-label="Offer {post.title}" class="roomy" on.close={@draft.leave()}>
    <form
      key={post.id}
      on.submit={
        await Server.handovers.offer(seen, form)
        await on.close()
      }
    >
      <hgroup>
        <h2>"Offer {post.title}"</h2>
        <p>
          "The post comes with {task_count(post)}, and only changes hands when the relief accepts."
        </p>
      </hgroup>
      <ReliefPicker holder_id={post.answerer.id}/>
      <BriefingField
        draft={@draft}
        label="Briefing"
        required
        value={@unused_note else ""}
        placeholder="What's under way, what's at risk, and who is waiting to hear?"
      />
      <footer>
        <button type="button" on.click={@draft.leave()}>"Cancel"</button>
        <button class="primary">"Send offer"</button>
      </footer>
    </form>
  </dialog.AlertDialog>
}

view ReliefPicker(holder_id: Str) {
  live reliefs = Server.offers.reliefs()
  var search = ""
  live options = @reliefs.map(
    everyone => everyone
      .filter(relief => relief.id != holder_id and text_search.contains(relief.name, @search))
      .map(relief => combobox.Option { value: relief.id, label: relief.name })
  )

  <div>
    <label>
      "Relief"
      <combobox.SearchableSelect
        name="relief_id"
        options={@options}
        mode={:auto_highlight}
        placeholder="Type a name"
        required
        on.search={@search = value}
      />
    </label>
  </div>
}

view StepDownDialog(post: ChartPost, seen: Seen<Tenure>, on.close) {
  live draft = briefing_draft(on.close: await on.close())

  <dialog.AlertDialog aria-label="Leave {post.title} empty" class="roomy" on.close={@draft.leave()}>
    <form
      key={post.id}
      on.submit={
        await Server.staffing.vacate(seen, form)
        await on.close()
      }
    >
      <hgroup>
        <h2>"Leave {post.title} empty?"</h2>
        <p>"Its duties, with {task_count(post)}, will pass up to {post.next_in_line else ""}."</p>
        if post.offer is some(offer) { <p>"The offer to {offer.relief} will end."</p> }
      </hgroup>
      <BriefingField draft={@draft} label="Briefing (optional)"/>
      <footer>
        <button type="button" on.click={@draft.leave()}>"Cancel"</button>
        <button class="primary">"Leave it empty"</button>
      </footer>
    </form>
  </dialog.AlertDialog>
}

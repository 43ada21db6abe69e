// A post that's on offer to this person, with all that they'd be taking on.
import calls { Seen }
import icons { Icon }
import ../../src/handovers
import ../../src/offers { Terms, WaitingOffer }
import ./briefing_quote { BriefingQuote }
import ./duty_list { DutyList }
import ./task_list { TaskList }

pub view OfferCard(offer: WaitingOffer) {
  // calls.deciding_on won't do, since it forgives a change that's old or that came with a save.
  live terms = offer.terms
  var noticed = offer.terms  // As they were at first, or when the relief was asked to look again.
  var are_unread = false

  task watch_terms {
    restart on @terms

    if @terms != @noticed { @are_unread = true }
  }

  fn accept() {
    // allow(unchecked-edit): `are_unread` says whether a refresh has changed them.
    await Server.handovers.accept(Seen.of(Terms { ..@terms, are_unread: @are_unread })) catch e {
      if e.code == "changed_elsewhere" {
        // The screen may be behind, and its catching up isn't another change.
        waiting = await Server.offers.mine()
        @noticed =
          waiting.first_where(it => it.terms.offer_id == @terms.offer_id)?.terms else @terms
        @are_unread = false
      }

      fail e
    }
  }

  <article class="card stack offer">
    <h2>
      <Icon name={icons.arrow_right_left}/>"Will you relieve {offer.holder} as {offer.title}?"
    </h2>
    <div class="columns">
      <div class="stack"><h3>"Briefing"</h3><BriefingQuote briefing={offer.briefing}/></div>
      <div class="stack">
        <h3>"It comes with {offer.tasks.size.with_noun("open task", "open tasks")}"</h3>
        <TaskList tasks={offer.tasks}/>
        if not offer.standing_duties.is_empty() {
          <h3>
            "It has {offer.standing_duties.size.with_noun("standing duty", "standing duties")}"
          </h3>
          <DutyList duties={offer.standing_duties}/>
        }
      </div>
    </div>
    <div class="row">
      <button class="primary" on.click={await accept()}>"Accept {offer.title}"</button>
      <button
        aria-label="Decline {offer.title}"
        on.click={await Server.handovers.decline(offer.terms.post_id, offer.terms.offer_id)}
      >
        "Decline"
      </button>
      <p class="muted">"{offer.holder} holds it until you accept."</p>
    </div>
  </article>
}

// A post that's on offer to this person, with all that they'd be taking on.
import icons { Icon }
import ../../src/handovers
import ../../src/offers { WaitingOffer }
import ./briefing_quote { BriefingQuote }
import ./duty_list { DutyList }
import ./looking_again { offer_reading }
import ./task_list { TaskList }

pub view OfferCard(offer: WaitingOffer) {
  live reading = offer_reading(offer.terms)

  <article class="card stack offer">
    <h2>
      <Icon name={icons.arrow_right_left}/>"Will you relieve {offer.holder} as {offer.title}?"
    </h2>
    <div class="columns">
      <div class="stack"><h3>"Briefing"</h3><BriefingQuote briefing={offer.briefing}/></div>
      <div class="stack">
        <h3>"It comes with {offer.tasks.size.with_noun("open task", "open tasks")}"</h3>
        <TaskList tasks={offer.tasks}/>
        if not offer.standing_duties.is_empty() {
          <h3>
            "It has {offer.standing_duties.size.with_noun("standing duty", "standing duties")}"
          </h3>
          <DutyList duties={offer.standing_duties}/>
        }
      </div>
    </div>
    <div class="row">
      <button class="primary" on.click={await @reading.accept()}>"Accept {offer.title}"</button>
      <button
        aria-label="Decline {offer.title}"
        on.click={await Server.handovers.decline(offer.terms.post_id, offer.terms.offer_id)}
      >
        "Decline"
      </button>
      <p class="muted">"{offer.holder} holds it until you accept."</p>
    </div>
  </article>
}

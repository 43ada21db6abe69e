// Keeps a relief from accepting a post whose tasks changed while they were reading the offer.
// calls.deciding_on won't do, since it forgives a change that's old or that came with a save.
import calls { Seen }
import ../../src/handovers
import ../../src/offers { Terms }

// `terms` are those on the screen. Once they change, the next `accept` is refused.
pub helper offer_reading(terms: Terms) {
  var noticed = terms  // As they were at first, or when the relief was last asked to look again.
  var must_look_again = false

  task watch_terms {
    restart on terms

    if terms != @noticed { @must_look_again = true }
  }

  // This calls the server even when it knows that the answer is no. Stet only drops the second half
  // of a double click if the first led to a mutation. So if the page refused by itself, that second
  // half would count as having looked again, and would accept the post.
  pub fn accept() {
    // allow(unchecked-edit): `must_look_again` says whether a refresh has changed them.
    await Server.handovers.accept(Seen.of(terms), must_look_again: @must_look_again) catch refusal {
      if refusal.code == "changed_elsewhere" { await start_over() }
      fail refusal
    }
  }

  // They're being asked to look again, so only a later change counts. This fetches the terms, since
  // the screen may be behind, and its catching up isn't another change.
  fn start_over() {
    waiting = await Server.offers.mine()
    @noticed = waiting.first_where(it => it.terms.offer_id == terms.offer_id)?.terms else terms
    @must_look_again = false
  }
}

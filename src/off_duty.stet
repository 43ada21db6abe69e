// Stepping down from all of one's posts at once.
import calls { Seen }
import server/backend { Tx, User }
import ./access
import ./board { Tenure }
import ./briefings
import ./outline
import ./post { BriefingNote, top_id }
import ./staffing
import ./state { State }

// `seen` has the posts that the user was asked about. Their order doesn't count, since redrawing
// the chart changes it.
export mutation go(
  user: User,
  edit db: State,
  edit tx: Tx,
  seen: Seen<List<Tenure>>,
  note: BriefingNote?,
) {
  held = access.own_tenures(db, user)
  asked = Seen.of(seen.value.sorted_by(tenure => tenure.post_id[..]))
  asked.check_unchanged(held, "Your posts have changed. Look at them again before you go off duty.")
  ids = outline.sorted(db, held.map(tenure => tenure.post_id))
  if ids.is_empty() { fail calls.invalid("You hold no post.") }
  if ids.has(top_id) {
    fail staffing.top_refusal(access.post(db, top_id).details.title)
  }

  staffing.empty_together(edit db, edit tx, user.id, ids)
  if note is some(written) { briefings.leave_on_each(edit db, edit tx, ids, written) }
}

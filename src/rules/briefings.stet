// The rules on saved briefings. Who may read one is in access.stet.
part of rules

pub fn on_briefings(before: State, after: State, edit tx: Tx) {
  kept_briefings = tx.keeps_rule(
    "a briefing stays as it was written while its post lasts",
    briefings_stay(before, after),
  )
  proved require kept_briefings
}

pub fn briefing_invariants(before: State, after: State, edit checks: Checks) {
  kept_owners = checks.keeps_rule(
    "a briefing belongs to the post that it's filed under",
    briefings_belong_to_posts(before, after),
  )
  proved require kept_owners

  kept_briefed =
    checks.keeps_rule("an open offer has its briefing", offers_have_briefings(before, after))
  proved require kept_briefed
}

fn briefings_stay(before: State, after: State) -> Bool {
  after.briefings.all_changes(before.briefings, ((post_id, _), old_note, new_note) => {
    old_note is none or (new_note is none and not after.posts.has(post_id))
  })
}

// Who may read a briefing goes by its owner, and where it's listed goes by its key.
fn briefings_belong_to_posts(before: State, after: State) -> Bool {
  after.briefings.all_changes(before.briefings, ((post_id, _), _, new_note) => {
    note = new_note else return true
    note.owner == post_id
  })
}

fn offers_have_briefings(before: State, after: State) -> Bool {
  are_made_with_one = after.posts.all_changes(before.posts, (id, old_post, new_post) => {
    offer = new_post?.holder?.offer else return true
    old_post?.holder?.offer == offer or after.briefings.has((id, offer.id))
  })

  are_made_with_one
    and after.briefings.all_changes(before.briefings, ((post_id, id), _, new_note) => {
      new_note is not none or after.posts.get(post_id)?.holder?.offer?.id != id
    })
}

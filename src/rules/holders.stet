// The rules on who holds each post, and on offers.
part of rules

pub fn on_holders(before: State, after: State, edit tx: Tx) {
  kept_consent = tx.keeps_rule(
    "a post is only filled by someone who takes it or accepts it",
    filled_by_consent(before, after, tx),
  )
  proved require kept_consent

  kept_tenures = tx.keeps_rule(
    "a holder's time in a post starts when they come to hold it",
    tenures_start_on_arrival(before, after, tx),
  )
  proved require kept_tenures

  kept_emptying = tx.keeps_rule(
    "only its holder or a coordinator empties a post",
    emptied_by_right(before, after, tx),
  )
  proved require kept_emptying

  kept_offers = tx.keeps_rule(
    "only its holder or a coordinator offers a post",
    offered_by_right(before, after, tx),
  )
  proved require kept_offers

  kept_ending = tx.keeps_rule(
    "only its holder, its relief or a coordinator ends an offer",
    offer_ended_by_right(before, after, tx),
  )
  proved require kept_ending

  kept_terms =
    tx.keeps_rule("an open offer stays as it was made", offers_stay_as_made(before, after))
  proved require kept_terms

  tx.guard_rule("every holder has an account that works", holders_can_sign_in(after, tx))

  tx.guard_rule("every relief has an account that works", reliefs_can_sign_in(after, tx))
}

fn filled_by_consent(before: State, after: State, tx: Tx) -> Bool {
  may_take_top = is_coordinator(tx) and disables_top_holder(before, tx)
  after.posts.all_changes(before.posts, (id, old_post, new_post) => {
    arriving = new_post?.holder else return true
    leaving = old_post?.holder else return arriving.user_id == tx.user_id
    arriving.user_id == leaving.user_id
      or (arriving.user_id == tx.user_id and leaving.offer?.relief_id == tx.user_id)
      or (arriving.user_id == tx.user_id and id == top_id and may_take_top)
  })
}

// Its holder could sign in before this change, so this is the one that has disabled them.
fn disables_top_holder(before: State, tx: Tx) -> Bool {
  holder = before.posts.get(top_id)?.holder else return false
  tx.members.get(holder.user_id)?.disabled == true
}

fn tenures_start_on_arrival(before: State, after: State, tx: Tx) -> Bool {
  after.posts.all_changes(before.posts, (_, old_post, new_post) => {
    holder = new_post?.holder else return true
    if old_post?.holder is some(was) and was.user_id == holder.user_id {
      holder.since == was.since
    } else {
      holder.since == tx.now
    }
  })
}

fn emptied_by_right(before: State, after: State, tx: Tx) -> Bool {
  after.posts.all_changes(before.posts, (_, old_post, new_post) => {
    leaving = old_post?.holder else return true
    new_post?.holder is not none or leaving.user_id == tx.user_id or is_coordinator(tx)
  })
}

fn offered_by_right(before: State, after: State, tx: Tx) -> Bool {
  is_coordinator(tx) or after.posts.all_changes(before.posts, (_, old_post, new_post) => {
    offer = new_post?.holder?.offer else return true
    old_post?.holder?.offer == offer or old_post?.holder?.user_id == tx.user_id
  })
}

fn offer_ended_by_right(before: State, after: State, tx: Tx) -> Bool {
  is_coordinator(tx) or after.posts.all_changes(before.posts, (_, old_post, new_post) => {
    holder = old_post?.holder else return true
    offer = holder.offer else return true
    new_post?.holder?.offer == offer
      or tx.user_id == holder.user_id
      or tx.user_id == offer.relief_id
  })
}

// So a relief always answers the offer that they read.
fn offers_stay_as_made(before: State, after: State) -> Bool {
  after.posts.all_changes(before.posts, (_, old_post, new_post) => {
    made = old_post?.holder?.offer else return true
    still_open = new_post?.holder?.offer else return true
    still_open == made and new_post?.holder?.user_id == old_post?.holder?.user_id
  })
}

// Disabling or removing an account needn't change a post, so these two rules look at them all.
fn holders_can_sign_in(after: State, tx: Tx) -> Bool {
  after.posts.all().values().all(post => {
    holder = post.holder else return true
    can_sign_in(tx, holder.user_id)
  })
}

fn reliefs_can_sign_in(after: State, tx: Tx) -> Bool {
  after.posts.all_by(it => it.relief).map(row => row.walk_key()).all(id => can_sign_in(tx, id))
}

fn can_sign_in(tx: Tx, user_id: Str) -> Bool { account.can_sign_in(tx.members.get(user_id)) }

// The rules on when an invitation ends.
part of rules

pub fn on_invitations(before: State, after: State, edit tx: Tx) {
  kept_endings = tx.keeps_rule(
    "an invitation that has ended is never revived or accepted",
    invitations_stay_ended(before, after),
  )
  proved require kept_endings

  tx.guard_rule(
    "someone's invitations end when they're disabled or demoted",
    senders_keep_their_standing(after, tx),
  )

  tx.guard_rule("nobody joins without accepting their invitation", joined_by_accepting(after, tx))
}

// It may be sent again, which puts it in another batch.
fn invitations_stay_ended(before: State, after: State) -> Bool {
  after.invitation_batches.all_changes(before.invitation_batches, (_, old_batch, new_batch) => {
    not (old_batch?.stage is some(:ended(_)) and new_batch?.stage is some(:open(_)))
  })
    and after.invitations.all_changes(before.invitations, (id, _, new_invitation) => {
      invitation = new_invitation else return true
      invitation.batch_id is not none or not invitations.has_ended(before, id)
    })
}

// Disabling or demoting someone needn't change a batch, so this looks at each one that's open.
fn senders_keep_their_standing(after: State, tx: Tx) -> Bool {
  after.invitation_batches.all_by(it => it.open_by).values().all(batch => {
    sender = tx.members.get(batch.sender_id) else return false
    not sender.disabled and batch.stage == :open(sender.role)
  })
}

// A change that sets a password is made for its owner, so this covers any way to join that's added
// later.
fn joined_by_accepting(after: State, tx: Tx) -> Bool {
  after.invitations.get(tx.user_id)?.batch_id is none or tx.members.get(tx.user_id)?.invited == true
}

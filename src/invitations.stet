// Who sent each invitation. It ends if they're disabled or demoted before it's accepted.
import error
import server/backend { Tx }
import server/members
import ./account
import ./invitation { Batch, Invitation }
import ./state { database, State }

// Makes the caller the sender of someone's invitation, in place of anyone who sent it before.
pub fn record(edit db: State, edit tx: Tx, invitee_id: Str) {
  batch_id = open_batch(db, tx.user_id) else start_batch(edit db, edit tx)
  db.invitations.put(invitee_id, Invitation { sender_id: tx.user_id, batch_id })
}

fn open_batch(db: State, sender_id: Str) -> Text? {
  db.invitation_batches.find(it => it.open_by, sender_id)?.0
}

fn start_batch(edit db: State, edit tx: Tx) -> Text {
  sender = tx.members.get(tx.user_id) else panic("the caller has an account")
  id = tx.new_id()
  db.invitation_batches.insert(id, Batch { sender_id: tx.user_id, stage: :open(sender.role) })
  id
}

pub fn sender_name(db: State, invitee_id: Str) -> Text? {
  account.name_of(db, try db.invitations.get(invitee_id)?.sender_id)
}

// How many invitations would end if this person were disabled.
pub fn count_waiting(db: State, sender_id: Str) -> Int {
  db.invitations.count_by(it => it.batch, open_batch(db, sender_id) else return 0)
}

// Call this after disabling someone or changing their role.
pub fn follow_sender(edit db: State, tx: Tx, sender_id: Str) {
  id = open_batch(db, sender_id) else return
  sender = tx.members.get(sender_id) else panic("a sender has an account")
  _ = db.invitation_batches.update(id, batch => {
    if batch.stage is :open(rank) {
      has_fallen = sender.disabled or sender.role < rank
      batch.stage = if has_fallen { :ended(tx.now) } else { :open(sender.role) }
    }
  })
}

pub fn has_ended(db: State, invitee_id: Str) -> Bool {
  batch_id = db.invitations.get(invitee_id)?.batch_id else return false
  db.invitation_batches.get(batch_id)?.stage is not some(:open(_))
}

// Call this in the change that sets someone's password by a link. The link of an invitation that
// has ended is still good until its invitee is removed, and it's refused here as it will be then.
pub fn accept(edit db: State, invitee_id: Str) {
  if has_ended(db, invitee_id) {
    fail error.bad_request("This link has been used or has expired.", code: "bad-link")
  }

  _ = db.invitations.update(invitee_id, invitation => { invitation.batch_id = none })
}

// Removes someone who hasn't accepted, which ends their link and frees their address and name.
pub fn withdraw(edit db: State, edit tx: Tx, invitee_id: Str, permission: members.Permission) {
  members.withdraw_invitation(edit tx, invitee_id, permission, database)
  if invitee_id == tx.user_id { panic("an invitee can't make a change") }
  db.names.remove(invitee_id)
  db.invitations.remove(invitee_id)
}

// This needs no rank, even if they were invited as an admin.
pub fn withdraw_if_ended(edit db: State, edit tx: Tx, invitee_id: Str) {
  if has_ended(db, invitee_id) {
    withdraw(edit db, edit tx, invitee_id, members.allowed_by_app())
  }
}

// Other changes wait for a step, and a full server only saves a small one.
const invitees_per_step = 100

// A step of the job that removes an ended batch's invitees, and then the batch.
pub fn clear_some(edit db: State, edit tx: Tx, batch_id: Str) {
  tx.allow_when_full()
  for id in db.invitations.all_with_key(it => it.batch, batch_id).limit(invitees_per_step).keys() {
    withdraw_if_ended(edit db, edit tx, id)
  }

  if db.invitations.count_by(it => it.batch, batch_id) == 0 {
    db.invitation_batches.remove(batch_id)
  } else {
    _ = db.invitation_batches.update(batch_id, batch => { batch.stage = :ended(tx.now + 1ms) })
  }
}

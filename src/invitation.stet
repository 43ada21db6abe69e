// An invitation, as it's saved. One that was sent before these were saved has no row.
import server/store

// `batch_id` is none once they've joined.
pub data Invitation { sender_id: Text, batch_id: Text? }

pub data InvitationIndexes { batch: store.Index<Text> }

pub InvitationIndexes is store.Indexes<Text, Invitation> {
  fn add_keys(edit self, _invitee_id: Text, invitation: Invitation) {
    if invitation.batch_id is some(batch_id) { @batch.add(batch_id) }
  }
}

// The invitations that someone has sent since they were last disabled or demoted. Changing this one
// row ends them all, so no number of them can keep their sender from being disabled.
pub data Batch { sender_id: Text, stage: Stage }

// `rank` is the sender's, and `clear_at` is when to remove the next of its invitees.
pub type Stage = open(rank: Int) | ended(clear_at: Moment)

pub data BatchIndexes { open_by: store.Index<Text>, clear_at: store.Due }

pub BatchIndexes is store.Indexes<Text, Batch> {
  fn add_keys(edit self, _id: Text, batch: Batch) {
    match batch.stage {
      :open(_) => @open_by.add_unique(batch.sender_id)
      :ended(clear_at) => @clear_at.add(clear_at)
    }
  }
}

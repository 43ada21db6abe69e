import server/members
import ../invitation { Batch, Invitation, Stage }

// Bo has sent Cy's invitation.
fn sample_with_invitation(stage: Stage) -> State {
  var sample = sample_state()
  sample.invitation_batches.insert("1", Batch { sender_id: id_of("bo"), stage })
  sample.invitations.insert(id_of("cy"), Invitation { sender_id: id_of("bo"), batch_id: "1" })
  sample
}

test "an invitation that has ended is never revived or accepted" {
  rule = "an invitation that has ended is never revived or accepted"
  (open, ended) = (sample_with_invitation(:open(0)), sample_with_invitation(:ended(Moment.epoch())))
  accepted = Invitation { sender_id: id_of("bo"), batch_id: none }
  expect broken_by("cy", before: open, db => db.invitations.put(id_of("cy"), accepted)) == ""
  expect broken_by("cy", before: ended, db => db.invitations.put(id_of("cy"), accepted)) == rule
  expect broken_by("cora", before: ended, db => {
    db.invitation_batches = copy open.invitation_batches
  }) == rule
}

test "someone's invitations end when they're disabled or demoted" {
  is_disabled = each(false, true)
  var before = sample_with_invitation(:open(if is_disabled { 0 } else { 1 }))
  _ = before.posts.update("shelter", post => { post.holder = none })
  for has_ended in [false, true] {
    var after = copy before, tx = change_by("cora")
    if is_disabled {
      members.disable(edit tx, id_of("bo"), members.allowed_by_app(), state.database)
    }

    if has_ended {
      _ = after.invitation_batches.update("1", batch => { batch.stage = :ended(tx.now) })
    }

    expect first_broken(before, after, edit tx)
      == if has_ended { "" } else { "someone's invitations end when they're disabled or demoted" }
  }
}

// Cy has a password by the end of her change.
test "nobody joins without accepting their invitation" {
  before = sample_with_invitation(each(Stage.open(0), Stage.ended(Moment.epoch())))
  expect broken_by("cy", before: before, _ => {})
    == "nobody joins without accepting their invitation"
}

// Inviting someone, and withdrawing that. invitations.stet keeps track of who sent each invitation.
part of people

// Adds a member, and mails them a link. Until they've used it, inviting them again sends a new one.
// Checking the mail settings needs a port, which a transaction can't use. So this returns `After`,
// and Invitee's `save` is the transaction.
export mutation invite(_: Staff, name: UserName, email: Text, role: Role) -> After<Invitee, ()> {
  account_mail.check_can_send()
  After(Invitee { name, email, role })
}

data Invitee { name: UserName, email: Text, role: Role }

Invitee is backend.Change {
  fn save(self, staff: Staff, edit db: State, edit tx: Tx) {
    if @role is not :responder { access.check_may_give_roles(staff) }
    if tx.members.by_name(@email) is some(earlier) {
      invitations.withdraw_if_ended(edit db, edit tx, earlier.id)
    }

    member = password_reset.invite(edit tx, @email, members.as_staff(staff), database)
    members.set_role(edit tx, member.id, @role.rank(), members.as_staff(staff), database)
    account.set_name(edit db, edit tx, member.id, @name)
    invitations.record(edit db, edit tx, member.id)
  }
}

export mutation withdraw(staff: Staff, edit db: State, edit tx: Tx, id: Text) {
  invitations.withdraw(edit db, edit tx, id, members.as_staff(staff))
}

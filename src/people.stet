// What coordinators and admins do to other people's accounts. Each can change those of a lower
// rank, and admins can also demote or disable each other. Nobody can change their own, so an admin
// is always left.
//
// Nothing here sets a password or an address, since whoever can do that can sign in as anyone, and
// read what's private to them. People choose their own passwords, by a link that's mailed to them.
import calls
import fields
import text_search
import extra/data_table
import extra/data_table { Query }
import extra/text_order
import server/backend { After, Staff, Tx }
import server/members
import server/password_reset
import ./access
import ./account
import ./account { UserName }
import ./account_mail
import ./handovers
import ./invitations
import ./logbook
import ./outline
import ./post { top_id }
import ./raising
import ./roles
import ./roles { Role }
import ./staffing
import ./state { database, State }

part people/listing, people/inviting, people/disabling

export mutation set_role(staff: Staff, edit db: State, edit tx: Tx, id: Text, role: Role) {
  access.check_may_give_roles(staff)
  members.set_role(edit tx, id, role.rank(), members.as_staff(staff), database)
  invitations.follow_sender(edit db, tx, id)
}

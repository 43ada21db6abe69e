// What coordinators and admins do to other people's accounts. Each can change those of a lower
// rank, and admins can also demote or disable each other. Nobody can change their own, so an admin
// is always left.
//
// Nothing here sets a password or an address, since whoever can do that can sign in as anyone, and
// read what's private to them. People choose their own passwords, by a link that's mailed to them.
import calls
import fields
import text_search
import extra/data_table
import extra/data_table { Query }
import extra/text_order
import server/backend { After, Staff, Tx }
import server/members
import server/password_reset
import ./account
import ./account { UserName }
import ./account_mail
import ./handovers
import ./invitations
import ./logbook
import ./outline
import ./post { top_id }
import ./raising
import ./roles
import ./roles { Role }
import ./staffing
import ./state { database, State }

// Everyone else joins by invitation, so the first account comes from the settings. A new
// ADMIN_EMAIL adds another admin, who can then disable any that can't sign in.
pub fn add_first_admin() {
  members.add_admin_from_env_with(
    "ADMIN_EMAIL",
    "ADMIN_PASSWORD",
    database,
    Role.admin.rank(),
    (draft, admin) => name_admin(edit draft.state, edit draft.tx, admin.id),
  )
}

fn name_admin(edit db: State, edit tx: Tx, id: Str) {
  var name = "Admin", number = 1
  while account.is_name_taken(db, id, name) {
    number += 1
    name = "Admin {number}"
  }

  account.set_name(edit db, edit tx, id, name)
}

pub data Account {
  key id: Text,
  name: Text,
  email: Text,
  role: Role,
  invited_by: Text?,
  is_invited: Bool,
  is_disabled: Bool,
  may_change: Bool,
}

pub Account is fields.Fields

// Anyone who may invite can add accounts without end, and People has to load even on a full server.
// So this reads a few at a time, and keeps only those that may come by the end of the page.
export query list(staff: Staff, query: Query) -> data_table.ServerPage<Account> {
  (db, accounts) = (database.state(), database.members())
  (words, orders) = (query.search_words(), query.orders("name"))
  wanted = query.offset() + query.limit()
  var kept = List<Ranked>(), total = 0, cursor: Text? = ""
  while cursor is some(after) {
    part = accounts.list(after: after, limit: 100)
    for member in part.items {
      if invitations.has_ended(db, member.id) { continue }
      person = describe(db, staff, member)
      if not has_words(person, words) { continue }
      total += 1
      kept.push(Ranked { keys: orders.map(order => sort_key(person, order.field)), member })
    }

    cursor = part.next
    if cursor is none or kept.size > 2 * wanted {
      kept.sort_with((a, b) => comes_before(a, b, orders))
      kept.truncate(wanted)
    }
  }

  page = query.page_of(kept)
  rows = page.rows.map(ranked => describe(db, staff, ranked.member))
  data_table.ServerPage { rows, total, query: page.query }
}

fn describe(db: State, staff: Staff, member: members.Member) -> Account {
  Account {
    id: member.id,
    name: account.name_of(db, member.id),
    email: member.name,
    role: roles.with_rank(member.role),
    invited_by: invitations.sender_name(db, member.id),
    is_invited: member.invited,
    is_disabled: member.disabled,
    may_change: member.role < staff.role
      or (member.role == staff.role and staff.role >= Role.admin.rank() and member.id != staff.id),
  }
}

// This leaves out the sender, or a search for a thief would bury them among all whom they've
// invited.
fn has_words(person: Account, words: [Text]) -> Bool {
  if words.is_empty() { return true }
  text = text_search.fold("{person.name} {person.email} {person.role.name}")
  words.all(word => text.contains(word))
}

// It has a key for each column that the list is sorted by.
type Ranked { keys: List<Text>, member: members.Member }

fn sort_key(person: Account, field: Str) -> Text {
  text_order.sort_key(match field {
    "email" => person.email
    "role" => "{person.role.rank()}"
    "invited_by" => person.invited_by else ""
    else => person.name
  })
}

fn comes_before(a: Ranked, b: Ranked, orders: [data_table.Sort]) -> Bool {
  for i, order in orders {
    if a.keys[i] != b.keys[i] { return (a.keys[i] < b.keys[i]) != order.is_descending }
  }

  false
}

// Adds a member, and mails them a link. Until they've used it, inviting them again sends a new one.
// Checking the mail settings needs a port, which a transaction can't use. So this returns `After`,
// and Invitation's `save` is the transaction.
export mutation invite(_: Staff, name: UserName, email: Text, role: Role) -> After<Invitation, ()> {
  account_mail.check_can_send()
  After(Invitation { name, email, role })
}

data Invitation { name: UserName, email: Text, role: Role }

Invitation is backend.Change {
  fn save(self, staff: Staff, edit db: State, edit tx: Tx) {
    if @role is not :responder { roles.check_at_least(staff.role, :admin) }
    if tx.members.by_name(@email) is some(earlier) {
      invitations.withdraw_if_ended(edit db, edit tx, earlier.id)
    }

    member = password_reset.invite(edit tx, @email, members.as_staff(staff), database)
    members.set_role(edit tx, member.id, @role.rank(), members.as_staff(staff), database)
    account.set_name(edit db, edit tx, member.id, @name)
    invitations.record(edit db, edit tx, member.id)
  }
}

export mutation withdraw(staff: Staff, edit db: State, edit tx: Tx, id: Text) {
  invitations.withdraw(edit db, edit tx, id, members.as_staff(staff))
}

export mutation set_role(staff: Staff, edit db: State, edit tx: Tx, id: Text, role: Role) {
  roles.check_at_least(staff.role, :admin)
  members.set_role(edit tx, id, role.rank(), members.as_staff(staff), database)
  invitations.follow_sender(edit db, tx, id)
}

// The titles of the posts that someone holds, in the chart's order, and how many of their
// invitations are waiting.
pub data Holdings { top: Text?, below: List<Text>, invitations: Int }

export query holdings(_: Staff, db: State, id: Text) -> Holdings {
  var found = Holdings { top: none, below: [], invitations: invitations.count_waiting(db, id) }
  for placed in outline.in_order(db) {
    if placed.post.holder?.user_id != id { continue }
    title = placed.post.details.title
    if placed.id == top_id { found.top = title } else { found.below.push(title) }
  }

  found
}

// For someone who has left, or whose account was stolen. They're signed out and can't sign in, and
// their rows stay. This takes no `Seen`, since a thief could then keep it from ever going through.
// `accepts_top` is whether the caller agrees to hold the top post, should this person have it.
export mutation disable(staff: Staff, edit db: State, edit tx: Tx, id: Text, accepts_top: Bool) {
  // Once the account can be disabled, only a top post that isn't accepted stands in the way.
  claim if members.disable returned _ {
    succeeds == (accepts_top or (old db.posts).row(top_id)?.holder?.user_id != id)
  }

  // The caller only comes to hold the top post, and only by accepting it. Other holders stay.
  claim if succeeds {
    every post_id: Text {
      was = (old db.posts).row(post_id)?.holder?.user_id
      now = db.posts.row(post_id)?.holder?.user_id
      if was != id {
        now == was
      } else if post_id == top_id {
        accepts_top and now == tx.user_id
      } else {
        now is none
      }
    }
  }

  // It writes none of their invitations, so it's no larger however many there are.
  claim identical(db.invitations, old db.invitations) and identical(db.names, old db.names)

  tx.allow_when_full()  // Notes have no quota, so a thief may have filled the server.
  members.disable(edit tx, id, members.as_staff(staff), database)
  invitations.follow_sender(edit db, tx, id)
  if db.posts.get(top_id) is some(top) and top.holder?.user_id == id {
    if not accepts_top {
      name = account.name_of(db, id)
      fail calls.invalid(
        "{name} holds {top.details.title}, so nothing was changed. Try again, and accept that post."
      )
    }

    handovers.take_over_top(edit db, edit tx, top, id)
  }

  // Only the takeover raises tasks, and what follows leaves those and their entries alone.
  spec relieved = db
  spec had_top = (old db.posts).row(top_id)?.holder?.user_id == id
  prove if had_top { raising.has_seen_to_all(db, top_id) }
  prove raising.opens_one_each(old db, db) and raising.logs_new_tasks(old db, db)
  prove logbook.has_logged_each_post(db, old db)
  staffing.stand_down_everywhere(edit db, edit tx, id)
  handovers.withdraw_offers_to(edit db, edit tx, id)
  prove logbook.has_logged_each_post(db, relieved)
  prove logbook.has_logged_each_post(db, old db)
  prove identical(db.tasks, relieved.tasks) and logbook.has_logged_no_task(db, relieved)
  prove raising.opens_one_each(old db, db) and raising.logs_new_tasks(old db, db)
  prove if had_top { raising.has_seen_to_all(db, top_id) }
}

export mutation enable(staff: Staff, edit _db: State, edit tx: Tx, id: Text) {
  members.enable(edit tx, id, members.as_staff(staff), database)
}

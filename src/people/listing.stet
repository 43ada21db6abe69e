// The list on People, which the server searches, sorts and pages.
part of people

pub data Account {
  key id: Text,
  name: Text,
  email: Text,
  role: Role,
  invited_by: Text?,
  is_invited: Bool,
  is_disabled: Bool,
  may_change: Bool,
}

pub Account is fields.Fields

// Anyone who may invite can add accounts without end, and People has to load even on a full server.
// So this reads a few at a time, and keeps only those that may come by the end of the page.
export query list(staff: Staff, query: Query) -> data_table.ServerPage<Account> {
  (db, accounts) = (database.state(), database.members())
  (words, orders) = (query.search_words(), query.orders("name"))
  var shortlist = Shortlist { orders, wanted: query.offset() + query.limit() }
  for_each_member(accounts, member => {
    if invitations.has_ended(db, member.id) { return }
    person = describe(db, staff, member)
    if has_words(person, words) { shortlist.add(person, member) }
  })

  shortlist.trim()
  page = query.page_of(shortlist.kept)
  rows = page.rows.map(ranked => describe(db, staff, ranked.member))
  data_table.ServerPage { rows, total: shortlist.total, query: page.query }
}

const read_at_once = 100

fn for_each_member(accounts: members.Members, visit: fn(members.Member)) {
  var cursor: Text? = ""
  while cursor is some(after) {
    some_members = accounts.list(after: after, limit: read_at_once)
    for member in some_members.items { visit(member) }
    cursor = some_members.next
  }
}

fn describe(db: State, staff: Staff, member: members.Member) -> Account {
  Account {
    id: member.id,
    name: account.name_of(db, member.id),
    email: member.name,
    role: roles.with_rank(member.role),
    invited_by: invitations.sender_name(db, member.id),
    is_invited: member.invited,
    is_disabled: member.disabled,
    may_change: access.may_change_account(staff, member),
  }
}

// This leaves out the sender, or a search for a thief would bury them among all whom they've
// invited.
fn has_words(person: Account, words: [Text]) -> Bool {
  if words.is_empty() { return true }
  text = text_search.fold("{person.name} {person.email} {person.role.name}")
  words.all(word => text.contains(word))
}

// Counts all who are added to it, but only has to keep the first `wanted`, in the order asked for.
type Shortlist {
  orders: List<data_table.Sort>,
  wanted: Int,
  kept: List<Ranked> = [],
  total: Int = 0,
}

// It has a key for each column that the list is sorted by.
type Ranked { keys: List<Text>, member: members.Member }

fn Shortlist.add(edit self, person: Account, member: members.Member) {
  @total += 1
  @kept.push(Ranked { keys: @orders.map(order => sort_key(person, order.field)), member })

  // Letting it overfill first saves sorting it for each person.
  if @kept.size > 2 * @wanted + read_at_once { @trim() }
}

fn Shortlist.trim(edit self) {
  @kept.sort_with((a, b) => comes_before(a, b, @orders))
  @kept.truncate(@wanted)
}

fn sort_key(person: Account, field: Str) -> Text {
  text_order.sort_key(match field {
    "email" => person.email
    "role" => "{person.role.rank()}"
    "invited_by" => person.invited_by else ""
    else => person.name
  })
}

fn comes_before(a: Ranked, b: Ranked, orders: [data_table.Sort]) -> Bool {
  for i, order in orders {
    if a.keys[i] != b.keys[i] { return (a.keys[i] < b.keys[i]) != order.is_descending }
  }

  false
}

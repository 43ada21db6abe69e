// The coordinators' list of accounts. For anyone else the query is refused, and they get the error
// page.
import avatar { Avatar }
import icons { Icon }
import locale
import extra/data_table
import extra/data_table { DataTable, Query }
import widgets/dialog
import widgets/menus
import widgets/toasts
import ../../src/account
import ../../src/people { Account, Holdings }
import ../../src/roles { Role }
import ./layout { Field }
import ./shell { Shell }

view PeopleScreen(
  edit search: Text = "",
  edit sort: Text = "",
  edit page: Int = 1,
  edit page_size: Int = 25,
) at "/people" in Shell {
  live query = Query { search: @search, sort: @sort, page: @page, page_size: @page_size }
  live found = await Server.people.list(Query {
    search: @search,
    sort: @sort,
    page: @page,
    page_size: @page_size,
  })

  live is_admin = await Server.account.is_admin()
  live columns = [
    data_table.column("name", "Name", cell_class: "wrap"),
    data_table.column("email", "Email", cell_class: "email"),
    data_table.column("role", "Role"),
    data_table.column("invited_by", "Invited by"),
    data_table.actions_column("Changes"),
  ]
  live table = data_table.table(
    @found.rows,
    person => person.id,
    @columns,
    @query,
    default_sort: "name",
    server_total: @found.total,
    is_loading: @found.query != @query,
    server_sorts: 4,
    on.query: (@search, _, @sort, @page, @page_size) = value.parts(),
  )

  <title>"People"</title>
  <main class="flow">
    <h1>"People"</h1>
    <div class="with-sidebar">
      <DataTable table={@table} label="People">
        view cell(person, field) {
          match field {
            "name" => <NameCell person={person}/>
            "email" => "{person.email}"
            "role" => "{role_label(person.role)}"
            "invited_by" => if person.invited_by is some(sender) { "{sender}" }
            else => if person.may_change { <ChangeMenu person={person} is_admin={@is_admin}/> }
          }
        }
      </DataTable>
      <InviteForm is_admin={@is_admin}/>
    </div>
  </main>
}

table role_label(role: Role) -> Str {
  :responder   => "Responder"
  :coordinator => "Coordinator"
  :admin       => "Admin"
}

view NameCell(person: Account) {
  <span class="row">
    <Avatar name={person.name}/>
    {person.name}
    if person.is_invited { <span class="badge">"Invited"</span> }
    if person.is_disabled { <span class="badge danger">"Disabled"</span> }
  </span>
}

view ChangeMenu(person: Account, is_admin: Bool) {
  <menus.Menu class="ghost icon" aria-label="Change {person.email}">
    view label() { <Icon name={icons.ellipsis}/> }
    for role in Role.all.filter(it => is_admin and it != person.role) key role {
      <menus.MenuItem on.click={await Server.people.set_role(person.id, role)}>
        "Make {role.name}"
      </menus.MenuItem>
    }
    if person.is_disabled {
      <menus.MenuItem on.click={await Server.people.enable(person.id)}>"Enable"</menus.MenuItem>
    } else {
      <menus.MenuItem on.click={disable(person)}>"Disable"</menus.MenuItem>
    }
    if person.is_invited {
      <menus.MenuItem on.click={await Server.people.withdraw(person.id)}>
        "Withdraw the invitation"
      </menus.MenuItem>
    }
  </menus.Menu>
}

// The question stays as it was asked, whatever they do meanwhile. This is outside the row's view,
// since they could move that off the table's page by changing their name.
action disable(person: Account) {
  skip if running

  held = await Server.people.holdings(person.id)
  if await dialog.confirm(
    "Disable {person.name}?",
    detail: consequences(held),
    accept: if held.top is some(top) {
      "Accept {top} and disable {person.name}"
    } else {
      "Disable {person.name}"
    },
    is_destructive: true,
  ) {
    await Server.people.disable(person.id, held.top is not none)
  }
}

fn consequences(held: Holdings) -> Text {
  var said = "They'll be signed out, and can't sign in until they're enabled."
  if held.top is some(top) {
    said.add(" They hold {top}, which can't be empty, so you have to accept it and its tasks.")
  }

  if not held.below.is_empty() {
    said.add(" {locale.list(held.below)} will be left empty, and any tasks will pass up.")
  }

  if held.invitations > 0 {
    count = held.invitations.with_noun("invitation", "invitations")
    said.add(" Nobody can join by a link that they sent, so {count} will end.")
  }

  said
}

view InviteForm(is_admin: Bool) {
  <form
    class="card"
    on.submit={
      await Server.people.invite(form)
      form.reset()
      toasts.show("The invitation is on its way.", kind: :success)
    }
  >
    <h2>"Invite someone"</h2>
    <Field label="Their name" name="name" required autocomplete="off"/>
    <Field label="Their email" name="email" type="email" required autocomplete="off"/>
    <label>
      "Their role"
      <select name="role">
        for role in Role.all.filter(it => is_admin or it is :responder) key role {
          <option value={role}>{role_label(role)}</option>
        }
      </select>
    </label>
    if is_admin {
      <p class="muted">"An admin can demote or disable any other admin, including you."</p>
    }
    <button class="primary">"Invite"</button>
  </form>
}

import calls { Edit }
import tasks
import test_tabs { BrowserTab, css }
import extra/data_table { Query }
import server/password_reset
import server/saved_state
import server/scenarios { TestClient, anonymous, checkpoint, kill, move_clock, start, wait }
import ./helpers {
  everyone, id_of, joined, joined_with_id, mailed_code, open_center, send_invitation, signed_in,
}
import ./main { play, play_program }
import ./reset
import ./roles { Role }
import ./people

fn joins_by(code: Str) -> Bool {
  anonymous().send(Server.reset.set_password(code, "a-password")) catch e {
    expect e.code == "bad-link"
    return false
  }

  true
}

test "a thief can't come back by an invitation that they sent" with scenarios {
  play(() => {
    (admin, (mal, mal_id)) = (signed_in("admin"), joined_with_id("Mal", :admin))
    code = send_invitation(mal, "Night", :admin)
    if each(false, true) {
      admin.send(Server.people.disable(mal_id, false))
    } else {
      admin.send(Server.people.set_role(mal_id, :coordinator))
    }

    expect not joins_by(code)
  })
}

fn still_invited(staff: TestClient) -> List<Text> {
  everyone(staff).filter(person => person.is_invited).map(person => person.name)
}

test "invitations end with the disabling, and don't wait for the job that clears them away"
    with scenarios {
  play(() => {
    (admin, (mal, mal_id), cy) =
      (signed_in("admin"), joined_with_id("Mal", :admin), joined("Cy", :coordinator))
    for count in 0..250 {
      mal.send(Server.people.invite("{count}", "{count}@example.com", :admin))
    }

    wait(1m)
    (night, gus) = (send_invitation(mal, "Night", :admin), send_invitation(mal, "Gus", :admin))
    admin.send(Server.people.disable(mal_id, false))
    move_clock(-1h)  // This holds up the job.

    admin.send(Server.people.enable(mal_id))
    expect not joins_by(night) and still_invited(admin).is_empty()
    again = send_invitation(cy, "Gus")
    expect not joins_by(gus) and joins_by(again)
    expect scenarios.stored_rows("names").any(row => row.value.contains("Night"))

    wait(2h)
    expect scenarios.stored_rows("names").size == 4 and not joins_by(night)
    expect scenarios.stored_rows("invitations").size == 3
  })
}

test "a sender's disabling ends a disabled invitee's invitation, and none that an invitee has sent"
    with scenarios {
  play(() => {
    (admin, (mal, mal_id)) = (open_center().admin, joined_with_id("Mal", :admin))
    expect joins_by(send_invitation(mal, "Dee", :coordinator))
    (eve, _) = (send_invitation(signed_in("Dee"), "Eve"), send_invitation(mal, "Gus"))
    admin.send(Server.people.disable(id_of(admin, "Gus"), false))
    expect admin.send(Server.people.list(Query { search: "mal" })).rows.map(it => it.name)
      == ["Mal"]

    expect admin.send(Server.people.holdings(mal_id)).invitations == 1
    admin.send(Server.people.disable(mal_id, false))
    listed = everyone(admin)
    expect listed.map(person => person.name) == ["Admin", "Dee", "Eve", "Mal"]
    expect listed[2].is_invited and listed[2].invited_by == "Dee" and joins_by(eve)
  })
}

test "nobody is left waiting on an invitation that's sent or used as its sender is disabled"
    with scenarios {
  play(() => {
    (admin, (mal, mal_id), lead) =
      (signed_in("admin"), joined_with_id("Mal", :admin), each(0, 1, 2))
    code = send_invitation(mal, "Night", :admin)
    replies = tasks.map_index(3, i => match (i + lead) % 3 {
      0 => admin.post_call(Server.people.disable(mal_id, false))
      1 => mal.post_call(Server.people.invite("Gus", "gus@example.com", :admin))
      else => anonymous().post_call(Server.reset.set_password(code, "a-password"))
    })

    (disabling, joining) = (replies[(3 - lead) % 3].status(), replies[(5 - lead) % 3].status())
    has_joined = everyone(admin).any(person => person.name == "Night")
    expect disabling == 200 and joining == if has_joined { 200 } else { 400 }
    expect still_invited(admin).is_empty() and not joins_by(code)
  })
}

test "invitations end just if the disabling is saved, even if the server crashes or its disk fails"
    with scenarios {
  set_time_limit(2m)
  play(() => {
    (admin, (mal, mal_id)) = (signed_in("admin"), joined_with_id("Mal", :admin))
    code = send_invitation(mal, "Night", :admin)
    _ = simulate(() => admin.post_call(Server.people.disable(mal_id, false)))
    is_disabled = everyone(admin).any(person => person.is_disabled)
    expect joins_by(code) == not is_disabled
  })
}

// An earlier release has invited Gus, and so saved no sender.
fn main_after_upgrade() -> u8 {
  save_old_invitation() catch e { panic("{e}") }
  main.main()
}

fn save_old_invitation() {
  rank = Role.admin.rank()
  with saved_state.Store = database.open(state.store_options) {
    members.add_admin_from_env_with(
      "ADMIN_EMAIL",
      "ADMIN_PASSWORD",
      database,
      rank,
      (draft, admin) => {
        permission = members.allowed_by_app()
        guest = password_reset.invite(edit draft.tx, "gus@example.com", permission, database)
        draft.state.names.put(admin.id, "Admin")
        draft.state.names.put(guest.id, "Gus")
      },
    )
  }
}

test "an invitation that an earlier release saved has no sender, and keeps working" with scenarios {
  play_program(main_after_upgrade, () => {
    code = mailed_code("Gus", scenarios.Checkpoint {})
    mal = joined("Mal", :admin)
    mal.send(Server.people.disable(id_of(mal, "admin"), false))
    expect still_invited(mal) == ["Gus"] and joins_by(code)
    expect everyone(mal).map(person => person.invited_by) == [none, none, "Admin"]
  })
}

// ## On People

// Each row's address, any badge and who invited them, as in "gus Invited < Mal".
fn rows(tab: BrowserTab) -> List<Text> {
  wait(2s)
  (emails, senders) =
    (tab.texts(css("tbody td:nth-child(2)")), tab.texts(css("tbody td:nth-child(4)")))
  List.filled_by(emails.size, i => {
    badges = tab.texts(css("tbody tr:nth-child({i + 1}) .badge"))
    "{emails[i].cut('@').0}{badges.map(badge => " {badge}").join("")} < {senders[i]}"
  })
}

fn question_for(tab: BrowserTab, email: Str) -> Text {
  tab.click("Change {email}")
  tab.click("Disable")
  tab.texts(css("dialog")).join("")
}

test "disabling a thief ends their invitations, and People says whom they let in"
    with scenarios, test_tabs {
  play(() => {
    (admin, (mal, mal_id), since) =
      (open_center().admin, joined_with_id("Mal", :admin), checkpoint())
    mal.send(Server.people.invite("Night Desk", "night@example.com", :admin))
    ended = [mailed_code("night", since), send_invitation(mal, "Gus")]
    expect joins_by(send_invitation(mal, "Dee"))
    (eve, tab) = (send_invitation(admin, "Eve"), admin.open_tab("/people"))
    expect rows(tab) == [
      "admin < ",
      "dee < Mal",
      "eve Invited < Admin",
      "gus Invited < Mal",
      "mal < Admin",
      "night Invited < Mal",
    ]

    expect question_for(tab, "mal@example.com").contains(" 2 invitations will end.")
    tab.click("Disable Mal")
    expect rows(tab) == ["admin < ", "dee < Mal", "eve Invited < Admin", "mal Disabled < Admin"]
    tab.close()
    for stage in 0..3 {
      if stage == 1 {
        kill()
        start([])
      }

      if stage == 2 { admin.send(Server.people.enable(mal_id)) }
      wait(11m)
      asked = checkpoint()
      for name in ["night", "gus"] {
        anonymous().send(Server.reset.send_link("{name}@example.com"))
      }

      wait(1m)
      expect asked.outgoing_calls("MAIL").is_empty() and not ended.any(code => joins_by(code))
      expect still_invited(admin) == ["Eve"]
    }

    expect joins_by(eve) and signed_in("Dee").send(Server.account.my_name()) == "Dee"
    expect joins_by(send_invitation(admin, "Gus"))
    later = admin.open_tab("/people")
    expect rows(later) == ["admin < ", "dee < Mal", "eve < Admin", "gus < Admin", "mal < Admin"]
    expect not question_for(later, "mal@example.com").contains("invitation")
  })
}

test "a demotion ends the invitations that someone last sent, and a promotion ends none"
    with scenarios, test_tabs {
  play(() => {
    (admin, (cy, cy_id)) = (open_center().admin, joined_with_id("Cy", :coordinator))
    (gus, _) = (send_invitation(cy, "Gus"), send_invitation(cy, "Hal"))
    hal = send_invitation(admin, "Hal")
    for role in [Role.responder, :coordinator] {
      admin.send(Server.people.set_role(cy_id, role))
      expect not joins_by(gus)
    }

    expect joins_by(hal)
    ida = send_invitation(cy, "Ida")
    admin.send(Server.people.set_role(cy_id, :admin))
    tab = admin.open_tab("/people")
    expect question_for(tab, "cy@example.com").contains(" 1 invitation will end.")
    tab.click("Cancel")
    expect joins_by(ida)
    _ = cy.send(Server.account.rename(Edit.of("Cy", "Cyd")))
    expect rows(tab) == ["admin < ", "cy < Admin", "hal < Admin", "ida < Cyd"]
  })
}

// ## Compared with a model

// Senders and guests are given by their places in these lists. The admin changes the accounts.
const sender_names: List<Text> = ["Mal", "Cy"]
const guest_names: List<Text> = ["Gus", "Hal", "Ida"]

type SenderIndex = Int where 0 <= it < 2
type GuestIndex = Int where 0 <= it < 3

type Step =
  | invite(SenderIndex, GuestIndex, Role)
  | disable(SenderIndex)
  | enable(SenderIndex)
  | set_role(SenderIndex, Role)
  | withdraw(GuestIndex)
  | ask_for_reset(GuestIndex)
  | join(GuestIndex)
  | restart

type Sender { client: TestClient, id: Text, role: Role, is_disabled: Bool = false }
type Standing = outside | waiting(sender: Int, role: Role) | joined(sender: Int)
type Guest { standing: Standing = :outside, codes: List<Text> = [] }
type Model { admin: TestClient, senders: List<Sender>, guests: List<Guest> }

fn Model.new() -> Model {
  senders = sender_names.map(name => {
    role: Role = if name == "Mal" { :admin } else { :coordinator }
    (client, id) = joined_with_id(name, role)
    Sender { client, id, role }
  })

  Model { admin: signed_in("admin"), senders, guests: guest_names.map(_ => Guest {}) }
}

fn Model.may_invite(self, sender: Sender, guest: Guest, role: Role) -> Bool {
  if sender.is_disabled or sender.role is :responder { return false }
  match guest.standing {
    :joined(_) => false
    :outside => sender.role is :admin or role is :responder
    :waiting(_, given) => sender.role is :admin or (given is :responder and role is :responder)
  }
}

fn Model.end_invitations(edit self, sender: Int) {
  for edit guest in @guests {
    if guest.standing is :waiting(last_sender, _) and last_sender == sender {
      guest.standing = :outside
    }
  }
}

// Tries every link that they've been mailed. Only the newest works, and only while they're waiting.
fn Model.try_links(edit self, index: GuestIndex) {
  edit guest = @guests[index]
  is_waiting = guest.standing is :waiting(_, _)
  for i, code in guest.codes {
    expect joins_by(code) == (is_waiting and i == guest.codes.size - 1)
  }

  guest.codes.clear()
  if guest.standing is :waiting(sender, _) { guest.standing = :joined(sender) }
}

fn Model.ask_for_reset(edit self, index: GuestIndex) {
  if @guests[index].standing is :joined(_) { return }
  wait(11m)
  (name, since) = (guest_names[index], checkpoint())
  anonymous().send(Server.reset.send_link("{name.lower_ascii()}@example.com"))
  wait(20s)
  if since.outgoing_calls("MAIL").is_empty() { return }
  @guests[index].codes.push(mailed_code(name, since))
}

fn Model.take_step(edit self, step: Step) {
  match step {
    :invite(sender, guest, role) => {
      if not @may_invite(@senders[sender], @guests[guest], role) {
        expect send_invitation(@senders[sender].client, guest_names[guest], role) fails _
        return
      }

      @guests[guest].codes.push(send_invitation(@senders[sender].client, guest_names[guest], role))
      @guests[guest].standing = :waiting(sender, role)
    }
    :disable(sender) => {
      @admin.send(Server.people.disable(@senders[sender].id, false))
      @senders[sender].is_disabled = true
      @end_invitations(sender)
    }
    :enable(sender) => {
      @admin.send(Server.people.enable(@senders[sender].id))
      @senders[sender].is_disabled = false
      @senders[sender].client = signed_in(sender_names[sender])
    }
    :set_role(sender, role) => {
      @admin.send(Server.people.set_role(@senders[sender].id, role))
      if Int(role) < Int(@senders[sender].role) { @end_invitations(sender) }
      @senders[sender].role = role
    }
    :withdraw(guest) => if @guests[guest].standing is :waiting(_, _) {
      @admin.send(Server.people.withdraw(id_of(@admin, guest_names[guest])))
      @guests[guest].standing = :outside
    }
    :ask_for_reset(guest) => @ask_for_reset(guest)
    :join(guest) => @try_links(guest)
    :restart => {
      kill()
      start([])
    }
  }
}

fn Model.check_people(self) {
  accounts = everyone(@admin)
  for i, guest in @guests {
    listed = accounts.first_where(person => person.name == guest_names[i])
    expect listed.map(person => (person.is_invited, person.invited_by)) == match guest.standing {
      :outside => none
      :waiting(sender, _) => some((true, some(sender_names[sender])))
      :joined(sender) => some((false, some(sender_names[sender])))
    }
  }

  for i, sender in @senders {
    expect @admin.send(Server.people.holdings(sender.id)).invitations
      == @guests.count(guest => guest.standing is :waiting(last_sender, _) and last_sender == i)
  }
}

fn play_steps(steps: [Step]) {
  play(() => {
    var model = Model()

    // Each sender starts with an invitation out, so that few runs have none to end.
    for step in [Step.invite(0, 0, :admin), Step.invite(1, 1, :responder)] { model.take_step(step) }
    for step in steps {
      model.take_step(step)
      model.check_people()
    }

    for guest in 0..3 { model.try_links(guest) }
    model.check_people()
  })
}

test "whatever becomes of their senders, just the invitations that stand let people in" (
  steps: List<Step>,
) with scenarios {
  set_time_limit(2m)
  play_steps(steps)
}

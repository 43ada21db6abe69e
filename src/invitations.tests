import tasks
import server/scenarios { TestClient, anonymous, checkpoint, kill, move_clock, start, wait }
import ./account { mailed_code, signed_in }
import ./main { play, play_with_old_invitation }
import ./people { id_of, invited }
import ./reset
import ./roles { Role }

// Returns the code in the link that they're mailed.
fn send_invitation(sender: TestClient, name: Str, role: Role = :responder) -> Text {
  since = checkpoint()
  sender.send(Server.people.invite(name, "{name.lower_ascii()}@example.com", role))
  mailed_code(name, since)
}

fn joins_by(code: Str) -> Bool {
  anonymous().send(Server.reset.set_password(code, "a-password")) catch e {
    expect e.code == "bad-link"
    return false
  }

  true
}

test "a thief can't come back by an invitation that they sent" with scenarios {
  play(() => {
    (admin, (mal, mal_id)) = (signed_in("admin"), invited("Mal", :admin))
    code = send_invitation(mal, "Night", :admin)
    if each(false, true) {
      admin.send(Server.people.disable(mal_id, false))
    } else {
      admin.send(Server.people.set_role(mal_id, :coordinator))
    }

    expect not joins_by(code)
  })
}

fn still_invited(staff: TestClient) -> List<Text> {
  staff.send(Server.people.list()).filter(person => person.is_invited).map(person => person.name)
}

test "invitations end with the disabling, and don't wait for the job that clears them away"
    with scenarios {
  play(() => {
    (admin, (mal, mal_id), (cy, _)) =
      (signed_in("admin"), invited("Mal", :admin), invited("Cy", :coordinator))
    for count in 0..250 {
      mal.send(Server.people.invite("{count}", "{count}@example.com", :admin))
    }

    wait(1m)
    (night, gus) = (send_invitation(mal, "Night", :admin), send_invitation(mal, "Gus", :admin))
    admin.send(Server.people.disable(mal_id, false))
    move_clock(-1h)  // This holds up the job.

    admin.send(Server.people.enable(mal_id))
    expect not joins_by(night) and still_invited(admin).is_empty()
    again = send_invitation(cy, "Gus")
    expect not joins_by(gus) and joins_by(again)
    expect scenarios.stored_rows("names").any(row => row.value.contains("Night"))

    wait(2h)
    expect scenarios.stored_rows("names").size == 4 and not joins_by(night)
    expect scenarios.stored_rows("invitations").size == 3
  })
}

test "nobody is left waiting on an invitation that's sent or used as its sender is disabled"
    with scenarios {
  play(() => {
    (admin, (mal, mal_id), lead) = (signed_in("admin"), invited("Mal", :admin), each(0, 1, 2))
    code = send_invitation(mal, "Night", :admin)
    replies = tasks.map_index(3, i => match (i + lead) % 3 {
      0 => admin.post_call(Server.people.disable(mal_id, false))
      1 => mal.post_call(Server.people.invite("Gus", "gus@example.com", :admin))
      else => anonymous().post_call(Server.reset.set_password(code, "a-password"))
    })

    (disabling, joining) = (replies[(3 - lead) % 3].status(), replies[(5 - lead) % 3].status())
    has_joined = admin.send(Server.people.list()).any(person => person.name == "Night")
    expect disabling == 200 and joining == if has_joined { 200 } else { 400 }
    expect still_invited(admin).is_empty() and not joins_by(code)
  })
}

test "invitations end just if the disabling is saved, even if the server crashes or its disk fails"
    with scenarios {
  set_time_limit(2m)
  play(() => {
    (admin, (mal, mal_id)) = (signed_in("admin"), invited("Mal", :admin))
    code = send_invitation(mal, "Night", :admin)
    _ = simulate(() => admin.post_call(Server.people.disable(mal_id, false)))
    is_disabled = admin.send(Server.people.list()).any(person => person.is_disabled)
    expect joins_by(code) == not is_disabled
  })
}

test "an invitation that an earlier release saved has no sender, and keeps working" with scenarios {
  play_with_old_invitation(() => {
    code = mailed_code("Gus", scenarios.Checkpoint {})
    (mal, _) = invited("Mal", :admin)
    mal.send(Server.people.disable(id_of(mal, "admin"), false))
    expect still_invited(mal) == ["Gus"] and joins_by(code)
  })
}

// ## Compared with a model

// Senders and guests are given by their places in these lists. The admin changes the accounts.
const sender_names: List<Text> = ["Mal", "Cy"]
const guest_names: List<Text> = ["Gus", "Hal", "Ida"]

type SenderIndex = Int where 0 <= it < 2
type GuestIndex = Int where 0 <= it < 3

type Step =
  | invite(SenderIndex, GuestIndex, Role)
  | disable(SenderIndex)
  | enable(SenderIndex)
  | set_role(SenderIndex, Role)
  | withdraw(GuestIndex)
  | ask_for_reset(GuestIndex)
  | join(GuestIndex)
  | restart

type Sender { client: TestClient, id: Text, role: Role, is_disabled: Bool = false }
type Standing = outside | waiting(sender: Int, role: Role) | joined
type Guest { standing: Standing = :outside, codes: List<Text> = [] }
type Model { admin: TestClient, senders: List<Sender>, guests: List<Guest> }

fn Model.new() -> Model {
  senders = sender_names.map(name => {
    role: Role = if name == "Mal" { :admin } else { :coordinator }
    (client, id) = invited(name, role)
    Sender { client, id, role }
  })

  Model { admin: signed_in("admin"), senders, guests: guest_names.map(_ => Guest {}) }
}

fn Model.may_invite(self, sender: Sender, guest: Guest, role: Role) -> Bool {
  if sender.is_disabled or sender.role is :responder { return false }
  match guest.standing {
    :joined => false
    :outside => sender.role is :admin or role is :responder
    :waiting(_, given) => sender.role is :admin or (given is :responder and role is :responder)
  }
}

fn Model.end_invitations(edit self, sender: Int) {
  for edit guest in @guests {
    if guest.standing is :waiting(last_sender, _) and last_sender == sender {
      guest.standing = :outside
    }
  }
}

// Tries every link that they've been mailed. Only the newest works, and only while they're waiting.
fn Model.try_links(edit self, index: GuestIndex) {
  edit guest = @guests[index]
  is_waiting = guest.standing is :waiting(_, _)
  for i, code in guest.codes {
    expect joins_by(code) == (is_waiting and i == guest.codes.size - 1)
  }

  guest.codes.clear()
  if is_waiting { guest.standing = :joined }
}

fn Model.ask_for_reset(edit self, index: GuestIndex) {
  if @guests[index].standing is :joined { return }
  wait(11m)
  (name, since) = (guest_names[index], checkpoint())
  anonymous().send(Server.reset.send_link("{name.lower_ascii()}@example.com"))
  wait(20s)
  if since.outgoing_calls("MAIL").is_empty() { return }
  @guests[index].codes.push(mailed_code(name, since))
}

fn Model.take_step(edit self, step: Step) {
  match step {
    :invite(sender, guest, role) => {
      if not @may_invite(@senders[sender], @guests[guest], role) {
        expect send_invitation(@senders[sender].client, guest_names[guest], role) fails _
        return
      }

      @guests[guest].codes.push(send_invitation(@senders[sender].client, guest_names[guest], role))
      @guests[guest].standing = :waiting(sender, role)
    }
    :disable(sender) => {
      @admin.send(Server.people.disable(@senders[sender].id, false))
      @senders[sender].is_disabled = true
      @end_invitations(sender)
    }
    :enable(sender) => {
      @admin.send(Server.people.enable(@senders[sender].id))
      @senders[sender].is_disabled = false
      @senders[sender].client = signed_in(sender_names[sender])
    }
    :set_role(sender, role) => {
      @admin.send(Server.people.set_role(@senders[sender].id, role))
      if Int(role) < Int(@senders[sender].role) { @end_invitations(sender) }
      @senders[sender].role = role
    }
    :withdraw(guest) => if @guests[guest].standing is :waiting(_, _) {
      @admin.send(Server.people.withdraw(id_of(@admin, guest_names[guest])))
      @guests[guest].standing = :outside
    }
    :ask_for_reset(guest) => @ask_for_reset(guest)
    :join(guest) => @try_links(guest)
    :restart => {
      kill()
      start([])
    }
  }
}

fn Model.check_people(self) {
  everyone = @admin.send(Server.people.list())
  for i, guest in @guests {
    listed = everyone.first_where(person => person.name == guest_names[i])
    expect listed?.is_invited == match guest.standing {
      :outside => none
      :waiting(_, _) => some(true)
      :joined => some(false)
    }
  }
}

fn play_steps(steps: [Step]) {
  play(() => {
    var model = Model()

    // Each sender starts with an invitation out, so that few runs have none to end.
    for step in [Step.invite(0, 0, :admin), Step.invite(1, 1, :responder)] { model.take_step(step) }
    for step in steps {
      model.take_step(step)
      model.check_people()
    }

    for guest in 0..3 { model.try_links(guest) }
    model.check_people()
  })
}

test "whatever becomes of their senders, just the invitations that stand let people in" (
  steps: List<Step>,
) with scenarios {
  set_time_limit(2m)
  play_steps(steps)
}

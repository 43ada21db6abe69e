import server/scenarios { TestClient, anonymous, checkpoint, kill, start, wait }
import ./account { mailed_code, signed_in }
import ./main { play }
import ./people { id_of, invited }
import ./reset
import ./roles { Role }

// Returns the code in the link that they're mailed.
fn send_invitation(sender: TestClient, name: Str, role: Role = :responder) -> Text {
  since = checkpoint()
  sender.send(Server.people.invite(name, "{name.lower_ascii()}@example.com", role))
  mailed_code(name, since)
}

fn joins_by(code: Str) -> Bool {
  anonymous().send(Server.reset.set_password(code, "a-password")) catch e {
    expect e.code == "bad-link"
    return false
  }

  true
}

test "a thief can't come back by an invitation that they sent" with scenarios {
  play(() => {
    (admin, (mal, mal_id)) = (signed_in("admin"), invited("Mal", :admin))
    code = send_invitation(mal, "Night", :admin)
    if each(false, true) {
      admin.send(Server.people.disable(mal_id, false))
    } else {
      admin.send(Server.people.set_role(mal_id, :coordinator))
    }

    expect not joins_by(code)
  })
}

// ## Compared with a model

// Senders and guests are given by their places in these lists. The admin changes the accounts.
const sender_names: List<Text> = ["Mal", "Cy"]
const guest_names: List<Text> = ["Gus", "Hal", "Ida"]

type SenderIndex = Int where 0 <= it < 2
type GuestIndex = Int where 0 <= it < 3

type Step =
  | invite(SenderIndex, GuestIndex, Role)
  | disable(SenderIndex)
  | enable(SenderIndex)
  | set_role(SenderIndex, Role)
  | withdraw(GuestIndex)
  | ask_for_reset(GuestIndex)
  | join(GuestIndex)
  | restart

type Sender { client: TestClient, id: Text, role: Role, is_disabled: Bool = false }
type Standing = outside | waiting(sender: Int, role: Role) | joined
type Guest { standing: Standing = :outside, codes: List<Text> = [] }
type Model { admin: TestClient, senders: List<Sender>, guests: List<Guest> }

fn Model.new() -> Model {
  senders = sender_names.map(name => {
    role: Role = if name == "Mal" { :admin } else { :coordinator }
    (client, id) = invited(name, role)
    Sender { client, id, role }
  })

  Model { admin: signed_in("admin"), senders, guests: guest_names.map(_ => Guest {}) }
}

fn Model.may_invite(self, sender: Sender, guest: Guest, role: Role) -> Bool {
  if sender.is_disabled or sender.role is :responder { return false }
  match guest.standing {
    :joined => false
    :outside => sender.role is :admin or role is :responder
    :waiting(_, given) => sender.role is :admin or (given is :responder and role is :responder)
  }
}

fn Model.end_invitations(edit self, sender: Int) {
  for edit guest in @guests {
    if guest.standing is :waiting(last_sender, _) and last_sender == sender {
      guest.standing = :outside
    }
  }
}

// Tries every link that they've been mailed. Only the newest works, and only while they're waiting.
fn Model.try_links(edit self, index: GuestIndex) {
  edit guest = @guests[index]
  is_waiting = guest.standing is :waiting(_, _)
  for i, code in guest.codes {
    expect joins_by(code) == (is_waiting and i == guest.codes.size - 1)
  }

  guest.codes.clear()
  if is_waiting { guest.standing = :joined }
}

fn Model.ask_for_reset(edit self, index: GuestIndex) {
  if @guests[index].standing is :joined { return }
  wait(11m)
  (name, since) = (guest_names[index], checkpoint())
  anonymous().send(Server.reset.send_link("{name.lower_ascii()}@example.com"))
  wait(20s)
  if since.outgoing_calls("MAIL").is_empty() { return }
  @guests[index].codes.push(mailed_code(name, since))
}

fn Model.take_step(edit self, step: Step) {
  match step {
    :invite(sender, guest, role) => {
      if not @may_invite(@senders[sender], @guests[guest], role) {
        expect send_invitation(@senders[sender].client, guest_names[guest], role) fails _
        return
      }

      @guests[guest].codes.push(send_invitation(@senders[sender].client, guest_names[guest], role))
      @guests[guest].standing = :waiting(sender, role)
    }
    :disable(sender) => {
      @admin.send(Server.people.disable(@senders[sender].id, false))
      @senders[sender].is_disabled = true
      @end_invitations(sender)
    }
    :enable(sender) => {
      @admin.send(Server.people.enable(@senders[sender].id))
      @senders[sender].is_disabled = false
      @senders[sender].client = signed_in(sender_names[sender])
    }
    :set_role(sender, role) => {
      @admin.send(Server.people.set_role(@senders[sender].id, role))
      if Int(role) < Int(@senders[sender].role) { @end_invitations(sender) }
      @senders[sender].role = role
    }
    :withdraw(guest) => if @guests[guest].standing is :waiting(_, _) {
      @admin.send(Server.people.withdraw(id_of(@admin, guest_names[guest])))
      @guests[guest].standing = :outside
    }
    :ask_for_reset(guest) => @ask_for_reset(guest)
    :join(guest) => @try_links(guest)
    :restart => {
      kill()
      start([])
    }
  }
}

fn Model.check_people(self) {
  everyone = @admin.send(Server.people.list())
  for i, guest in @guests {
    listed = everyone.first_where(person => person.name == guest_names[i])
    expect listed?.is_invited == match guest.standing {
      :outside => none
      :waiting(_, _) => some(true)
      :joined => some(false)
    }
  }
}

fn play_steps(steps: [Step]) {
  play(() => {
    var model = Model()

    // Each sender starts with an invitation out, so that few runs have none to end.
    for step in [Step.invite(0, 0, :admin), Step.invite(1, 1, :responder)] { model.take_step(step) }
    for step in steps {
      model.take_step(step)
      model.check_people()
    }

    for guest in 0..3 { model.try_links(guest) }
    model.check_people()
  })
}

test "whatever becomes of their senders, just the invitations that stand let people in" (
  steps: List<Step>,
) with scenarios {
  set_time_limit(2m)
  play_steps(steps)
}

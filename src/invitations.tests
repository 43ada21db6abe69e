import server/scenarios { TestClient, anonymous, checkpoint }
import ./account { mailed_code, signed_in }
import ./main { play }
import ./people { invited }
import ./reset
import ./roles { Role }

// Returns the code in the link that they're mailed.
fn send_invitation(sender: TestClient, name: Str, role: Role = :responder) -> Text {
  since = checkpoint()
  sender.send(Server.people.invite(name, "{name.lower_ascii()}@example.com", role))
  mailed_code(name, since)
}

fn joins_by(code: Str) -> Bool {
  anonymous().send(Server.reset.set_password(code, "a-password")) catch e {
    expect e.code == "bad-link"
    return false
  }

  true
}

test "a thief can't come back by an invitation that they sent" with scenarios {
  play(() => {
    (admin, (mal, mal_id)) = (signed_in("admin"), invited("Mal", :admin))
    code = send_invitation(mal, "Night", :admin)
    if each(false, true) {
      admin.send(Server.people.disable(mal_id, false))
    } else {
      admin.send(Server.people.set_role(mal_id, :coordinator))
    }

    expect not joins_by(code)
  })
}

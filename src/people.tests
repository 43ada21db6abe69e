import calls { Edit }
import tasks
import test_tabs { open_tab }
import server/scenarios { TestClient, anonymous, checkpoint, kill, start }
import ./account { mailed_code, signed_in }
import ./helpers { last_logged, offer_to, open_center, tenure, waiting_terms }
import ./main { play }
import ./people
import ./reset
import ./roles { Role }
import ./staffing
import ./offers

// Returns someone whom the admin has invited, and their account's id.
pub fn invited(name: Str, role: Role = :responder) -> (TestClient, Text) {
  (admin, since) = (signed_in("admin"), checkpoint())
  admin.send(Server.people.invite(name, "{name.lower_ascii()}@example.com", role))
  anonymous().send(Server.reset.set_password(mailed_code(name, since), "a-password"))
  (signed_in(name), id_of(admin, name))
}

pub fn id_of(staff: TestClient, name: Str) -> Text {
  everyone = staff.send(Server.people.list())
  email = "{name.lower_ascii()}@example.com"
  copy (everyone.first_where(it => it.email == email) else panic("not listed")).id
}

test "an admin invites someone as staff, demotes them, and disables them"
    with scenarios, test_tabs {
  play(() => {
    (office, since) = (signed_in("admin").open_tab("/account"), checkpoint())
    office.click("People")
    office.type("Their name", "ann")
    office.type("Their email", "ann@example.com")
    office.type("Their role", "coordinator")
    office.click("Invite")
    anonymous().send(Server.reset.set_password(mailed_code("ann", since), "a-password"))

    ann = signed_in("ann")
    expect ann.send(Server.people.list()).size == 2
    office.click("Change ann@example.com")
    office.click("Make responder")
    expect ann.send(Server.people.list()) fails e and e.kind is :forbidden
    office.click("Change ann@example.com")
    office.click("Disable")
    expect ann.send(Server.people.list()) fails e and e.kind is :signed_out
  })
}

test "staff can't give a role, or change their equals or an admin" with scenarios {
  play(() => {
    ((ann, _), _) = (invited("ann", :coordinator), invited("bo", :coordinator))
    inviting = Server.people.invite("cy", "cy@example.com", :coordinator)
    expect ann.send(inviting) fails e and e.kind is :forbidden
    for person in ann.send(Server.people.list()) {
      expect ann.send(Server.people.set_disabled(person.id, true)) fails e and e.kind is :forbidden
    }
  })
}

test "an admin can disable another, even the first, but not themselves" with scenarios {
  play(() => {
    ((ann, ann_id), first) = (invited("ann", :admin), signed_in("admin"))
    ann.send(Server.people.set_disabled(id_of(ann, "admin"), true))
    expect first.send(Server.people.list()) fails e and e.kind is :signed_out
    expect ann.send(Server.people.set_disabled(ann_id, true)) fails e and e.kind is :forbidden
  })
}

test "a holder can't be disabled, and disabling a relief withdraws their offer" with scenarios {
  play(() => {
    (center, (ann, ann_id), (_, bo_id)) = (open_center(), invited("Ann"), invited("Bo"))
    ann.send(Server.staffing.take_post(center.shelter))
    offer_to(ann, center.shelter, bo_id)
    disabling_ann = Server.people.set_disabled(ann_id, true)
    expect center.admin.send(disabling_ann) fails e
      and e.message == "Ann holds Shelter Lead. Stand them down, or find a relief, first."

    center.admin.send(Server.people.set_disabled(bo_id, true))
    expect last_logged(ann) == "Admin withdrew the offer of Shelter Lead"
    expect ann.send(Server.offers.reliefs()).map(relief => relief.name) == ["Admin", "Ann"]
    expect offer_to(ann, center.shelter, bo_id) fails e
      and e.message.starts_with("That person can't sign in")

    center.admin.send(Server.staffing.vacate(tenure(ann, center.shelter), none))
    center.admin.send(disabling_ann)
  })
}

test "if someone is disabled as they take or accept a post, just one of those happens"
    with scenarios {
  play(() => {
    (center, (ann, ann_id)) = (open_center(), invited("Ann"))
    offer_to(center.admin, "top", ann_id)
    (seen, is_accepting, arriver) = (waiting_terms(ann), each(false, true), each(0, 1))
    replies = tasks.map_index(2, i => if i != arriver {
      center.admin.post_call(Server.people.set_disabled(ann_id, true))
    } else if is_accepting {
      ann.post_call(Server.handovers.accept(seen))
    } else {
      ann.post_call(Server.staffing.take_post(center.shelter))
    })

    has_arrived = helpers.answerers(center.admin)[2] == "Ann"
    expect replies[arriver].status() == if has_arrived { 200 } else { 401 }
    expect replies[1 - arriver].status() == if has_arrived { 400 } else { 200 }
    expect replies[1 - arriver].contains("Ann holds") == has_arrived
  })
}

test "a holder's account can't be removed as if it were an invitation" with scenarios {
  play(() => {
    (center, (ann, ann_id)) = (open_center(), invited("Ann"))
    ann.send(Server.staffing.take_post(center.shelter))
    expect center.admin.send(Server.people.withdraw(ann_id)) fails e and e.kind is :invalid
    expect helpers.answerers(ann)[2] == "Ann"
  })
}

test "people choose their own names, but not each other's" with scenarios, test_tabs {
  play(() => {
    (center, _) = (open_center(), invited("Ann"))
    tab = center.admin.open_tab("/account")
    tab.type("Your name, as others see it", "ann")
    tab.click("Change name")
    expect tab.is_visible("Someone else has that name. Add an initial or a department.")
    tab.type("Your name, as others see it", "Dana")
    tab.click("Change name")
    expect helpers.answerers(center.admin)[0] == "Dana"
    expect last_logged(center.admin) == "Admin (now Dana) changed their name to Dana"
    expect center.admin.send(Server.people.invite("Dana", "d@example.com", :responder)) fails e
      and e.kind is :invalid
  })
}

test "nobody passes for someone else by a space or an unseen character in their name"
    with scenarios {
  play(() => {
    ((bo, _), admin) = (invited("Bo"), signed_in("admin"))
    admin.send(Server.people.invite("Ann Lee", "ann@example.com", :responder))
    for name in ["Ann  Lee", "Ann\u{a0}Lee", "Ann Lee\u{200b}", "A\u{ad}nn Lee"] {
      expect bo.send(Server.account.rename(Edit.of("Bo", name))) fails e
        and e.message == "Someone else has that name. Add an initial or a department."
    }

    // The first is drawn from right to left, as "Ann Lee". The others are drawn as nothing.
    for name in ["\u{202e}eeL nnA", "\u{3164}", "\u{2800}"] {
      expect bo.send(Server.account.rename(Edit.of("Bo", name))) fails e
        and e.message == "That name has hidden characters. Type it again without them."
    }
  })
}

test "each admin whom the settings add has a name of their own" with scenarios {
  play(() => {
    for name in ["second", "third"] {
      kill()
      start(["ADMIN_EMAIL={name}@example.com"])
    }

    expect signed_in("third").send(Server.offers.reliefs()).map(relief => relief.name)
      == ["Admin", "Admin 2", "Admin 3"]
  })
}

import test_tabs
import server/scenarios { anonymous, checkpoint }
import ./helpers { everyone, id_of, joined, joined_with_id, mailed_code, signed_in }
import ./main { play }
import ./people
import ./reset

test "an admin invites someone as staff, demotes them, and disables them"
    with scenarios, test_tabs {
  play(() => {
    (office, since) = (signed_in("admin").open_tab("/account"), checkpoint())
    office.click("People")
    office.type("Their name", "ann")
    office.type("Their email", "ann@example.com")
    office.type("Their role", "coordinator")
    office.click("Invite")
    anonymous().send(Server.reset.set_password(mailed_code("ann", since), "a-password"))

    ann = signed_in("ann")
    expect everyone(ann).size == 2
    office.click("Change ann@example.com")
    office.click("Make responder")
    expect everyone(ann) fails e and e.kind is :forbidden
    office.click("Change ann@example.com")
    office.click("Disable")
    office.click("Disable ann")
    expect everyone(ann) fails e and e.kind is :signed_out
  })
}

test "staff can't give a role, or change their equals or an admin" with scenarios {
  play(() => {
    (ann, _) = (joined("ann", :coordinator), joined("bo", :coordinator))
    inviting = Server.people.invite("cy", "cy@example.com", :coordinator)
    expect ann.send(inviting) fails e and e.kind is :forbidden
    for person in everyone(ann) {
      expect ann.send(Server.people.disable(person.id, false)) fails e and e.kind is :forbidden
    }
  })
}

test "an admin can disable another, even the first, but not themselves" with scenarios {
  play(() => {
    ((ann, ann_id), first) = (joined_with_id("ann", :admin), signed_in("admin"))
    ann.send(Server.people.disable(id_of(ann, "admin"), false))
    expect everyone(first) fails e and e.kind is :signed_out
    expect ann.send(Server.people.disable(ann_id, false)) fails e and e.kind is :forbidden
  })
}

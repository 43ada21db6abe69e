import calls { Edit }
import test_tabs { open_tab }
import server/scenarios { anonymous, checkpoint }
import ./helpers {
  answerers, everyone, joined, last_logged, open_center, sign_in_by_form, signed_in, whole_log,
}
import ./main { play }
import ./people

test "signing in takes the right password, which its owner can change" with scenarios, test_tabs {
  play(() => {
    (_, tab) = (joined("ann"), open_tab("/"))
    sign_in_by_form(tab, "ann", "a-wrong-one")
    expect tab.is_visible("Those details don't match an account.")
    sign_in_by_form(tab, "ann", "a-password")
    tab.visit("/account")
    tab.type("Current password", "a-password")
    tab.type("New password", "another-password")
    tab.click("Change password")
    expect tab.is_visible("Your password has been changed.")
  })
}

test "a request to join is forbidden, with or without a code, and mails nothing" with scenarios {
  play(() => {
    (admin, _, _) = (open_center().admin, joined("Ann"), joined("Bo"))
    (since, name) = (checkpoint(), each("Zed", "Admin"))
    for code in [none, some(Text("")), some(Text("123456"))] {
      joining = Server.account.join(name, "zed@example.com", "a-password", code)
      expect anonymous().send(joining) fails e
        and e.kind is :forbidden
        and e.message == "You need an invitation to join."
    }

    // This one doesn't follow the parameters if they're renamed.
    request = `{"name":"Zed","email":"zed@example.com","password":"a-password","code":"123456"}`
    expect anonymous().post("/_calls/account/join", request).contains("You need an invitation")

    scenarios.wait(1m)
    expect since.outgoing_calls("MAIL").is_empty()
    expect everyone(admin).map(person => person.name) == ["Admin", "Ann", "Bo"]
    expect anonymous().send(Server.account.sign_in("zed@example.com", "a-password")) fails _
  })
}

test "people choose their own names, but not each other's" with scenarios, test_tabs {
  play(() => {
    (center, _) = (open_center(), joined("Ann"))
    tab = center.admin.open_tab("/account")
    tab.type("Your name, as others see it", "ann")
    tab.click("Change name")
    expect tab.is_visible("Someone else has that name. Add an initial or a department.")
    tab.type("Your name, as others see it", "Dana")
    tab.click("Change name")
    expect answerers(center.admin)[0] == "Dana"
    expect last_logged(center.admin) == "Admin (now Dana) changed their name to Dana"
    expect center.admin.send(Server.people.invite("Dana", "d@example.com", :responder)) fails e
      and e.kind is :invalid
  })
}

test "nobody passes for someone else by a space or an unseen character in their name"
    with scenarios {
  play(() => {
    (bo, admin) = (joined("Bo"), signed_in("admin"))
    admin.send(Server.people.invite("Ann Lee", "ann@example.com", :responder))
    for name in ["Ann  Lee", "Ann\u{a0}Lee", "Ann Lee\u{200b}", "A\u{ad}nn Lee"] {
      expect bo.send(Server.account.rename(Edit.of("Bo", name))) fails e
        and e.message == "Someone else has that name. Add an initial or a department."
    }

    // The first is drawn from right to left, as "Ann Lee". The others are drawn as nothing.
    for name in ["\u{202e}eeL nnA", "\u{3164}", "\u{2800}"] {
      expect bo.send(Server.account.rename(Edit.of("Bo", name))) fails e
        and e.message == "That name has hidden characters. Type it again without them."
    }
  })
}

test "no new name contains “(now”, however that's written" with scenarios {
  play(() => {
    (bo, admin) = (joined("Bo"), signed_in("admin"))
    refusal = "A name can't contain “(now”, which is how the log marks a new name."
    for name in ["Fire Chief (now Ann)", "Fire Chief ( NOW Ann)", "Bo \u{ff08}n\u{200b}ow Ann)"] {
      expect bo.send(Server.account.rename(Edit.of("Bo", name))) fails e and e.message == refusal
      expect admin.send(Server.people.invite(name, "di@example.com", :responder)) fails e
        and e.message == refusal
    }

    expect whole_log(bo).is_empty() and everyone(admin).size == 2
    expect bo.send(Server.account.rename(Edit.of("Bo", "Bo (Fire)"))) == "Bo (Fire)"
    expect bo.send(Server.account.rename(Edit.of("Bo (Fire)", "Bo Nowak"))) == "Bo Nowak"
  })
}

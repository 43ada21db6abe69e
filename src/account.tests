import test_tabs { open_tab }
import server/scenarios { anonymous, checkpoint }
import ./helpers { everyone, joined, open_center, sign_in_by_form }
import ./main { play }

test "signing in takes the right password, which its owner can change" with scenarios, test_tabs {
  play(() => {
    (_, tab) = (joined("ann"), open_tab("/"))
    sign_in_by_form(tab, "ann", "a-wrong-one")
    expect tab.is_visible("Those details don't match an account.")
    sign_in_by_form(tab, "ann", "a-password")
    tab.visit("/account")
    tab.type("Current password", "a-password")
    tab.type("New password", "another-password")
    tab.click("Change password")
    expect tab.is_visible("Your password has been changed.")
  })
}

test "a request to join is forbidden, with or without a code, and mails nothing" with scenarios {
  play(() => {
    (admin, _, _) = (open_center().admin, joined("Ann"), joined("Bo"))
    (since, name) = (checkpoint(), each("Zed", "Admin"))
    for code in [none, some(Text("")), some(Text("123456"))] {
      joining = Server.account.join(name, "zed@example.com", "a-password", code)
      expect anonymous().send(joining) fails e
        and e.kind is :forbidden
        and e.message == "You need an invitation to join."
    }

    // This one doesn't follow the parameters if they're renamed.
    request = `{"name":"Zed","email":"zed@example.com","password":"a-password","code":"123456"}`
    expect anonymous().post("/_calls/account/join", request).contains("You need an invitation")

    scenarios.wait(1m)
    expect since.outgoing_calls("MAIL").is_empty()
    expect everyone(admin).map(person => person.name) == ["Admin", "Ann", "Bo"]
    expect anonymous().send(Server.account.sign_in("zed@example.com", "a-password")) fails _
  })
}

import test_tabs { css }
import server/scenarios
import ../helpers { joined, open_center, signed_in }
import ../main { play }
import ../people

// There are more people than are read or kept at once, and they weren't invited in order.
test "People is searched, sorted and paged across everyone" with scenarios, test_tabs {
  play(() => {
    (admin, co) = (signed_in("admin"), joined("Co", :coordinator))
    for count in 0..230 {
      number = count * 7 % 230
      sender = if number % 2 == 0 { copy admin } else { copy co }
      sender.send(Server.people.invite("Zoé {number}", "{999 - number}@x.example", :responder))
    }

    for page in [2, 5, 10, 11] {
      found = admin.send(Server.people.list(Query { page }))
      first = min(page, 10) * 25 - 27
      expect found.total == 232
      expect found.rows.map(it => it.name)
        == List.filled_by(min(25, 230 - first), i => "Zoé {first + i}")
    }

    for (sort, expected) in [
      ("email", "Zoé 229, Zoé 228"), ("-role", "Admin, Co"),
      ("-invited_by,name", "Zoé 1, Zoé 3"),
    ] {
      expect admin.send(Server.people.list(Query { sort })).rows[..2].map(it => it.name).join(", ")
        == expected
    }

    (tab, emails) = (admin.open_tab("/people"), css("tbody .email"))
    expect tab.is_visible("1–25 of 232") and tab.texts(emails)[2] == "999@x.example"
    tab.click("Name")
    expect tab.texts(emails)[0] == "770@x.example"
    for (search, email) in [
      ("ZOE 117", "882@x.example"), ("coordinator", "co@example.com"), ("co@", "co@example.com"),
    ] {
      tab.type(css("input[type=search]"), search)
      scenarios.wait(2s)
      expect tab.texts(emails) == [email]
    }
  })
}

test "People keeps its search and its order through a reload" with scenarios, test_tabs {
  play(() => {
    (admin, _, _) = (open_center().admin, joined("Ann"), joined("Bo"))
    (tab, search) = (admin.open_tab("/people"), css("input[type=search]"))
    tab.type(search, "responder")
    scenarios.wait(2s)
    tab.click("Name")
    scenarios.wait(2s)
    tab.reload()
    expect tab.value(search) == "responder"
    expect tab.texts(css("tbody .email")) == ["bo@example.com", "ann@example.com"]
  })
}

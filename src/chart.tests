import test_tabs { css }
import server/scenarios { becomes_true }
import ./account { joined, signed_in }
import ./main { play }

test "whoever opens the center holds its top post" with scenarios, test_tabs {
  play(() => {
    (ann, admin) = (joined("Ann").open_tab("/"), signed_in("admin").open_tab("/"))
    expect ann.is_visible("The center isn't open yet")
    admin.click("Open the center")
    expect becomes_true(5s, () => ann.texts(css(".in-charge")) == ["Duty Officer Admin"])
  })
}

test "only a coordinator opens the center, and only once" with scenarios {
  play(() => {
    opening = Server.chart.open_center("Duty Officer")
    expect joined("Ann").send(opening) fails e and e.kind is :forbidden
    signed_in("admin").send(opening)
    expect signed_in("admin").send(opening) fails e and e.message == "The center is already open."
  })
}

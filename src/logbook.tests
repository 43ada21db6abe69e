import test_tabs { css }
import server/scenarios
import ./account { joined, signed_in }
import ./main { play }
import ./chart

test "everyone can read who opened the center, and when" with scenarios, test_tabs {
  play(() => {
    tab = joined("Ann").open_tab("/log")
    expect tab.is_visible("Nothing has been logged yet.")
    signed_in("admin").send(Server.chart.open_center("Duty Officer"))
    tab.reload()
    expect tab.texts(css(".deed")) == ["Admin opened the center as Duty Officer"]
    expect tab.texts(css(".timeline small")) == ["Mar 1, 9:00 AM"]
    tab.click("Task work")
    expect tab.count(css(".deed")) == 0
    tab.click("Staffing")
    expect tab.count(css(".deed")) == 1
  })
}

import test_tabs { css }
import server/scenarios
import ./account { joined, signed_in }
import ./main { play }
import ./chart
import ./helpers

test "everyone can read who opened the center, and when" with scenarios, test_tabs {
  play(() => {
    tab = joined("Ann").open_tab("/log")
    expect tab.is_visible("Nothing has been logged yet.")
    signed_in("admin").send(Server.chart.open_center("Duty Officer"))
    tab.reload()
    expect tab.texts(css(".deed")) == ["Admin opened the center as Duty Officer"]
    expect tab.texts(css(".timeline small")) == ["Mar 1, 9:00 AM"]
    tab.click("Task work")
    expect tab.count(css(".deed")) == 0
    tab.click("Staffing")
    expect tab.count(css(".deed")) == 1
  })
}

test "the log's second page starts where the first ends, on the same topic"
    with scenarios, test_tabs {
  play(() => {
    admin = helpers.open_center().admin
    for number in 1..=52 { _ = helpers.add_task(admin, "top", "Job {number}") }
    tab = admin.open_tab("/log?topic=task")
    expect tab.count(css(".deed")) == 50
    tab.click("Older entries")
    expect tab.texts(css(".deed"))
      == ["Admin added #2 “Job 2” for Duty Officer", "Admin added #1 “Job 1” for Duty Officer"]
    tab.click("Newest entries")
    expect tab.texts(css(".deed"))[0] == "Admin added #52 “Job 52” for Duty Officer"
  })
}

// How the page writes a date from another year.
import test_tabs { BrowserTab, css }
import time
import server/scenarios { wait }
import ./account { joined, signed_in }
import ./helpers { add_task, open_center, tenure, version }
import ./main { play }
import ./staffing
import ./work

fn wait_until(moment: Str) { wait((time.parse(moment) else never) - Clock.now()) }

test "last year's briefing, entries and closed task have their year" with scenarios, test_tabs {
  play(() => {
    (center, ann, _) = (open_center(), joined("Ann"), joined("Bo"))
    ann.send(Server.staffing.take_post(center.shelter))
    _ = ann.send(Server.work.finish(version(add_task(ann, center.shelter, "Check the gas"), 1)))
    ann.send(Server.staffing.vacate(tenure(ann, center.shelter), "The gas is off."))

    wait_until("2027-12-31T23:58:00Z")
    office = signed_in("admin").open_tab("/posts/{center.shelter}")
    expect office.texts(css("figcaption")) == ["Ann, Mar 1, 9:00 AM"]
    wait(3m)
    expect office.texts(css("figcaption")) == ["Ann, Mar 1, 2027, 9:00 AM"]
    office.close()

    wait_until("2028-03-01T10:01:00Z")
    (bo, last_year, times) = (signed_in("Bo"), "Mar 1, 2027, 9:00 AM", css(".timeline small"))
    bo.send(Server.staffing.take_post(center.shelter))
    tab = bo.open_tab("/")
    tab.click("Briefing for Shelter Lead")
    expect tab.texts(css("figcaption")) == ["Ann, {last_year}"]
    for address in [Text("/log"), "/posts/{center.shelter}"] {
      tab.visit(address)
      expect tab.texts(times)[..2] == ["Mar 1, 10:01 AM", last_year]
    }

    tab.visit("/tasks/1")
    expect tab.is_visible("Ann finished this for Shelter Lead on {last_year}.")
    expect tab.texts(times) == [last_year, last_year]
    tab.visit("/tasks?status=closed")
    expect tab.texts(css("tbody td:nth-child(4)")) == [last_year]
  })
}

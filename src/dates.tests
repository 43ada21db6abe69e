// How the page writes a date from another year.
import test_tabs { css, open_blank_tab }
import server/scenarios { wait }
import ./helpers {
  add_task, joined, joined_with_id, offer_to, open_center, sign_in_by_form, signed_in, tenure, utc,
  version, wait_until,
}
import ./main { play }
import ./staffing
import ./task { TaskDetails }
import ./work

test "last year's briefing, entries and closed task have their year" with scenarios, test_tabs {
  play(() => {
    (center, ann, _) = (open_center(), joined("Ann"), joined("Bo"))
    ann.send(Server.staffing.take_post(center.shelter))
    _ = ann.send(Server.work.finish(version(add_task(ann, center.shelter, "Check the gas"), 1)))
    ann.send(Server.staffing.vacate(tenure(ann, center.shelter), "The gas is off."))

    wait_until(utc("2027-12-31T23:58:00Z"))
    office = signed_in("admin").open_tab("/posts/{center.shelter}")
    expect office.texts(css("figcaption")) == ["Ann, Mar 1, 9:00 AM"]
    wait(3m)
    expect office.texts(css("figcaption")) == ["Ann, Mar 1, 2027, 9:00 AM"]
    office.close()

    wait_until(utc("2028-03-01T10:01:00Z"))
    (bo, last_year, times) = (signed_in("Bo"), "Mar 1, 2027, 9:00 AM", css(".timeline small"))
    bo.send(Server.staffing.take_post(center.shelter))
    tab = bo.open_tab("/")
    tab.click("Briefing for Shelter Lead")
    expect tab.texts(css("figcaption")) == ["Ann, {last_year}"]
    for address in [Text("/log"), "/posts/{center.shelter}"] {
      tab.visit(address)
      expect tab.texts(times)[..2] == ["Mar 1, 10:01 AM", last_year]
    }

    tab.visit("/tasks/1")
    expect tab.is_visible("Ann finished this for Shelter Lead on {last_year}.")
    expect tab.texts(times) == [last_year, last_year]
    tab.visit("/tasks?status=closed")
    expect tab.texts(css("tbody td:nth-child(4)")) == [last_year]
  })
}

// What a device in each zone calls 20:00 UTC on December 31, 2027.
table Zone    | zone_name: Str        | day: Str | year: Int | clock: Str {
  utc         | "UTC"                 | "Dec 31" | 2027      | "8:00 PM"
  auckland    | "Pacific/Auckland"    | "Jan 1"  | 2028      | "9:00 AM"
  los_angeles | "America/Los_Angeles" | "Dec 31" | 2027      | "12:00 PM"
}

test "each time on each screen has its year just if the reader's device is in another"
    with scenarios, test_tabs {
  set_time_limit(2m)
  play(() => {
    wait_until(utc("2027-12-31T20:00:00Z"))
    (center, (ann, ann_id), (_, bo_id)) =
      (open_center(), joined_with_id("Ann"), joined_with_id("Bo"))
    (admin, due) = (copy center.admin, Clock.now() + 20s)
    _ = admin.send(Server.work.add(TaskDetails { title: "Cook", post_id: center.kitchen, due }))
    admin.send(Server.work.cancel(version(add_task(admin, center.kitchen, "Sweep"), 1)))
    ann.send(Server.staffing.take_post(center.shelter))
    offer_to(ann, center.shelter, bo_id)
    offer_to(admin, "top", ann_id)

    // At the first and the last of these, it's still the old year in Los Angeles.
    zone = Zone.all[each(0..3)]
    (now, utc_year) = each(
      ("2028-01-01T02:00:00Z", 2028),
      ("2028-06-01T12:00:00Z", 2028),
      ("2029-01-01T02:00:00Z", 2029),
    )
    wait_until(utc(now))
    year = if zone is :los_angeles and now.contains("-01-01") { utc_year - 1 } else { utc_year }
    tab = open_blank_tab()
    tab.set_time_zone(zone.zone_name)
    tab.visit("/")
    sign_in_by_form(tab, "ann", "a-password")
    for address in [
      Text("/"),
      "/log",
      "/posts/{center.shelter}",
      "/tasks",
      "/tasks?status=closed",
      "/tasks/1",
      "/tasks/2",
    ] {
      tab.visit(address)
      shown = tab.texts(css("main")).join("")
      times = occurrences(shown, zone.clock)
      with_year = occurrences(shown, "{zone.day}, {zone.year}, {zone.clock}")
      expect times > 0 and with_year == if year == zone.year { 0 } else { times }
    }
  })
}

fn occurrences(text: Str, part: Str) -> Int { text.split_text(part).list().size - 1 }

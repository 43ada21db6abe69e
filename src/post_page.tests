import calls { Seen }
import test_tabs { css }
import server/scenarios
import ./chart
import ./handovers
import ./helpers {
  add_task, answerers, briefings_of, joined, joined_with_id, offer_to, open_center, tenure,
  waiting_terms,
}
import ./main { play }
import ./staffing
import ./board

test "briefings follow the post, and are kept from everyone else" with scenarios {
  play(() => {
    (center, ann, (bo, bo_id), cy) =
      (open_center(), joined("Ann"), joined_with_id("Bo"), joined("Cy"))
    cy.send(Server.staffing.take_post(center.operations))
    ann.send(Server.staffing.take_post(center.shelter))
    expect briefings_of(bo, center.shelter) is none
    offer_to(ann, center.shelter, bo_id, "The code is 4411.")
    for reader in [copy ann, copy bo, copy center.admin] {
      expect briefings_of(reader, center.shelter) is some(["Ann: The code is 4411."])
    }

    expect briefings_of(cy, center.shelter) is none
    expect cy.send(Server.briefings.latest_for_me(center.shelter)) is none
    bo.send(Server.handovers.accept(waiting_terms(bo)))
    expect briefings_of(ann, center.shelter) is none
    bo.send(Server.staffing.vacate(tenure(bo, center.shelter), "We're full."))
    expect briefings_of(cy, center.shelter) is some(["Bo: We're full.", "Ann: The code is 4411."])

    center.admin.send(Server.chart.remove(Seen.of(board.PostName {
      id: center.shelter,
      title: "Shelter Lead",
    })))

    expect briefings_of(cy, center.shelter) fails e and e.kind is :not_found
  })
}

test "a post's page has its tasks, and only the buttons that each person may use"
    with scenarios, test_tabs {
  play(() => {
    (center, ann, bo) = (open_center(), joined("Ann"), joined("Bo"))
    _ = add_task(ann, center.kitchen, "Cook")
    _ = add_task(ann, center.operations, "Close the bridge")
    address = "/posts/{center.shelter}"
    tab = ann.open_tab(address)
    expect tab.is_visible("Admin covers it.") and tab.texts(css(".task-title")) == ["Cook"]
    tab.click("Take this post")
    expect tab.is_visible("Finish Cook") and tab.is_visible("Step down from Shelter Lead")
    expect bo.open_tab(address).count(css("main button")) == 1  // New task

    office = center.admin.open_tab(address)
    office.click("Stand Ann down from Shelter Lead")
    office.click("Leave it empty")
    expect office.texts(css(".deed")) == [
      "Admin stood Ann down from Shelter Lead, which Admin now covers",
      "Ann took Shelter Lead",
      "Admin added Shelter Lead under Operations",
    ]
  })
}

test "a coordinator who meant to stand Ann down doesn't unseat her relief"
    with scenarios, test_tabs {
  play(() => {
    (center, ann, (bo, bo_id)) = (open_center(), joined("Ann"), joined_with_id("Bo"))
    ann.send(Server.staffing.take_post(center.shelter))
    office = center.admin.open_tab("/posts/{center.shelter}")
    office.click("Stand Ann down from Shelter Lead")
    offer_to(ann, center.shelter, bo_id)
    bo.send(Server.handovers.accept(waiting_terms(bo)))
    scenarios.wait(3s)
    office.click("Leave it empty")
    expect office.has_text(css("body"), "has changed since") and answerers(bo)[2] == "Bo"
  })
}

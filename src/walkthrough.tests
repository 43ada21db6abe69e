// Follows the example in README.md, press for press. Change the two together.
import test_tabs { BrowserTab, css, open_tab }
import server/scenarios { checkpoint }
import ./helpers { mailed_code, sign_in_by_form }
import ./main { play }

fn join_by_link(tab: BrowserTab, name: Str, code: Str) {
  tab.visit("/reset#{code}")
  tab.type("Password", "a-password")
  tab.click("Set password")
  tab.click("Sign in with it")
  sign_in_by_form(tab, name, "a-password")
}

test "a task passes up from an empty post, and then follows a handover" with scenarios, test_tabs {
  play(() => {
    (tab, since, tally) = (open_tab("/"), checkpoint(), css(".tally"))
    sign_in_by_form(tab, "admin", "a-password")
    tab.click("Open the center")
    tab.click("Chart")
    tab.click("Load the standard chart")

    tab.click("My duties")
    tab.click("New task")
    tab.type("What has to be done", "Open the school gym")
    tab.type("Post", "\u{2003}\u{2003}Shelter Lead")  // The list indents it.
    tab.click("Add task")
    expect tab.texts(css(".task-title")) == ["Open the school gym"]
    expect tab.is_visible("From Shelter Lead (empty)")

    tab.click("People")
    for name in ["Ann", "Bo"] {
      tab.type("Their name", name)
      tab.type("Their email", "{name.lower_ascii()}@example.com")
      tab.click("Invite")
      scenarios.wait(1s)
    }

    (ann_code, bo_code) = (mailed_code("Ann", since), mailed_code("Bo", since))
    join_by_link(tab, "bo", bo_code)
    join_by_link(tab, "ann", ann_code)
    tab.click("Chart")
    tab.click("Take Operations Chief")
    tab.click("My duties")
    owed = "As Operations Chief, you answer for 1 open task, from an empty post below you."
    expect tab.texts(tally) == [owed]

    tab.click("Offer Operations Chief to a relief")
    tab.type("Relief", "Bo")
    tab.click(css("[role=option]", text: "Bo"))
    tab.type("Briefing", "The caretaker has the keys.")
    tab.click("Send offer")
    expect tab.has_text(css(".pending"), "Offered to Bo") and tab.texts(tally) == [owed]

    tab.click("Account menu for Ann")
    tab.click("Sign out")
    sign_in_by_form(tab, "bo", "a-password")
    expect tab.is_visible("The caretaker has the keys.")
    expect tab.texts(css(".offer .task-title")) == ["Open the school gym"]
    tab.click("Accept Operations Chief")
    expect tab.texts(tally) == [owed] and tab.is_visible("Finish Open the school gym")
    tab.click("Log")
    expect tab.texts(css(".deed"))[0] == "Bo relieved Ann as Operations Chief, with 1 open task"
  })
}

import test_tabs { BrowserTab, css }
import server/scenarios { TestClient }
import ./account { joined }
import ./helpers { open_center }
import ./main { play }
import ./staffing

// The forms that take a briefing, with the button that opens each and its field's label.
table Form  | button: Str                      | field: Str {
  offer     | "Offer Shelter Lead to a relief" | "Briefing"
  step_down | "Step down from Shelter Lead"    | "Briefing (optional)"
}

// Ann holds Shelter Lead, and has opened this form.
fn with_form_open(form: Form) -> (TestClient, BrowserTab) {
  (center, ann) = (open_center(), joined("Ann"))
  ann.send(Server.staffing.take_post(center.shelter))
  tab = ann.open_tab("/")
  tab.click(form.button)
  (ann, tab)
}

test "whoever writes a briefing is told who can read it" with scenarios, test_tabs {
  play(() => {
    (_, tab) = with_form_open(Form.all[each(0..2)])
    expect tab.texts(css("dialog small")) == [
      "Coordinators, and anyone who later holds, covers or is offered this post, can read this.",
    ]
  })
}

const question = "Discard this briefing?"

test "Escape and Cancel ask before they discard a briefing that's been typed"
    with scenarios, test_tabs {
  form = Form.all[each(0..2)]
  play(() => {
    (ann, tab) = with_form_open(form)
    tab.press("escape")
    expect tab.count(css("dialog")) == 0

    tab.click(form.button)
    tab.type(form.field, "River crests at 18:00.")
    tab.press("escape")
    expect tab.is_visible(question)
    tab.click("Keep writing")
    expect tab.value(form.field) == "River crests at 18:00."

    tab.click("Cancel")
    tab.click("Discard")
    expect tab.count(css("dialog")) == 0 and helpers.last_logged(ann) == "Ann took Shelter Lead"
    tab.click(form.button)
    expect tab.value(form.field) == ""
  })
}

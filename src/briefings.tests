import test_tabs { BrowserTab, TabStorageArea, css }
import server/scenarios { TestClient }
import ./helpers { joined, joined_with_id, last_logged, offer_to, open_center }
import ./main { play }
import ./staffing

// The forms that take a briefing, with the button that opens each and its field's label.
table Form  | button: Str                      | field: Str {
  offer     | "Offer Shelter Lead to a relief" | "Briefing"
  step_down | "Step down from Shelter Lead"    | "Briefing (optional)"
  off_duty  | "Go off duty"                    | "Briefing (optional)"
}

// Ann holds Shelter Lead, and has opened this form.
fn with_form_open(form: Form) -> (TestClient, BrowserTab) {
  (center, ann) = (open_center(), joined("Ann"))
  ann.send(Server.staffing.take_post(center.shelter))
  tab = ann.open_tab("/")
  tab.click(form.button)
  (ann, tab)
}

test "whoever writes a briefing is told who can read it" with scenarios, test_tabs {
  play(() => {
    (_, tab) = with_form_open(Form.all[each(0..3)])
    expect tab.texts(css("dialog small")) == [
      "Coordinators, and anyone who later holds, covers or is offered this post, can read this.",
    ]
  })
}

const question = "Discard this briefing?"

test "Escape and Cancel ask before they discard a briefing that's been typed"
    with scenarios, test_tabs {
  form = Form.all[each(0..3)]
  play(() => {
    (ann, tab) = with_form_open(form)
    tab.press("escape")
    expect tab.count(css("dialog")) == 0

    tab.click(form.button)
    tab.type(form.field, "River crests at 18:00.")
    tab.press("escape")
    expect tab.is_visible(question)
    tab.click("Keep writing")
    expect tab.value(form.field) == "River crests at 18:00."

    tab.click("Cancel")
    tab.click("Discard")
    expect tab.count(css("dialog")) == 0 and last_logged(ann) == "Ann took Shelter Lead"
    tab.click(form.button)
    expect tab.value(form.field) == ""
  })
}

test "a coordinator who stands someone down is only asked about words, and signs what they write"
    with scenarios, test_tabs {
  play(() => {
    (center, ann, field) = (open_center(), joined("Ann"), Form.step_down.field)
    ann.send(Server.staffing.take_post(center.shelter))
    tab = center.admin.open_tab("/posts/{center.shelter}")
    tab.click("Stand Ann down from Shelter Lead")
    tab.type(field, "   ")
    tab.press("escape")
    expect tab.count(css("dialog")) == 0

    tab.click("Stand Ann down from Shelter Lead")
    tab.type(field, "Her radio is dead.")
    tab.press("escape")
    expect tab.is_visible(question)
    tab.click("Keep writing")
    tab.click("Leave it empty")
    expect tab.texts(css("blockquote")) == ["Her radio is dead."]
    expect tab.texts(css("figcaption")) == ["Admin, Mar 1, 9:00 AM"]
  })
}

type Act = write | erase | escape | cancel
type Answer = keep_writing | escape | discard
type Acts = List<(Act, Answer)> where it.size <= 8

fn is_on_device(tab: BrowserTab, words: Str) -> Bool {
  tab.hide()  // That's when a page stores what's been typed.
  is_stored = TabStorageArea.all.any(area => {
    tab.stored_keys(area).any(key => (tab.stored(area, key) else "").contains(words))
  })

  tab.show()
  is_stored
}

test "whatever is pressed, a briefing is only lost by choice, and no draft is kept" (
  form: Form,
  acts: Acts,
) with scenarios, test_tabs {
  set_time_limit(2m)
  play(() => {
    (ann, tab) = with_form_open(form)
    var words = ""
    for count, (act, answer) in acts {
      match act {
        :write | :erase => {
          words = if act is :write { "River crests at {count}:00." } else { "" }
          tab.type(form.field, words)
        }
        :escape => tab.press_in(form.field, "escape")
        :cancel => tab.click("Cancel")
      }

      is_leaving = act is :escape | :cancel
      is_asked = is_leaving and not words.is_empty()
      expect tab.is_visible(question) == is_asked
      if is_asked {
        match answer {
          :keep_writing => tab.click("Keep writing")
          :escape => tab.press("escape")
          :discard => {
            tab.click("Discard")
            words = ""
          }
        }
      }

      if is_leaving and words.is_empty() {
        expect tab.count(css("dialog")) == 0
        tab.click(form.button)
      }

      expect tab.value(form.field) == words and not is_on_device(tab, "River crests")
    }

    tab.reload()
    expect not tab.screen().contains("River crests")
    expect last_logged(ann) == "Ann took Shelter Lead"
  })
}

// Run this with --browser too. After a few Escapes in a row, Chromium sends each to both dialogs.
test "pressing Escape again and again asks and declines by turns" with scenarios, test_tabs {
  form = Form.all[each(0..3)]
  play(() => {
    (_, tab) = with_form_open(form)
    tab.type(form.field, "River crests at 18:00.")
    for presses in 1..=8 {
      tab.press("escape")
      expect tab.is_visible(question) == (presses % 2 == 1)
    }

    expect tab.count(css("dialog[open]")) == 1 and tab.value(form.field) == "River crests at 18:00."
  })
}

test "a briefing that's filled in from an earlier offer is only asked about once it's edited"
    with scenarios, test_tabs {
  play(() => {
    (center, (bo, bo_id)) = (open_center(), joined_with_id("Bo"))
    offer_to(center.admin, "top", bo_id, "All quiet.")
    bo.open_tab("/").click("Decline Duty Officer")
    tab = center.admin.open_tab("/")
    tab.click("Offer Duty Officer to a relief")
    tab.click("Cancel")
    expect tab.count(css("dialog")) == 0

    tab.click("Offer Duty Officer to a relief")
    tab.type("Briefing", "All quiet. River crests at 18:00.")
    tab.click("Cancel")
    tab.click("Discard")
    tab.click("Offer Duty Officer to a relief")
    expect tab.value("Briefing") == "All quiet."
  })
}

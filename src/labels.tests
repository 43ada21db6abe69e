import calls { Edit }
import server/scenarios { TestClient }
import ./helpers {
  add_post, everyone, id_of, joined, last_logged, offer_to, open_center, signed_in,
}
import ./main { play }
import ./post { PostDetails, top_id }
import ./chart
import ./offers
import ./account
import ./people

// A browser draws each of these as a gap, or as nothing.
const unseen: List<Text> = [
  " ", "\t", "\n", "\u{0}", "\u{a0}", "\u{ad}", "\u{34f}", "\u{115f}", "\u{180e}", "\u{2003}",
  "\u{200a}", "\u{200b}", "\u{200d}", "\u{2028}", "\u{2060}", "\u{2800}", "\u{3000}", "\u{3164}",
  "\u{fe0f}", "\u{feff}", "\u{ffa0}", "\u{fffc}", "\u{e0041}",
]

// The ways to write each letter of "Zoé Li".
const spellings: List<List<Text>> = [
  ["Z", "z", "\u{ff3a}", "\u{1d5b9}"],
  ["o", "O", "\u{ff4f}", "\u{1d5c8}"],
  ["é", "É", "e\u{301}", "e\u{34f}\u{301}"],
  ["L", "l", "\u{216c}", "\u{1d5ab}"],
  ["i", "I", "\u{2170}", "\u{1d5c2}"],
]

fn gap(picks: [u8]) -> Text { picks.map(pick => unseen[Int(pick) % unseen.size]).join("") }

test "no spelling or spacing of a name makes it another" (forms: [u8; 5], gaps: [List<u8>; 6]) {
  var disguised = gap(gaps[5])
  for i, letter in spellings { disguised.add("{letter[Int(forms[i]) % 4]}{gap(gaps[i])}") }
  expect key(disguised) == key("Zoé Li") and is_legible(disguised)
}

test "a label has to be drawn as something, and in the order that it's written" (picks: List<u8>) {
  expect not is_legible(gap(picks))
  expect not is_legible("iL{gap(picks)}{each("\u{202e}", "\u{2067}", "\u{200f}")}éoZ")
}

test "labels that read differently are told apart, in any script" {
  labels: List<Text> = [
    "Zoé Li",
    "Zoe Li",
    "Zoé Li 2",
    "Zoé Li-Ng",
    "李明",
    "李朋",
    "שרה",
    "علی\u{200c}رضا",
    "⛑\u{fe0f}",
  ]

  expect labels.all(label => is_legible(label))
  expect Set.of(labels.map(label => key(label))).size == labels.size
}

// The first two are all that Chromium draws with no ink, of the letters, marks, numbers,
// punctuation and symbols that Unicode doesn't call ignorable.
test "nothing that's drawn without ink makes a label new, or stands as one" {
  var inkless: List<Char> = ['\u{2800}', '\u{fffc}']
  for property in ["White_Space", "Default_Ignorable_Code_Point", "Cc", "Cf"] {
    inkless.append(characters_with(property))
  }

  for c in inkless {
    expect key("A{c}nn{c}") == key("Ann") and not is_legible("{c}") and mimics_renaming("(n{c}ow")
  }
}

fn characters_with(property: Str) -> List<Char> {
  var found = List<Char>()
  for range in (unicode.property_ranges(property) else never).chunks(2) {
    for code in range[0]..=range[1] { found.push(Char.of(code) else never) }
  }

  found
}

// ## On the server

const name_in_lines = "A name can't have a tab or a line break. Type it again on one line."
const title_in_lines = "A title can't have a tab or a line break. Type it again on one line."

// Bo can't take this name, and nobody can be invited under it.
fn check_name_is_refused(admin: TestClient, bo: TestClient, name: Str, reason: Str) {
  expect bo.send(Server.account.rename(Edit.of("Bo", name))) fails e and e.message == reason
  expect admin.send(Server.people.invite(name, "di@example.com", :responder)) fails e
    and e.message == reason
}

// No post can be added under this title, or be given it.
fn check_title_is_refused(admin: TestClient, title: Str, reason: Str) {
  expect add_post(admin, top_id, title) fails e and e.message == reason
  renaming = Edit.of(PostDetails { title: "Duty Officer" }, PostDetails { title })
  expect admin.send(Server.chart.update(top_id, renaming)) fails e and e.message == reason
}

test "no name or title hides behind U+FFFC, or has a line break" with scenarios {
  play(() => {
    (admin, _, bo) = (open_center().admin, joined("Ann"), joined("Bo"))
    logged = last_logged(bo)
    for (name, reason) in [
      ("Ann\u{fffc}", "Someone else has that name. Add an initial or a department."),
      ("\u{fffc}", "That name has hidden characters. Type it again without them."),
      (
        "Chief (n\u{fffc}ow Bo)",
        "A name can't contain “(now”, which is how the log marks a new name.",
      ),
    ] {
      check_name_is_refused(admin, bo, name, reason)
    }

    for between in ["\n", "\r", "\t", "\u{85}", "\u{2028}", "\u{2029}"] {
      check_name_is_refused(admin, bo, "Bo{between}Night", name_in_lines)
    }

    check_title_is_refused(admin, "Kitchen\u{fffc}", "Another post already has that title.")
    check_title_is_refused(admin, "Night\nDesk", title_in_lines)
    expect everyone(admin).map(person => person.name) == ["Admin", "Ann", "Bo"]
    expect last_logged(bo) == logged

    for (was, name) in [("Bo", "Bo Night"), ("Bo Night", "Zoë"), ("Zoë", "李明")] {
      expect bo.send(Server.account.rename(Edit.of(was, name))) == name
      _ = add_post(admin, top_id, name)
    }

    offer_to(admin, top_id, id_of(admin, "Bo"), "Gas:\toff\nWater:\ton")
    expect bo.send(Server.offers.mine())[0].briefing.note == "Gas:\toff\nWater:\ton"
  })
}

// A plain space, of whatever width, is the only white space that keeps to its place in a line.
test "a new name or title may have any space, and no other white space, wherever that is"
    with scenarios {
  play(() => {
    admin = signed_in("admin")
    (bo, (before, after)) = (joined("Bo"), each(("", "Al"), ("A", "l"), ("Al", "")))
    (spaces, others) = (characters_with("Zs"), characters_with("White_Space"))
    breaks = others.filter(c => not spaces.has(c))
    for c in breaks {
      expect admin.send(Server.chart.open_center("{before}{c}{after}")) fails e
        and e.message == title_in_lines
    }

    admin.send(Server.chart.open_center("Duty Officer"))
    for c in breaks {
      check_name_is_refused(admin, bo, "{before}{c}{after}", name_in_lines)
      check_title_is_refused(admin, "{before}{c}{after}", title_in_lines)
    }

    for i, c in spaces {
      admin.send(Server.people.invite("{i}{before}{c}{after}", "{i}@example.com", :responder))
      _ = add_post(admin, top_id, "{i}{before}{c}{after}")
    }
  })
}

test "a name with two faults is refused for the first, and a title isn't held to a name's rules"
    with scenarios {
  play(() => {
    (admin, _, bo) = (open_center().admin, joined("Ann"), joined("Bo"))
    for name in ["Ann\t", "Bo\n(now Ann)"] { check_name_is_refused(admin, bo, name, name_in_lines) }

    hidden = "That name has hidden characters. Type it again without them."
    for name in ["Ann\u{200e}", "Bo\u{200e} (now Ann)"] {
      check_name_is_refused(admin, bo, name, hidden)
    }

    for title in ["Kitchen (now closed)", "Ann"] { _ = add_post(admin, top_id, title) }
  })
}

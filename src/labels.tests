// A browser draws each of these as a gap, or as nothing.
const unseen: List<Text> = [
  " ", "\t", "\n", "\u{0}", "\u{a0}", "\u{ad}", "\u{34f}", "\u{115f}", "\u{180e}", "\u{2003}",
  "\u{200a}", "\u{200b}", "\u{200d}", "\u{2028}", "\u{2060}", "\u{2800}", "\u{3000}", "\u{3164}",
  "\u{fe0f}", "\u{feff}", "\u{ffa0}", "\u{e0041}",
]

// The ways to write each letter of "Zoé Li".
const spellings: List<List<Text>> = [
  ["Z", "z", "\u{ff3a}", "\u{1d5b9}"],
  ["o", "O", "\u{ff4f}", "\u{1d5c8}"],
  ["é", "É", "e\u{301}", "e\u{34f}\u{301}"],
  ["L", "l", "\u{216c}", "\u{1d5ab}"],
  ["i", "I", "\u{2170}", "\u{1d5c2}"],
]

fn gap(picks: [u8]) -> Text { picks.map(pick => unseen[Int(pick) % unseen.size]).join("") }

test "no spelling or spacing of a name makes it another" (forms: [u8; 5], gaps: [List<u8>; 6]) {
  var disguised = gap(gaps[5])
  for i, letter in spellings { disguised.add("{letter[Int(forms[i]) % 4]}{gap(gaps[i])}") }
  expect key(disguised) == key("Zoé Li") and is_legible(disguised)
}

test "a label has to be drawn as something, and in the order that it's written" (picks: List<u8>) {
  expect not is_legible(gap(picks))
  expect not is_legible("iL{gap(picks)}{each("\u{202e}", "\u{2067}", "\u{200f}")}éoZ")
}

test "labels that read differently are told apart, in any script" {
  labels: List<Text> = [
    "Zoé Li",
    "Zoe Li",
    "Zoé Li 2",
    "Zoé Li-Ng",
    "李明",
    "李朋",
    "שרה",
    "علی\u{200c}رضا",
    "⛑\u{fe0f}",
  ]

  expect labels.all(label => is_legible(label))
  expect Set.of(labels.map(label => key(label))).size == labels.size
}

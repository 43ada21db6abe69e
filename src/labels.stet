// A label is a person's name or a post's title. People choose a relief or a post by its label, and
// the log goes by labels too, so no two may look the same.
import unicode

// Two labels have the same key if they differ only in case, in spacing, in characters that aren't
// drawn, or in a letter's form, such as a wide or a bold one. A Latin and a Cyrillic a still
// differ.
pub fn key(label: Str) -> Text {
  var drawn = ""
  for c in unicode.nfkd(label).chars {
    if is_drawn(c) { drawn.push_char(c) }
  }

  unicode.name_key(drawn)
}

// Whether a label is drawn as something, and in the order that its key has.
pub fn is_legible(label: Str) -> Bool {
  for c in label.chars {
    if sets_direction(c) { return false }
  }

  not key(label).is_empty()
}

// Whether a name could pass for the two that the log shows after a change, as in "Mal (now Ann)".
pub fn mimics_renaming(name: Str) -> Bool { key(name).contains("(now") }

// Whether a label has no tab, and nothing that Unicode says ends a line or a paragraph.
pub fn is_one_line(label: Str) -> Bool {
  for c in label.chars {
    if c is '\t'..='\r' | '\u{1c}'..='\u{1e}' | '\u{85}' | '\u{2028}' | '\u{2029}' { return false }
  }

  true
}

// Unicode counts these as symbols.
const blank_braille = '\u{2800}'
const object_replacement = '\u{fffc}'

fn is_drawn(c: Char) -> Bool {
  unicode.is_printable(c)
    and not (c == ' '
      or c == blank_braille
      or c == object_replacement
      or unicode.is_default_ignorable(c))
}

fn sets_direction(c: Char) -> Bool {
  c is '\u{61c}' | '\u{200e}' | '\u{200f}' | '\u{202a}'..='\u{202e}' | '\u{2066}'..='\u{2069}'
}

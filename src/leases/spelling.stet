// Gives one spelling to each serial or word that people type or paste.
import unicode

// The rules tell machines apart by serial, so a second spelling would be a second machine.
pub type Serial = distinct Text where is_serial(it)

pub Serial is Shown {
  fn text(self) -> Text { Text(self) }
}

pub Serial is FromText {
  misfit = "can't be blank"

  fn read(typed: Str) -> Serial? { Serial.of(in_capitals(typed)) }
}

fn is_serial(text: Str) -> Bool { not text.is_empty() and text == in_capitals(text) }

fn in_capitals(typed: Str) -> Text {
  if is_plain(typed) { typed.upper_ascii() } else { unicode.nfc(unicode.upper(key(typed))) }
}

// Two texts have one key if they differ only in case, in the kind or amount of a space, in how a
// letter is encoded, or in characters that can't be seen.
pub fn key(typed: Str) -> Text {
  if is_plain(typed) { return typed.lower_ascii() }

  var seen = ""
  for c in typed.chars {
    if c.is_space() or is_visible(c) { seen.push_char(c) }
  }

  unicode.name_key(unicode.words(unicode.nfkc(seen)).join(" "))
}

// Most text is visible ASCII with single spaces inside, which can differ only in case.
fn is_plain(typed: Str) -> Bool {
  typed.bytes.all(byte => byte is ' '..='~') and typed.trim() == typed and not typed.contains("  ")
}

// The one spelling of a word, or none if it has nothing to see.
pub fn read_word(typed: Str) -> Text? {
  if looks_blank(typed) { none } else { key(typed) }
}

pub fn looks_blank(typed: Str) -> Bool { not typed.chars.any(c => is_visible(c)) }

fn is_visible(c: Char) -> Bool {
  not (c.is_space() or c.is_unsafe_to_print() or unicode.is_default_ignorable(c))
}

// Gives one spelling to each name or word that people type or paste, and says which are blank.
import unicode

// The rules tell machines apart by serial, so a second spelling would be a second machine.
pub type Serial = distinct Text where is_serial(it)

pub Serial is Shown {
  fn text(self) -> Text { Text(self) }
}

pub Serial is FromText {
  misfit = "can't be blank"

  fn read(typed: Str) -> Serial? { Serial.of(of_name(typed)) }
}

fn is_serial(text: Str) -> Bool { not text.is_empty() and text == of_name(text) }

// The one spelling of a serial, or of the name of a lease or a need. It's `of_word` in capitals, as
// serials are printed. Neither can take the other's place: a dotless ı and an i are both I in
// capitals, so they make one name but two words.
pub fn of_name(typed: Str) -> Text {
  if is_plain(typed) { typed.upper_ascii() } else { unicode.nfc(unicode.upper(of_word(typed))) }
}

// The one spelling of a `same` word, a ranked word or a kind of damage. Two texts have the same one
// if they differ only in case, in the kind or amount of a space, in how a letter is encoded, or in
// characters that can't be seen.
pub fn of_word(typed: Str) -> Text {
  if is_plain(typed) { return typed.lower_ascii() }

  var seen = ""
  for c in typed.chars {
    if c.is_space() or is_visible(c) { seen.push_char(c) }
  }

  unicode.name_key(unicode.words(unicode.nfkc(seen)).join(" "))
}

// Most text is visible ASCII with single spaces inside, which can differ only in case.
fn is_plain(typed: Str) -> Bool {
  var may_be_space = false
  for byte in typed.bytes {
    if byte is not ' '..='~' or (byte == ' ' and not may_be_space) { return false }
    may_be_space = byte != ' '
  }

  not typed.ends_with(" ")
}

// Spells many words, and remembers those that aren't plain, which are slow and tend to repeat.
pub type Speller { known: Map<Text, Text> }
  claim every typed, spelled in @known { spelled == of_word(typed) }

pub fn Speller.new() -> Speller { Speller { known: Map() } }

pub fn Speller.of_word(edit self, typed: Str) -> Text {
  claim result == of_word(typed)

  if is_plain(typed) { return typed.lower_ascii() }
  @known.get_or_insert_by(typed, () => of_word(typed))
}

// Whether there's nothing to see.
pub fn looks_blank(typed: Str) -> Bool { not typed.chars.any(c => is_visible(c)) }

// A stricter test, which allows spaces of any width, even zero, but no other invisible character,
// such as U+200E. The readers use it for kinds of damage and for the names of leases and needs.
// `looks_blank` there would change which files are refused, and with what message.
pub fn is_only_spaces(typed: Str) -> Bool { typed.is_blank() }

fn is_visible(c: Char) -> Bool {
  not (c.is_space() or c.is_unsafe_to_print() or unicode.is_default_ignorable(c))
}

import ./sheets { machines_with, schedule_with }
import ./typing { Pair }

fn expect_one_spelling(typed: Str) {
  match Serial.read(typed) {
    some(serial) => expect Serial.read("{serial}") == serial and not looks_blank(typed)
    none => expect looks_blank(typed)
  }

  // A word from a file is spelled twice, and one from code once.
  word = of_word(typed)
  expect of_word(word) == word and looks_blank(word) == looks_blank(typed)
}

test "all but a blank is a serial, which reads back as itself" (typed: Text) {
  expect_one_spelling(typed)
}

test "so is each character that could have a case or another form" {
  for code in 0..0x20000 {
    if Char.of(u32(code)) is some(c) { expect_one_spelling("{c}") }
  }
}

test "code can't make a serial in a second spelling" {
  expect Serial.of("A1") == Serial.read(" a1 ")
  expect Serial.of(each("a1", " A1", "A1\u{200b}", "")) is none
}

test "ASCII is spelled the same with an invisible character, which takes the long way" {
  var texts: List<Text> = ["", "Ab  c", " A b", "A b ", "A b C"]
  for code in 0..128 {
    c = Char(u8(code))
    texts.append(["{c}", "{c}x", "X{c}", "x{c}Y", "x{c}{c}Y", "x {c} Y"])
  }

  for typed in texts {
    expect of_word(typed) == of_word("{typed}\u{200b}")
    expect Serial.read(typed) == Serial.read("{typed}\u{200b}")
  }
}

test "serials and words match just when a person would read them as the same" (seed: u64) {
  Pair { first, second, read_the_same } = typing.random_pair(seed)
  lines = schedule_with("L,{first},30,2027-11-15,200,,{first}")
  machines = machines_with("{second},leased,spare,,,,{second},")
  expect (lines[0].serial == machines[0].serial) == read_the_same
  expect (lines[0].specs == machines[0].specs) == read_the_same
}

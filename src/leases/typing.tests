// Draws names, and types them out in the many ways that a person would read as the same.
import random { Rng }

// Each entry has the ways to type one letter, and no two entries are the same letter.
const letters: List<List<Text>> = [
  ["A", "a", "\u{ff21}"],
  ["1", "\u{ff11}"],
  ["E", "e"],
  ["É", "é", "E\u{301}", "e\u{301}"],
  ["Ж", "ж"],
  ["Σ", "σ", "ς"],
  ["X Y", "x\u{a0}y", "X  y", "x\tY"],
  ["XY"],
]

const unseen: List<Text> = ["", "", "\u{200b}", "\u{200e}", "\u{feff}", "\u{ad}", "\u{0}"]
const margins: List<Text> = ["", "", " ", "\u{a0}", "\u{3000}", "\u{feff} ", " \u{202c}"]

fn pick(edit rng: Rng, choices: [Text]) -> Text { choices[rng.below(choices.size)] }

pub fn random_name(edit rng: Rng) -> List<Int> {
  List.filled_by(1 + rng.below(3), _ => Int(rng.below(letters.size)))
}

pub fn type_out(edit rng: Rng, name: [Int]) -> Text {
  var typed = pick(edit rng, margins)
  for letter in name {
    typed += pick(edit rng, letters[letter])
    typed += pick(edit rng, unseen)
  }

  typed + pick(edit rng, margins)
}

pub data Pair { first: Text, second: Text, read_the_same: Bool }

// About half of the pairs are one name that's typed twice.
pub fn random_pair(seed: u64) -> Pair {
  var rng = random.new(seed)
  name = random_name(edit rng)
  other = if rng.below(2) == 0 { name } else { random_name(edit rng) }
  (first, second) = (type_out(edit rng, name), type_out(edit rng, other))
  Pair { first, second, read_the_same: name == other }
}

// Tries each text that has nothing to see.
pub fn each_blank() -> Text { each(margins) + each(unseen) }

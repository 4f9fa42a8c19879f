// Says which specifications are usable, and whether a machine equals or exceeds those of a line.
import ./spelling

pub type Measure = Decimal(4)
pub type Value = number(Measure) | word(Text)

// How the lessor compares two values of one specification.
pub type Scale =
  | at_least         // a number where more is better, such as memory
  | at_most          // a number where less is better, such as weight
  | same             // a word with no better or worse, such as a keyboard layout
  | ranked(Ranking)  // a word from this list, such as a processor

// Words from worst to best. One that came twice, in any spelling, would be both worse and better
// than those between.
pub type Ranking = List<Text> where is_order(it), "can't rank a word twice"

fn is_order(words: [Text]) -> Bool {
  claim result == words.all_distinct(word => spelling.of_word(word))

  var seen = Set<Text>()
  for at, word in words {
    invariant every key in seen {
      any earlier in 0..at { spelling.of_word(words[earlier]) == key }
    }

    if not seen.add(spelling.of_word(word)) { return false }
  }

  true
}

// Both are keyed by the specification's name.
pub type Specs = Map<Text, Value>
pub type Scales = Map<Text, Scale>

// Whether the value is one that this scale can compare.
pub fn Scale.has(self, value: Value) -> Bool {
  match self {
    :at_least | :at_most => value is :number(_)
    :same => value is :word(_)
    :ranked(words) => value is :word(word) and words.has(word)
  }
}

pub fn Scale.is_as_good(self, offered: Value, wanted: Value) -> Bool {
  // An equal value always passes, and one that can't be compared never does.
  claim if offered == wanted and @has(wanted) { result }
  claim if result { @has(offered) and @has(wanted) }

  claim if offered is :number(have) and wanted is :number(want) {
    result == ((self is :at_least and have >= want) or (self is :at_most and have <= want))
  }

  claim if self is :same and result { offered == wanted }

  // A ranked word passes unless it's listed before the wanted one, wherever either is listed.
  claim if self is :ranked(words) and offered is :word(have) and wanted is :word(want) {
    every rank, word in words {
      every needed, other in words {
        if word == have and other == want { result == (rank >= needed) }
      }
    }
  }

  match (self, offered, wanted) {
    (:at_least, :number(have), :number(want)) => have >= want
    (:at_most, :number(have), :number(want)) => have <= want
    (:same, :word(have), :word(want)) => have == want
    (:ranked(words), :word(have), :word(want)) =>
      words.find(have) is some(rank) and words.find(want) is some(needed) and rank >= needed
    else => false
  }
}

// What a Fleet asks of the specifications of each line, machine and need.
pub spec fn are_usable(scales: Scales, values: Specs) -> Bool {
  are_comparable(scales, values) and has_no_negatives(values) and has_no_blank_words(scales, values)
}

spec fn are_comparable(scales: Scales, values: Specs) -> Bool {
  every name, value in values { scales.get(name) is some(scale) and scale.has(value) }
}

pub spec fn has_no_negatives(values: Specs) -> Bool {
  every _, value in values {
    if value is :number(number) { number >= 0 }
  }
}

spec fn has_no_blank_words(scales: Scales, values: Specs) -> Bool {
  every name, value in values {
    if scales.get(name) is some(:same) and value is :word(word) { not spelling.looks_blank(word) }
  }
}

// What's wrong with the specification of this name.
pub type SpecFault =
  | unknown(name: Text)
  | off_scale(name: Text)
  | negative(name: Text)
  | blank(name: Text)

SpecFault is Shown {
  fn text(self) -> Text {
    match self {
      :unknown(name) => "the terms don't say how to compare {name}"
      :off_scale(name) => "its {name} isn't a value that the terms can compare"
      :negative(name) => "its {name} can't be negative"
      :blank(name) => "its {name} can't be blank"
    }
  }
}

pub fn first_fault(scales: Scales, values: Specs) -> SpecFault? {
  claim (result is none) == are_usable(scales, values)

  for name, value in values {
    scale = scales.get(name) else return :unknown(name)
    if not scale.has(value) { return :off_scale(name) }
    if value is :number(number) and number < 0 { return :negative(name) }
    if scale is :same and value is :word(word) and spelling.looks_blank(word) {
      return :blank(name)
    }
  }

  none
}

// Every specification that's wanted is known of the machine, and is at least as good.
pub spec fn meets(scales: Scales, offered: Specs, wanted: Specs) -> Bool {
  every name, want in wanted {
    scales.get(name) is some(scale)
      and offered.get(name) is some(have)
      and scale.is_as_good(have, want)
  }
}

// Names a specification in which the offer falls short, or is unknown.
pub fn shortfall(scales: Scales, offered: Specs, wanted: Specs) -> Text? {
  claim (result is none) == meets(scales, offered, wanted)

  for name, want in wanted {
    scale = scales.get(name) else return name
    have = offered.get(name) else return name
    if not scale.is_as_good(have, want) { return name }
  }

  none
}

// No specification that's known of the machine is worse than the one that's wanted.
pub spec fn meets_where_known(scales: Scales, offered: Specs, wanted: Specs) -> Bool {
  every name, want in wanted {
    if offered.get(name) is some(have) {
      scales.get(name) is some(scale) and scale.is_as_good(have, want)
    }
  }
}

// Names a specification in which the offer is known to fall short.
pub fn known_shortfall(scales: Scales, offered: Specs, wanted: Specs) -> Text? {
  claim (result is none) == meets_where_known(scales, offered, wanted)

  for name, want in wanted {
    have = offered.get(name) else continue
    scale = scales.get(name) else return name
    if not scale.is_as_good(have, want) { return name }
  }

  none
}

// Numbers the different sets of specifications that it's shown, so that a batch of like lines is
// compared with a machine only once.
pub type Kinds { numbers: Map<List<(Text, Value)>, Size>, wanted: List<Specs> }

pub fn Kinds.new() -> Kinds { Kinds { numbers: Map(), wanted: [] } }

pub fn Kinds.count(self) -> Size { @wanted.size }

pub fn Kinds.kind_of(edit self, wanted: Specs) -> Size {
  kind = @numbers.get_or_insert(wanted.map((name, value) => (name, value)), @wanted.size)
  if kind == @wanted.size { @wanted.push(wanted) }
  kind
}

// The kinds that this offer meets, in order.
pub fn Kinds.met_by(self, scales: Scales, offered: Specs) -> List<Size> {
  var met = List<Size>()
  for kind, wanted in @wanted {
    if shortfall(scales, offered, wanted) is none { met.push(kind) }
  }

  met
}

// Gives each `same` word its one spelling, so that words can then be compared with `==`. They're
// compared far more often than they're given.
//
// Records from a file come through here twice. The readers spell them because a caller may compare
// what they return, and the Fleet does because any of its records may have been built in code.
import ./records { Line, Machine, Need }
import ./specs { Scales, Specs, Value }
import ./spelling { Speller }

pub fn respell_lines(scales: Scales, edit lines: List<Line>) {
  claim holds_lines(scales, old lines, lines)

  var speller = Speller.new()
  for edit line in lines { respell(scales, edit line.specs, edit speller) }
}

pub fn respell_machines(scales: Scales, edit machines: List<Machine>) {
  claim holds_machines(scales, old machines, machines)

  var speller = Speller.new()
  for edit machine in machines { respell(scales, edit machine.specs, edit speller) }
}

pub fn respell_needs(scales: Scales, edit needs: List<Need>) {
  claim holds_needs(scales, old needs, needs)

  var speller = Speller.new()
  for edit need in needs { respell(scales, edit need.specs, edit speller) }
}

// The records that are held are those that were given, but for the spelling of their `same` words.
pub spec fn holds_lines(scales: Scales, given: [Line], held: [Line]) -> Bool {
  held.size == given.size and every at, line in held {
    identical(line, Line { ..given[at], specs: line.specs })
      and is_respelled(scales, given[at].specs, line.specs)
  }
}

pub spec fn holds_machines(scales: Scales, given: [Machine], held: [Machine]) -> Bool {
  held.size == given.size and every at, machine in held {
    identical(machine, Machine { ..given[at], specs: machine.specs })
      and is_respelled(scales, given[at].specs, machine.specs)
  }
}

pub spec fn holds_needs(scales: Scales, given: [Need], held: [Need]) -> Bool {
  held.size == given.size and every at, need in held {
    identical(need, Need { ..given[at], specs: need.specs })
      and is_respelled(scales, given[at].specs, need.specs)
  }
}

spec fn is_respelled(scales: Scales, typed: Specs, values: Specs) -> Bool {
  identical(values.keys(), typed.keys()) and every name, held in values {
    typed.get(name) is some(value) and is_spelling_of(scales, name, value, held)
  }
}

spec fn is_spelling_of(scales: Scales, name: Text, typed: Value, held: Value) -> Bool {
  if scales.get(name) is some(:same) and typed is :word(word) {
    held is :word(spelled) and spelled == spelling.of_word(word)
  } else {
    held == typed
  }
}

fn respell(scales: Scales, edit values: Specs, edit speller: Speller) {
  claim is_respelled(scales, old values, values)

  for name, scale in scales {
    invariant identical(values.keys(), (old values).keys())
    invariant every other, held in values {
      (old values).get(other) is some(typed)
        and if _rest.has(other) {
          held == typed
        } else {
          is_spelling_of(scales, other, typed, held)
        }
    }

    if scale is :same and edit values.get(name) is some(:word(word)) {
      word = speller.of_word(word)
    }
  }
}

import ./samples
import ./typing { Pair }

const sample = """
  \{
    "specs": \{"ram": "at_least", "cpu": \{"ranked": ["i5", "i7"]}},
    "early_return": \{"rent_percent": 62.5, "fee": 20},
    "buyout": \{"rent_percent": 90},
    "substitutes": \{"accepted": "owned"},
    "damage": \{"charges": \{"dent": 39.99}, "refused": ["liquid"]}
  }
  """

test "terms are read, with their defaults" {
  terms = read_json(sample)
  expect terms.specs.get("ram") == :at_least and terms.specs.get("cpu") == :ranked(["i5", "i7"])
  expect terms.early_return == Closing { rent_percent: 62.5, fee: 20 }
  expect terms.buyout == Closing { rent_percent: 90, fee: 0 }
  expect terms.substitutes == Substitutes { accepted: :owned, fee: 0, may_be_damaged: true }
  expect terms.damage.charges.get("dent") == 39.99 and terms.damage.refused == ["liquid"]
  expect terms.lost_may_stay_rented
}

test "a misspelled name or a number out of range is refused" {
  (right, wrong) = each((`"fee"`, `"fees"`), ("90", "101"), ("20", "-20"), ("39.99", "39.999"))
  expect read_json(sample.replace(right, wrong)) fails json.Error { .. }
}

test "a ranked list that repeats a word is refused" {
  repeating = each(`["i7", "i3", "i5", "i7"]`, `["i5", "i5"]`, `["i3", "i5", "i7", "i5", "i9"]`)
  expect read_json(sample.replace(`["i5", "i7"]`, repeating)) fails json.Error { .. }
}

test "a kind of damage may be both priced and refused, but only in one spelling" {
  expect read_json(sample.replace("liquid", "dent")).damage.refused == ["dent"]

  again = each("Dent", " dent", "de\u{200b}nt")
  expect read_json(sample.replace("liquid", again)) fails json.Error { .. }
  expect read_json(sample.replace("39.99", "39.99, \"{again}\": 0")) fails json.Error { .. }
}

fn accepts_terms(ranked: List<Text>, refused: List<Text>) -> Bool {
  var usual = samples.usual_terms()
  usual.specs["cpu"] = :ranked(["RANKED"])
  source = json.encode(usual)
    .replace(`["RANKED"]`, json.encode(ranked))
    .replace(`["liquid"]`, json.encode(refused))
  _ = read_json(source) catch _ { return false }
  true
}

test "two ranked words clash, as two kinds of damage do, just when they read the same" (seed: u64) {
  Pair { first, second, read_the_same } = typing.random_pair(seed)
  words: List<Text> = [first, "between", second]
  expect accepts_terms(ranked: words, refused: []) == not read_the_same
  expect accepts_terms(ranked: [], refused: words) == (not read_the_same or first == second)
}

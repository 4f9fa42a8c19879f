const scales: Scales = Map.of_pairs([
  ("ram", Scale.at_least),
  ("weight", Scale.at_most),
  ("keyboard", Scale.same),
  ("cpu", Scale.ranked(["pentium", "i5", "i7"])),
])

fn original() -> Specs {
  Map.of_pairs([
    ("ram", Value.number(16)),
    ("weight", Value.number(1.4)),
    ("keyboard", Value.word("us")),
    ("cpu", Value.word("i5")),
  ])
}

fn shortfall_with(name: Str, value: Value) -> Text? {
  var offered = original()
  offered[name] = value
  shortfall(scales, offered, original())
}

test "an equal or better machine passes" {
  expect shortfall(scales, original(), original()) is none
  expect shortfall_with("ram", :number(32)) is none
  expect shortfall_with("weight", :number(1.39)) is none
  expect shortfall_with("cpu", :word("i7")) is none
}

test "one worse specification is enough to fail" {
  expect shortfall_with("ram", :number(15.9999)) == "ram"
  expect shortfall_with("weight", :number(1.41)) == "weight"
  expect shortfall_with("keyboard", :word("uk")) == "keyboard"
  expect shortfall_with("cpu", :word("pentium")) == "cpu"
}

test "what's unknown doesn't pass" {
  expect shortfall(scales, Map(), original()) == "ram"
  expect shortfall(Map(), original(), original()) == "ram"
  expect shortfall_with("cpu", :word("m3")) == "cpu"
  expect shortfall_with("ram", :word("plenty")) == "ram"
}

test "what the lease doesn't name doesn't matter" {
  expect shortfall(scales, original(), Map()) is none
}

test "a ranking has each word once" {
  expect Ranking.of(["i7", "i3", "i5", "i7"]) is none
  expect Ranking.of(["I7", "i3", "i5", "i7"]) is none
  expect Ranking.of(["i3", "i5", "i7"]) is not none and Ranking.of([]) is not none
}

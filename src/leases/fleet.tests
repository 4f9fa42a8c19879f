import ./samples { fleet_of, line, owned }

test "a specification that the terms can't compare is refused" {
  gpu: Specs = Map.of_pairs([("gpu", specs.Value.number(1))])
  vague: Specs = Map.of_pairs([("ram", specs.Value.word("plenty"))])
  expect fleet_of([Line { ..line("A"), specs: gpu }], []) fails :unknown_spec("A", "gpu")
  expect fleet_of([], [Machine { ..owned("A"), specs: vague }]) fails :off_scale("A", "ram")
}

test "a negative specification is refused on either scale, on a line or a machine" {
  name = each("ram", "weight")
  var values = Specs()
  values[name] = :number(-0.0001)
  refusal = Problem.negative_spec("A", name)
  expect fleet_of([Line { ..line("A"), specs: values }], []) fails e and e == refusal
  expect fleet_of([], [Machine { ..owned("A"), specs: values }]) fails e and e == refusal
}

test "more machines can't be kept than work" {
  machines: List<Machine> = [owned("A"), Machine { ..owned("B"), status: :broken }]
  expect fleet_of([], machines, needed: 1).needed == 1
  expect fleet_of([], machines, needed: 2) fails :too_few_working(1, 2)
}

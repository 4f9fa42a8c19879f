import ./samples { fleet_of, leased, line, owned, today, usual_terms }

test "lines and machines are linked by serial" {
  fleet = fleet_of([line("LOST"), line("A")], [leased("A"), owned("OURS")])
  expect fleet.original_of(0) is none and fleet.original_of(1) == 0
  expect fleet.line_of(0) == 1 and fleet.line_of(1) is none
}

test "a repeated serial is refused" {
  expect fleet_of([line("A"), line("A")], []) fails :repeated_line("A")
  expect fleet_of([], [owned("A"), owned("A")]) fails :repeated_machine("A")
}

test "a mistyped serial isn't taken for a loss" {
  expect fleet_of([line("A10")], [leased("A1O")]) fails :not_on_schedule("A1O")
  expect fleet_of([line("A")], [owned("A")]) fails :owned_but_on_schedule("A")
}

test "a specification that the terms can't compare is refused" {
  gpu: Specs = Map.of_pairs([("gpu", specs.Value.number(1))])
  vague: Specs = Map.of_pairs([("ram", specs.Value.word("plenty"))])
  expect fleet_of([Line { ..line("A"), specs: gpu }], []) fails :unknown_spec("A", "gpu")
  expect fleet_of([], [Machine { ..owned("A"), specs: vague }]) fails :off_scale("A", "ram")
}

test "a negative specification is refused on either scale, on a line or a machine" {
  name = each("ram", "weight")
  var values = Specs()
  values[name] = :number(-0.0001)
  refusal = Problem.negative_spec("A", name)
  expect fleet_of([Line { ..line("A"), specs: values }], []) fails e and e == refusal
  expect fleet_of([], [Machine { ..owned("A"), specs: values }]) fails e and e == refusal
}

test "damage is charged each time that it's listed, and has to be in the terms" {
  battered = Machine { ..owned("A"), damage: ["dent", "screen", "dent"] }
  expect fleet_of([], [battered]).damage_charge(0) == 330
  expect fleet_of([], [Machine { ..battered, damage: ["fire"] }]) fails :unknown_damage("A", "fire")

  var steep = usual_terms()
  steep.damage.charges["dent"] = 10_000_000_000
  expect Fleet.new(steep, [], [battered], today()) fails :damage_too_costly("A")
}

test "more machines can't be kept than work" {
  machines: List<Machine> = [owned("A"), Machine { ..owned("B"), status: :broken }]
  expect fleet_of([], machines, needed: 1).needed == 1
  expect fleet_of([], machines, needed: 2) fails :too_few_working(1, 2)
}

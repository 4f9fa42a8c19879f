import ../model
import ../records { Machine, Need }
import ../samples { day, fleet_of, leased, line, owned, ram, today }
import ../specs { SpecFault }

fn need(name: Str, count: Size = 0, gigabytes: u8 = 0) -> Need {
  Need { name, count, specs: ram(gigabytes) }
}

fn refusal_of(needs: List<Need>) -> Text {
  machines: List<Machine> = [
    owned("A"),
    Machine { ..owned("B"), specs: ram(32) },
    Machine { ..owned("C"), specs: ram(8) },
  ]
  _ = fleet_of([], machines).with_needs(needs) catch problem { return "{problem}" }
  ""
}

test "a machine suits a need if it works and is good enough, with a blank as leased" {
  machines: List<Machine> = [
    Machine { ..leased("BLANK"), specs: Map(), status: :in_use },
    Machine { ..leased("STRIPPED"), specs: ram(8) },
    Machine { ..owned("UNKNOWN"), specs: Map() },
    Machine { ..owned("BROKEN"), status: :broken },
  ]
  needs: List<Need> = [
    Need { name: "any", count: 1 },
    need("small", gigabytes: 8),
    need("as leased", gigabytes: 16),
    need("big", gigabytes: 32),
    Need { name: "light", count: 1, specs: Map.of_pairs([("weight", specs.Value.number(9))]) },
  ]
  fleet = fleet_of([line("BLANK"), line("STRIPPED")], machines)
  expect List.filled_by(4, at => fleet.suited(at, needs)) == [[0, 1, 2], [0, 1], [0], []]
}

test "a need's name is matched as a serial is" {
  empty = fleet_of([], [])
  again = each("a b", "A B", " a\u{a0} \u{200b}b")
  expect empty.with_needs([need("a b"), need(again)]) fails :repeated_need(name) and name == again
  expect empty.with_needs([need(each("", " \u{200b}"))]) fails :blank_need
  expect empty.with_needs([need("a b"), need("ab")]).needs.size == 2
}

test "a need can't be over, or ask for what a schedule couldn't" {
  empty = fleet_of([], [])
  expect empty.with_needs([Need { ..need("n"), until: today() }]).needs.size == 1
  expect empty.with_needs([Need { ..need("n"), until: day("2027-01-14") }]) fails :past_need("n")

  (name, value, fault) = each(
    ("gpu", specs.Value.number(1), SpecFault.unknown("gpu")),
    ("ram", specs.Value.word("plenty"), SpecFault.off_scale("ram")),
    ("ram", specs.Value.number(-1), SpecFault.negative("ram")),
  )
  var odd = need("n")
  odd.specs[name] = value
  expect empty.with_needs([odd]) fails e and e == :bad_need_spec("n", fault)
}

test "a shortage names just the needs that could go short" {
  expect refusal_of([need("any", 1), need("x", 1, 16), need("y", 1, 32)]) == ""
  expect refusal_of([need("any", 1), need("y", 2, 32)]) == "y takes 2 machines and only 1 suits"
  expect refusal_of([need("x", 1, 16), need("idle"), need("y", 1, 32), need("z", 1, 16)])
    == "x, y and z take 3 machines and only 2 suit"
}

test "counts that are too large to add up are a shortage" {
  huge = List.filled_by(200, at => need("n{at}", 1 << 56))
  expect refusal_of(huge) == "n0 takes 72057594037927936 machines and only 3 suit"
}

test "needs are refused just when the model can't meet them, naming some that could go short" {
  var groups = 0
  for seed in 0..2000 {
    world = model.random_world_with_needs(u64(seed), most_lines: 6)
    if world.fleet() fails :too_few_suit(names, wanted, suitable) {
      group = names.filter_map(name => name.to_int())
      expect wanted > suitable and (wanted, suitable) == world.wanted_and_suitable(group)
      expect group.all(at => world.could_go_short(at))
      groups += Int(group.size > 1)
    } else {
      expect world.fleet().are_needs_given and not world.full_keepings().is_empty()
    }
  }

  expect groups >= 100
}

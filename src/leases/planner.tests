import ./model
import ./records { Line, Machine, Need }
import ./samples { day, fleet_of, leased, line, owned, ram, today }
import ./specs { Measure, Specs }
import ./spelling { Serial }

fn cheapest_outcomes(batch: Fleet) -> List<Outcome> { cheapest(batch).outcomes }

fn in_use() -> Machine { Machine { ..owned("USED"), status: :in_use } }

test "the dearest leases are closed, down to the number that's needed" {
  lines: List<Line> = [line("A"), Line { ..line("B"), rent: 50 }, Line { ..line("C"), rent: 40 }]
  batch = fleet_of(lines, [leased("A"), leased("B"), leased("C")], needed: 1)
  expect cheapest_outcomes(batch) == [:rented, :returned(1), :returned(2)]
}

test "a spare stays if returning it costs as much as its rent" {
  expect cheapest_outcomes(fleet_of([Line { ..line("A"), rent: 4 }], [leased("A")])) == [:rented]
}

test "renting wins a tie with buying" {
  tied = fleet_of([Line { ..line("LOST"), rent: 10 }], [])
  expect pricing.run_out_cost(tied, 0) == 300 and pricing.buyout_cost(tied, 0) == 300
  expect cheapest_outcomes(tied) == [:rented]
}

test "a machine is bought if that's cheaper than its damage" {
  cracked = Machine { ..leased("A"), damage: ["screen", "screen"] }
  expect cheapest_outcomes(fleet_of([line("A")], [cracked])) == [:bought_out]
}

test "a broken machine goes back even when every working one is needed" {
  machines: List<Machine> = [leased("A"), Machine { ..leased("B"), status: :broken }]
  expect cheapest_outcomes(fleet_of([line("A"), line("B")], machines, needed: 1))
    == [:rented, :returned(1)]
}

test "a lost line takes the cheapest machine that's good enough" {
  machines: List<Machine> = [
    Machine { ..owned("SMALL"), specs: ram(8) },
    Machine { ..owned("DEAR"), value: 200 },
    Machine { ..owned("CHEAP"), value: 100, specs: ram(32) },
  ]
  expect cheapest_outcomes(fleet_of([line("LOST")], machines)) == [:returned(2)]
}

fn ram_and_weight(gigabytes: u8, kilograms: u8) -> Specs {
  var values = ram(gigabytes)
  values["weight"] = :number(Measure(kilograms))
  values
}

test "machines that are better in different ways each take the line that they meet" {
  lines: List<Line> = [
    Line { ..line("ANY"), specs: Map(), residual: 900 },
    Line { ..line("LIGHT"), specs: ram_and_weight(8, 1) },
    Line { ..line("BIG"), specs: ram(32) },
    Line { ..line("BOTH"), specs: ram_and_weight(32, 1), residual: 900 },
  ]
  machines: List<Machine> = [
    Machine { ..owned("HEAVY"), specs: ram_and_weight(32, 2) },
    Machine { ..owned("SMALL"), specs: ram_and_weight(8, 1) },
    Machine { ..owned("UNKNOWN"), specs: Map(), value: 100 },
  ]
  expect cheapest_outcomes(fleet_of(lines, machines))
    == [:returned(2), :returned(1), :returned(0), :bought_out]
}

test "lines aren't alike because different specifications have the same number" {
  weight: Specs = Map.of_pairs([("weight", specs.Value.number(16))])
  lines: List<Line> = [Line { ..line("X"), specs: weight }, line("Y")]
  expect cheapest_outcomes(fleet_of(lines, [owned("OURS")])) == [:bought_out, :returned(0)]
}

test "a leased machine that stands in is bought out of its own line" {
  lines: List<Line> = [Line { ..line("LOST"), residual: 900 }, line("A")]
  expect cheapest_outcomes(fleet_of(lines, [leased("A")])) == [:returned(0), :bought_out]
}

test "a machine that's needed after its lease has ended is bought" {
  batch = fleet_of([Line { ..line("A"), ends: today() }], [leased("A")], needed: 1)
  expect cheapest_outcomes(batch) == [:bought_out]
}

test "a broken machine isn't given away for no saving" {
  lines: List<Line> = [Line { ..line("X"), residual: 900 }, Line { ..line("Y"), specs: ram(32) }]
  machines: List<Machine> = [
    Machine { ..owned("GOOD"), specs: ram(32) },
    Machine { ..owned("BROKEN"), status: :broken, damage: ["dent"], value: 255 },
  ]

  // Sending BROKEN for X would free GOOD for Y, which saves just BROKEN's value and its dent.
  expect cheapest_outcomes(fleet_of(lines, machines)) == [:returned(0), :bought_out]
}

fn one_until(last_day: Str) -> Need {
  Need { name: "until {last_day}", count: 1, until: day(last_day) }
}

test "a machine is bought only for a need that goes past its lease's last day" {
  batch = fleet_of([line("A")], [leased("A")])
  expect cheapest_outcomes(batch.with_needs([one_until("2027-11-15")])) == [:rented]
  expect cheapest_outcomes(batch.with_needs([one_until("2027-11-16")])) == [:bought_out]
}

test "renting and then buying wins a tie with buying now" {
  batch = fleet_of([Line { ..line("A"), rent: 10 }], [leased("A")])
  expect cheapest_outcomes(batch.with_needs([one_until("9999-12-31")])) == [:rented]
}

test "the longer need gets the longer lease, whichever comes first" {
  lines: List<Line> = [Line { ..line("LONG"), ends: day("2029-01-01") }, line("SHORT")]
  batch = fleet_of(lines, [leased("LONG"), leased("SHORT")])
  (brief, long) = (one_until("2027-02-01"), one_until("2028-02-01"))
  expect cheapest(batch.with_needs([brief, long])).kept.has(Keeping { need: 1, machine: 0 })
  expect cheapest(batch.with_needs([long, brief])).kept.has(Keeping { need: 0, machine: 0 })
}

test "the two solvers pair substitutes with like lines in different orders" {
  machines: List<Machine> = [Machine { ..owned("DEAR"), value: 100 }, owned("CHEAP"), in_use()]
  batch = fleet_of([line("X"), line("Y")], machines)
  expect cheapest_outcomes(batch) == [:returned(1), :returned(0)]
  expect cheapest_outcomes(batch.with_needs([Need { name: "any", count: 1 }]))
    == [:returned(0), :returned(1)]
}

test "a retired lease's lines close, though renting them is cheaper" {
  cheap = Line { ..line("LOST"), rent: 1 }
  lines: List<Line> = [
    cheap,
    Line { ..cheap, serial: "A" },
    Line { ..cheap, serial: "B", lease: "M" },
  ]
  batch = fleet_of(lines, [Machine { ..leased("A"), status: :in_use }])
  expect cheapest_outcomes(batch) == [:rented, :rented, :rented]
  expect cheapest_outcomes(batch.with_retired(["L"])) == [:bought_out, :bought_out, :rented]
}

test "a retired machine that's refused on its own line stands in, as it's bought anyway" {
  lines: List<Line> = [
    Line { ..line("LOST"), lease: "M" },
    Line { ..line("A"), specs: ram(32), rent: 1 },
  ]
  batch = fleet_of(lines, [leased("A"), Machine { ..owned("OURS"), value: 1 }])
  expect cheapest_outcomes(batch) == [:returned(1), :rented]
  expect cheapest_outcomes(batch.with_retired(["L"])) == [:returned(0), :bought_out]
}

// Returning it costs 670, and buying it 480.
fn cracked(serial: Serial) -> Machine { Machine { ..leased(serial), damage: ["screen", "screen"] } }

// A need for any one machine has the plan found by the other solver.
fn retiring(batch: Fleet) -> Fleet {
  batch.with_retired(["L"]).with_needs([Need { name: "any", count: each(0, 1) }])
}

test "a retired machine goes back on its own line, though buying it or standing in is cheaper" {
  lines: List<Line> = [line("A"), line("B"), Line { ..line("LOST"), residual: 9000 }]
  batch = fleet_of(lines, [leased("A"), Machine { ..cracked("B"), status: :broken }, in_use()])
  expect cheapest_outcomes(batch) == [:bought_out, :bought_out, :returned(0)]
  expect cheapest_outcomes(retiring(batch)) == [:returned(0), :returned(1), :bought_out]
}

test "a retired machine goes back even for just what it costs to buy" {
  batch = fleet_of([line("A")], [Machine { ..leased("A"), value: 310 }, in_use()])
  expect pricing.return_cost(batch, 0, 0) == pricing.buyout_cost(batch, 0)
  expect cheapest_outcomes(retiring(batch)) == [:returned(0)]
}

test "where few machines may go, the retired go first, and the dearest to return stays" {
  lines: List<Line> = [Line { ..line("OTHER"), lease: "M", rent: 100 }, line("A"), line("B")]
  machines: List<Machine> = [leased("OTHER"), cracked("A"), leased("B")]
  expect cheapest_outcomes(retiring(fleet_of(lines, machines, needed: 1)))
    == [:rented, :returned(1), :returned(2)]
  expect cheapest_outcomes(retiring(fleet_of(lines, machines, needed: 2)))
    == [:rented, :bought_out, :returned(2)]
  expect cheapest_outcomes(retiring(fleet_of(lines, machines, needed: 3)))
    == [:rented, :bought_out, :bought_out]
}

test "a retired machine is kept for a need only if no other will do, whatever that costs" {
  most: Money = 10_000_000_000
  dear = Line { ..line("DEAR"), lease: "M", rent: most, residual: most, ends: day("9999-12-30") }
  batch = fleet_of([line("A"), dear], [cracked("A"), leased("DEAR")]).with_retired(["L"])
  need = one_until("9999-12-31")
  expect cheapest_outcomes(batch.with_needs([need])) == [:returned(0), :bought_out]
  expect cheapest_outcomes(batch.with_needs([Need { ..need, count: 2 }]))
    == [:bought_out, :bought_out]
}

test "an empty schedule has an empty plan" {
  expect cheapest_outcomes(fleet_of([], [owned("A")])) == []
}

test "no plan is cheaper, by a search of them all" {
  for seed in 0..2000 {
    world = model.random_world(u64(seed))
    expect world.cost(cheapest_outcomes(world.fleet())) == world.least_cost()
  }
}

test "the model's two searches agree" {
  for seed in 0..500 {
    world = model.random_world(u64(seed), most_lines: 6)
    expect world.least_cost_by_merging() == world.least_cost()
  }
}

test "no plan is cheaper for up to 12 lines" {
  var with_three_substitutes = 0
  for seed in 0..2000 {
    world = model.random_world(u64(seed), most_lines: 12)
    batch = world.fleet()
    outcomes = cheapest_outcomes(batch)
    expect world.cost(outcomes) is some(cost) and world.least_cost_by_merging() == cost

    substitutes = batch.lost_lines().count(lost => outcomes[lost] is :returned(_))
    with_three_substitutes += Int(substitutes >= 3)
  }

  // The test would show little if machines seldom competed for the lost lines.
  expect with_three_substitutes >= 100
}

test "no plan that meets the needs is cheaper, or as cheap with fewer machines shipped" {
  has_ties = each(false, true)
  var contested = 0
  for seed in 0..2000 {
    drawn = model.random_world_with_needs(u64(seed), most_lines: 9)
    world = if has_ties { drawn.with_ties() } else { drawn }
    least = world.least_cost_for_needs() else continue
    batch = world.fleet()
    chosen = cheapest(batch)
    expect world.plan_cost(chosen) == least

    // Renting wins a tie with buying, unless the line's machine stands in for another.
    priced = world.keeping(chosen.kept)
    for at, outcome in chosen.outcomes {
      stands_in = batch.original_of(at) is some(own) and chosen.outcomes.has(:returned(own))
      if outcome is :bought_out
          and not stands_in
          and priced.line_cost(at, :rented) is some(renting) {
        expect priced.line_cost(at, :bought_out) is some(buying) and buying < renting
      }
    }

    has_substitute = batch.lost_lines().any(lost => chosen.outcomes[lost] is :returned(_))
    contested += Int(has_substitute and chosen.kept.size >= 2)
  }

  // The test would show little if needs seldom competed with lost lines.
  expect contested >= 100
}

test "no plan returns more retired machines, or as many for less, or with fewer shipped" {
  (has_needs, has_ties) = (each(false, true), each(false, true))
  var contested = 0
  for seed in 0..1500 {
    drawn = if has_needs {
      model.random_world_with_needs(u64(seed), most_lines: 9)
    } else {
      model.random_world(u64(seed), most_lines: 12)
    }

    world = (if has_ties { drawn.with_ties() } else { drawn }).with_retired(u64(seed))
    least = world.least_cost_for_needs() else continue
    batch = world.fleet()
    chosen = cheapest(batch)
    expect world.plan_cost(chosen) == least

    var held_back = 0, sent_back = 0
    for at, outcome in chosen.outcomes {
      held_back += Int(world.holds_back(at, outcome))
      sent_back += Int(outcome is :returned(_) and world.holds_back(at, :bought_out))
    }

    contested += Int(held_back > 0 and sent_back > 0)
  }

  // The test would show little if there were seldom a choice of which retired machines stay.
  expect contested >= 50
}

import ./model
import ./plan { Keeping }
import ./records { Line, Machine, Need }
import ./samples { day, fleet_of, leased, line, owned, today, usual_terms }

test "the papers for a leased machine that stands in for a lost one" {
  lines: List<Line> = [Line { ..line("LOST"), residual: 900 }, line("A"), line("B")]
  batch = fleet_of(lines, [Machine { ..leased("A"), damage: ["dent"] }, leased("B")], needed: 1)
  papers = settle(batch, Plan { outcomes: [:returned(0), :bought_out, :rented] })

  expect papers.packing_list
    == [Parcel { machine: "A", lease: "L", closes: "LOST", damage: ["dent"] }]
  expect papers.lines.map(entry => entry.state) == [:returned, :bought_out, :rented]
  expect papers.lines.map(entry => entry.is_lost) == [true, false, false]
  expect papers.lines.map(entry => entry.charges) == [
    Charges { rent: 150, damage: 40, fees: 35 },
    Charges { rent: 270, residual: 200, fees: 10 },
    Charges {},
  ]
  expect papers.due_now == 705 and papers.rent_before == 90 and papers.rent_after == 30
  expect papers.date == today() and papers.working_machines_left == 1
}

test "a caller's choice of substitute is shipped and billed, though another is cheaper" {
  dented = Machine { ..owned("DENTED"), damage: ["screen", "dent"] }
  papers =
    settle(fleet_of([line("LOST")], [owned("CLEAN"), dented]), Plan { outcomes: [:returned(1)] })
  expect papers.packing_list
    == [Parcel { machine: "DENTED", lease: "L", closes: "LOST", damage: ["screen", "dent"] }]
  expect papers.lines[0].charges == Charges { rent: 150, damage: 290, fees: 35 }
}

test "a plan that breaks a rule gets no papers" {
  batch = fleet_of([line("LOST"), line("A")], [leased("A")])
  expect settle(batch, Plan { outcomes: [:returned(0), :returned(0)] }) fails Breach(
    :shipped_twice(0)
  )
}

test "a total that's too large is a failure" {
  lines = List.filled_by(200, at => Line {
    ..line(Serial("S{at}")),
    rent: 10_000_000_000,
    ends: day("9999-12-31"),
  })

  expect settle(fleet_of(lines, []), Plan {
    outcomes: List.filled(200, Outcome.bought_out),
  }) fails TooLarge {}
}

test "what's due, what's handed over and what's still to pay add up to the model's least cost" (
  seed: u64,
) {
  world = model.random_world(seed)
  batch = world.fleet()
  papers = settle_cheapest(batch)

  var cost = papers.due_now
  for at, entry in papers.lines {
    if entry.state is :rented { cost += pricing.run_out_cost(batch, at) }
  }

  for machine in batch.machines {
    if papers.packing_list.any(parcel => parcel.machine == machine.serial) { cost += machine.value }
  }

  expect cost.units == world.least_cost()
}

test "the lessor's terms hold even where breaking them would be cheaper" {
  wet = Machine { ..leased("A"), damage: ["liquid"] }
  expect settle_cheapest(fleet_of([line("A")], [wet])).packing_list == []

  var strict = usual_terms()
  strict.substitutes.accepted = :nothing
  strict.lost_may_stay_rented = false
  strict.buyout.fee = 1000
  papers = settle_cheapest(Fleet.new(strict, [line("LOST")], [owned("OURS")], today()))
  expect papers.packing_list == [] and papers.lines[0].state == :bought_out

  ended = fleet_of([Line { ..line("A"), ends: today() }], [leased("A")], needed: 1)
  expect settle_cheapest(ended).lines[0].state == :bought_out
}

test "kept machines are listed in order, and only one that's rented past its lease is to buy" {
  machines: List<Machine> = [leased("BRIEF"), owned("OURS"), leased("LATER"), leased("NOW")]
  batch = fleet_of([line("NOW"), line("LATER"), line("BRIEF")], machines).with_needs([
    Need { name: "long", count: 3, until: day("2027-11-16") },
    Need { name: "brief", count: 1, until: day("2027-11-15") },
  ])
  keepings = [(1, 0), (0, 3), (0, 1), (0, 2)].map(((need, machine)) => Keeping { need, machine })
  papers = settle(batch, Plan { outcomes: [:bought_out, :rented, :rented], kept: keepings })

  expect papers.kept is some(rows)
    and rows == [
      Kept { need: "long", machine: "OURS" },
      Kept { need: "long", machine: "LATER", buy_on: day("2027-11-15"), residual: 200 },
      Kept { need: "long", machine: "NOW" },
      Kept { need: "brief", machine: "BRIEF" },
    ]
  expect papers.due_now == 480 and papers.due_at_ends == 200 and papers.rent_after == 60
}

test "the papers have their parts for needs just when needs are given" {
  batch = fleet_of([], [])
  expect settle_cheapest(batch) is Settlement { kept: none, due_at_ends: none, .. }
  papers = settle_cheapest(batch.with_needs([]))
  expect papers.kept?.size == 0 and papers.due_at_ends == 0
}

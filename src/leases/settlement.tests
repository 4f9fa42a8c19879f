import ./fleet { Line, Machine }
import ./model
import ./samples { day, fleet_of, leased, line, owned, today, usual_terms }

test "the papers for a leased machine that stands in for a lost one" {
  lines: List<Line> = [Line { ..line("LOST"), residual: 900 }, line("A"), line("B")]
  batch = fleet_of(lines, [Machine { ..leased("A"), damage: ["dent"] }, leased("B")], needed: 1)
  papers = settle(batch, Plan { outcomes: [:returned(0), :bought_out, :rented] })

  expect papers.packing_list
    == [Parcel { machine: "A", lease: "L", closes: "LOST", damage: ["dent"] }]
  expect papers.lines.map(entry => entry.state) == [:returned, :bought_out, :rented]
  expect papers.lines.map(entry => entry.is_lost) == [true, false, false]
  expect papers.lines.map(entry => entry.charges) == [
    Charges { rent: 150, damage: 40, fees: 35 },
    Charges { rent: 270, residual: 200, fees: 10 },
    Charges {},
  ]
  expect papers.due_now == 705 and papers.rent_before == 90 and papers.rent_after == 30
  expect papers.date == today() and papers.working_machines_left == 1
}

test "a caller's choice of substitute is shipped and billed, though another is cheaper" {
  dented = Machine { ..owned("DENTED"), damage: ["screen", "dent"] }
  papers =
    settle(fleet_of([line("LOST")], [owned("CLEAN"), dented]), Plan { outcomes: [:returned(1)] })
  expect papers.packing_list
    == [Parcel { machine: "DENTED", lease: "L", closes: "LOST", damage: ["screen", "dent"] }]
  expect papers.lines[0].charges == Charges { rent: 150, damage: 290, fees: 35 }
}

test "a plan that breaks a rule gets no papers" {
  batch = fleet_of([line("LOST"), line("A")], [leased("A")])
  expect settle(batch, Plan { outcomes: [:returned(0), :returned(0)] }) fails Breach(
    :shipped_twice(0)
  )
}

test "a total that's too large is a failure" {
  lines = List.filled_by(200, at => Line {
    ..line(Serial("S{at}")),
    rent: 10_000_000_000,
    ends: day("9999-12-31"),
  })

  expect settle(fleet_of(lines, []), Plan {
    outcomes: List.filled(200, Outcome.bought_out),
  }) fails TooLarge {}
}

test "what's due, what's handed over and what's still to pay add up to the model's least cost" (
  seed: u64,
) {
  world = model.random_world(seed)
  batch = world.fleet()
  papers = settle_cheapest(batch)

  var cost = papers.due_now
  for at, entry in papers.lines {
    if entry.state is :rented { cost += pricing.renting_cost(batch, at) }
  }

  for machine in batch.machines {
    if papers.packing_list.any(parcel => parcel.machine == machine.serial) { cost += machine.value }
  }

  expect cost.units == world.least_cost()
}

test "the lessor's terms hold even where breaking them would be cheaper" {
  wet = Machine { ..leased("A"), damage: ["liquid"] }
  expect settle_cheapest(fleet_of([line("A")], [wet])).packing_list == []

  var strict = usual_terms()
  strict.substitutes.accepted = :nothing
  strict.lost_may_stay_rented = false
  strict.buyout.fee = 1000
  papers = settle_cheapest(Fleet.new(strict, [line("LOST")], [owned("OURS")], today()))
  expect papers.packing_list == [] and papers.lines[0].state == :bought_out

  ended = fleet_of([Line { ..line("A"), ends: today() }], [leased("A")], needed: 1)
  expect settle_cheapest(ended).lines[0].state == :bought_out
}

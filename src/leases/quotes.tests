import ./fleet { Line, Machine }
import ./model
import ./samples { fleet_of, leased, line, owned, ram }

test "machines are ranked for a lost line, and a leased one carries its buyout" {
  machines: List<Machine> = [
    Machine { ..owned("SMALL"), specs: ram(8) },
    leased("A"),
    Machine { ..owned("OURS"), value: 100 },
  ]
  expect for_machines(fleet_of([line("LOST"), line("A")], machines), 0) == [
    ReturnQuote { machine: 2, answer: :costs(285) },
    ReturnQuote { machine: 1, answer: :costs(365) },  // Buying A costs 180 more than renting it.
    ReturnQuote { machine: 0, answer: :refused(:falls_short("ram")) },
  ]
}

test "a lost line is quoted with the cheapest machine that the plan leaves" {
  machines: List<Machine> = [Machine { ..owned("DEAR"), value: 900 }, owned("CHEAP")]
  batch = fleet_of([line("X"), line("Y"), line("Z")], machines)
  expect for_lines(batch, [:rented, :rented, :rented]).all(quote => quote.returning?.machine == 1)

  quotes = for_lines(batch, [:rented, :returned(1), :returned(0)])
  expect quotes.map(quote => quote.line) == [1, 0, 2]
  expect quotes.map(quote => quote.closing()) == [185, 480, 480]
  expect quotes[1] == Quote { line: 0, renting: 500, buying: 480, returning: none }
}

test "quotes agree with the model" (seed: u64) {
  world = model.random_world(seed)
  batch = world.fleet()
  for quote in for_lines(batch, planner.cheapest(batch)) {
    expect quote.renting?.units == world.line_cost(quote.line, :rented)
    expect quote.buying.units == world.line_cost(quote.line, :bought_out)
    for offer in for_machines(batch, quote.line) {
      expected = world.line_cost(quote.line, :returned(offer.machine))
      if batch.line_of(offer.machine) is some(own) and own != quote.line {
        expect (offer.cost() is none) == (expected is none)
      } else {
        expect offer.cost()?.units == expected
      }
    }
  }
}

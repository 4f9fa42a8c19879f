import ./model
import ./planner
import ./records { Line, Machine }
import ./samples { fleet_of, leased, line, owned, ram }
import ./settlement

test "machines are ranked for a lost line, and a leased one carries its buyout" {
  machines: List<Machine> = [
    Machine { ..owned("SMALL"), specs: ram(8) },
    leased("A"),
    Machine { ..owned("OURS"), value: 100 },
  ]
  expect for_machines(fleet_of([line("LOST"), line("A")], machines), 0) == [
    ReturnQuote { machine: 2, answer: :costs(285) },
    ReturnQuote { machine: 1, answer: :costs(365) },  // Buying A costs 180 more than renting it.
    ReturnQuote { machine: 0, answer: :refused(:falls_short("ram")) },
  ]
}

test "a lost line is quoted with the cheapest machine that the plan leaves" {
  machines: List<Machine> = [Machine { ..owned("DEAR"), value: 900 }, owned("CHEAP")]
  batch = fleet_of([line("X"), line("Y"), line("Z")], machines)
  expect for_lines(batch, Plan { outcomes: [:rented, :rented, :rented] })
    .all(quote => quote.returning?.machine == 1)

  quotes = for_lines(batch, Plan { outcomes: [:rented, :returned(1), :returned(0)] })
  expect quotes.map(quote => quote.line) == [1, 0, 2]
  expect quotes.map(quote => quote.closing()) == [185, 480, 480]
  expect quotes[1] == Quote { line: 0, renting: 500, buying: 480, returning: none }
}

test "every machine's quote for every line agrees with the model" (seed: u64) {
  world = model.random_world(seed, most_lines: 12)
  batch = world.fleet()
  for at in 0..batch.lines.size {
    offers = for_machines(batch, at)
    expect offers.map(offer => offer.machine).sorted() == every_machine(batch)
    for offer in offers {
      expect offer.cost()?.units == world.quoted_return(at, offer.machine)
    }

    costs = offers.filter_map(offer => offer.cost())
    expect costs.is_sorted() and offers[costs.size..].all(offer => offer.cost() is none)
  }
}

// This goes by the cost of whole plans, and by no formula for a quote.
test "once the leases have ended, a substitute's price is all that sending it adds to a plan" {
  var leased_substitutes = 0
  for seed in 0..500 {
    world = model.random_world(u64(seed), most_lines: 8).at_last_end()
    batch = world.fleet()
    without_substitutes = List.filled_by(batch.lines.size, at => {
      original = batch.original_of(at) else return Outcome.bought_out
      returning = world.line_cost(at, :returned(original)) else return Outcome.bought_out
      if returning < batch.lines[at].residual.units { :returned(original) } else { :bought_out }
    })

    before = world.cost(without_substitutes) else panic("that plan keeps the rules")
    for lost in batch.lost_lines() {
      for offer in for_machines(batch, lost) {
        price = offer.cost() else continue
        var outcomes = copy without_substitutes
        outcomes[lost] = :returned(offer.machine)
        if batch.line_of(offer.machine) is some(own) {
          outcomes[own] = :bought_out
          leased_substitutes += 1
        }

        expect world.cost(outcomes) == before - batch.lines[lost].residual.units + price.units
      }
    }
  }

  expect leased_substitutes >= 100
}

test "every line's quote agrees with the model" (seed: u64) {
  world = model.random_world(seed, most_lines: 12)
  batch = world.fleet()
  outcomes = planner.cheapest(batch).outcomes
  unshipped = every_machine(batch).filter(machine => not outcomes.has(:returned(machine)))

  quotes = for_lines(batch, Plan { outcomes })
  expect quotes.map(quote => quote.line).sorted() == List.filled_by(outcomes.size, at => Size(at))

  var closings = List<Int>()
  for quote in quotes {
    at = quote.line
    expect quote.renting?.units == world.line_cost(at, :rented)
    expect quote.buying.units == world.line_cost(at, :bought_out)

    returning = quote.returning?.cost()?.units
    closings.push(min(quote.buying.units, returning else quote.buying.units))
    if quote.returning is some(offer) { expect returning == world.quoted_return(at, offer.machine) }

    if outcomes[at] is :returned(sent) {
      expect quote.returning?.machine == sent
    } else if batch.original_of(at) is some(original) {
      expect quote.returning?.machine == original
    } else {
      expect returning == unshipped.filter_map(spare => world.quoted_return(at, spare)).min()
      if quote.returning is some(offer) {
        expect returning is not none and unshipped.has(offer.machine)
      }
    }
  }

  expect closings.is_sorted()
}

test "needs change only the cost of renting a kept machine" {
  for seed in 0..500 {
    world = model.random_world_with_needs(u64(seed), most_lines: 8)
    if world.full_keepings().is_empty() { continue }
    batch = world.fleet()
    chosen = planner.cheapest(batch)
    without_needs = for_lines(batch.with_needs([]), Plan { outcomes: chosen.outcomes })
    for at, quote in for_lines(batch, chosen) {
      own = batch.original_of(quote.line)
      expect quote.kept_for == chosen.kept.first_where(keeping => keeping.machine == own)?.need
      expect quote.renting?.units == world.keeping(chosen.kept).line_cost(quote.line, :rented)
      expect quote
        == Quote { ..without_needs[at], renting: quote.renting, kept_for: quote.kept_for }
    }
  }
}

test "retiring takes away the price of renting, and changes no other quote" {
  for seed in 0..500 {
    world = model.random_world(u64(seed), most_lines: 8)
    retiring = world.with_retired(u64(seed))
    (before, batch) = (world.fleet(), retiring.fleet())
    chosen = planner.cheapest(batch)
    quoted_before = for_lines(before, chosen)
    for at, quote in for_lines(batch, chosen) {
      expect quote.renting?.units == retiring.line_cost(quote.line, :rented)
      expect quote == Quote { ..quoted_before[at], renting: quote.renting }
      expect for_machines(batch, at) == for_machines(before, at)
    }
  }
}

test "a plan with any one change is quoted, or refused with the reason that settle gives" (
  seed: u64,
) {
  world = model.random_world(seed)
  batch = world.fleet()
  cheapest = planner.cheapest(batch).outcomes
  var plans: List<List<Outcome>> = [cheapest[1..]]
  for choice in world.choices() + [Outcome.returned(batch.machines.size)] {
    plans.push(cheapest + [choice])
    for at in 0..cheapest.size { plans.push(cheapest[..at] + [choice] + cheapest[at + 1..]) }
  }

  for outcomes in plans {
    if settlement.settle(batch, Plan { outcomes }) fails Breach(breach) {
      expect for_lines(batch, Plan { outcomes }) fails reason and reason == breach
    } else {
      expect for_lines(batch, Plan { outcomes }).size == batch.lines.size
    }
  }
}

fn every_machine(batch: Fleet) -> List<Size> { List.filled_by(batch.machines.size, at => Size(at)) }

import ./model
import ./planner
import ./records { Line, Machine, Need }
import ./samples { fleet_of, leased, line, owned, ram, today }

// Lines 0 and 1 are lost. Machine 0 is leased on line 2, and machine 1 is broken and too small.
fn two_lost(needed: Size = 0) -> Fleet {
  small = Machine { ..owned("SMALL"), status: :broken, specs: ram(8) }
  fleet_of([line("X"), line("Y"), line("A")], [leased("A"), small], needed)
}

fn verify_outcomes(batch: Fleet, outcomes: [Outcome]) -> Size { verify(batch, Plan { outcomes }) }

test "a plan that keeps the rules passes" {
  expect verify_outcomes(two_lost(needed: 1), [:rented, :bought_out, :rented]) == 1
  expect verify_outcomes(two_lost(), [:rented, :rented, :returned(0)]) == 0
  expect verify_outcomes(two_lost(), [:returned(0), :rented, :bought_out]) == 0
  expect verify_outcomes(fleet_of([], []), []) == 0
}

test "each line needs just one outcome" {
  expect verify_outcomes(two_lost(), [:rented, :rented]) fails :wrong_size
  expect verify_outcomes(two_lost(), [:rented, :rented, :rented, :rented]) fails :wrong_size
}

test "no machine closes two lines" {
  expect verify_outcomes(two_lost(), [
    :returned(0),
    :returned(0),
    :bought_out,
  ]) fails :shipped_twice(0)
  expect verify_outcomes(two_lost(), [:returned(0), :rented, :returned(0)]) fails :shipped_twice(0)
}

test "a substitute has to exist, and to be good enough" {
  expect verify_outcomes(two_lost(), [:returned(2), :rented, :rented]) fails :no_such_machine(0)
  expect verify_outcomes(two_lost(), [:rented, :returned(1), :rented]) fails :refused(
    1,
    :falls_short("ram"),
  )
}

test "no rent is paid for a machine that was shipped, or a lease that has ended" {
  expect verify_outcomes(two_lost(), [:returned(0), :rented, :rented]) fails :rents_shipped_machine(
    2
  )
  expect verify_outcomes(fleet_of([Line { ..line("X"), ends: today() }], []), [
    :rented,
  ]) fails :must_close(0)
}

test "no rent is paid on a retired lease, though a spare may be bought and not returned" {
  batch = two_lost().with_retired(["L"])
  expect verify_outcomes(batch, [:bought_out, :rented, :returned(0)]) fails :must_close(1)
  expect verify_outcomes(batch, [:bought_out, :bought_out, :rented]) fails :must_close(2)
  expect verify_outcomes(batch, [:bought_out, :bought_out, :bought_out]) == 1
  expect verify_outcomes(batch, [:returned(0), :bought_out, :bought_out]) == 0
}

test "a broken machine doesn't make up the number that's needed" {
  expect verify_outcomes(two_lost(needed: 1), [:rented, :rented, :returned(0)]) fails :too_few_left(
    0
  )
}

// `verify` is proved to follow `keeps_rules`, so this would catch a rule that's missing from both.
test "the model refuses the same plans" {
  retires = each(false, true)
  for seed in 0..300 {
    drawn = model.random_world(u64(seed))
    world = if retires { drawn.with_retired(u64(seed)) } else { drawn }
    batch = world.fleet()
    var plans: List<List<Outcome>> = [[]]
    for _ in batch.lines {
      plans = plans.flat_map(begun => world.choices().map(choice => begun + [choice]))
    }

    for outcomes in plans {
      if world.cost(outcomes) is none {
        expect verify_outcomes(batch, outcomes) fails _
      } else {
        expect verify_outcomes(batch, outcomes) >= batch.needed
      }
    }
  }
}

// Two machines are needed. Machine 0 is shipped, 1 to 3 suit, and 4 is too small.
fn verify_keeping(machines: [Size], need: Size = 0) -> Size {
  small = Machine { ..owned("SMALL"), specs: ram(8) }
  batch = fleet_of([line("A")], [leased("A"), owned("B"), owned("C"), owned("D"), small])
    .with_needs([Need { name: "pair", count: 2, specs: ram(16) }])
  kept = machines.map(machine => Keeping { need, machine })
  verify(batch, Plan { outcomes: [:returned(0)], kept })
}

test "a need has exactly its count of machines" {
  expect verify_keeping([3, 1]) == 4
  expect verify_keeping([1]) fails :wrong_count(0, 1)
  expect verify_keeping([1, 2, 3]) fails :wrong_count(0, 3)
  expect verify_keeping([1, 1]) fails :kept_twice(1)
}

test "a kept machine exists, suits a need that exists, and stays" {
  expect verify_keeping([1, 5]) fails :no_such_kept_machine(0)
  expect verify_keeping([1, 4]) fails :unsuitable(0, 4)
  expect verify_keeping([1, 2], need: 1) fails :no_such_need(1)
  expect verify_keeping([1, 0]) fails :ships_kept_machine(0)
}

test "the model refuses the same lists of up to three kept machines" {
  for seed in 0..200 {
    world = model.random_world_with_needs(u64(seed))
    if world.full_keepings().is_empty() { continue }
    batch = world.fleet()
    outcomes = planner.cheapest(batch).outcomes

    // These go one past the last need, and one past the last machine.
    var choices = List<Keeping>()
    for need in 0..=batch.needs.size {
      for machine in 0..=batch.machines.size { choices.push(Keeping { need, machine }) }
    }

    var lists: List<List<Keeping>> = [[]]
    for choice in choices + choices {
      lists += lists.filter(begun => begun.size < 3).map(begun => begun + [choice])
    }

    for kept in lists {
      chosen = Plan { outcomes, kept }
      expect (verify(batch, chosen) fails _) == (world.plan_cost(chosen) is none)
    }
  }
}

// The rules that every plan has to keep, whoever made it.
import ./eligibility { Refusal }
import ./fleet { Fleet, is_suitable }

pub data Plan {
  outcomes: List<Outcome>,   // one for each lease line, in the schedule's order
  kept: List<Keeping> = [],  // in any order
}

// A machine that's kept for a need.
pub data Keeping { need: Size, machine: Size }

pub type Outcome = returned(machine: Size) | bought_out | rented

pub type Breach =
  | wrong_size
  | no_such_machine(line: Size)
  | refused(line: Size, reason: Refusal)
  | shipped_twice(machine: Size)
  | must_close(line: Size)
  | rents_shipped_machine(line: Size)
  | too_few_left(working: Size)
  | no_such_need(need: Size)
  | no_such_kept_machine(need: Size)
  | unsuitable(need: Size, machine: Size)
  | ships_kept_machine(machine: Size)
  | kept_twice(machine: Size)
  | wrong_count(need: Size, kept: Size)

pub spec fn is_shipped(outcomes: [Outcome], machine: Int) -> Bool {
  any outcome in outcomes { outcome is :returned(sent) and sent == machine }
}

pub spec fn returns_are_allowed(fleet: Fleet, outcomes: [Outcome]) -> Bool {
  every line, outcome in outcomes {
    if outcome is :returned(machine) { eligibility.may_close(fleet, line, machine) }
  }
}

pub spec fn no_machine_closes_two_lines(outcomes: [Outcome]) -> Bool {
  every line, outcome in outcomes {
    every earlier in 0..line { outcome is not :returned(_) or outcomes[earlier] != outcome }
  }
}

pub spec fn rentals_are_allowed(fleet: Fleet, outcomes: [Outcome]) -> Bool {
  every at, line in fleet.lines {
    if outcomes.get(at) is some(:rented) {
      line.ends > fleet.date and not fleet.retired.has(line.lease) and match fleet.original_of(at) {
        some(machine) => not is_shipped(outcomes, machine)
        none => fleet.terms.lost_may_stay_rented
      }
    }
  }
}

pub spec fn working_left(fleet: Fleet, outcomes: [Outcome]) -> Int {
  range_list(0, fleet.machines.size)
    .count(at => fleet.machines[at].status is not :broken and not is_shipped(outcomes, at))
}

// Every need has its full count of suitable machines, none shipped and none counted twice.
pub spec fn meets_needs(fleet: Fleet, chosen: Plan) -> Bool {
  (every keeping in chosen.kept { may_keep(fleet, chosen.outcomes, keeping) })
    and fills_each_need(fleet, chosen.kept)
}

pub spec fn fills_each_need(fleet: Fleet, kept: [Keeping]) -> Bool {
  kept.all_distinct(keeping => keeping.machine)
    and every at, need in fleet.needs { kept.count(keeping => keeping.need == at) == need.count }
}

pub spec fn may_keep(fleet: Fleet, outcomes: [Outcome], keeping: Keeping) -> Bool {
  keeping.need < fleet.needs.size
    and keeping.machine < fleet.machines.size
    and is_suitable(fleet, fleet.machines[keeping.machine], fleet.needs[keeping.need])
    and not is_shipped(outcomes, keeping.machine)
}

pub spec fn keeps_rules(fleet: Fleet, chosen: Plan) -> Bool {
  outcomes = chosen.outcomes

  outcomes.size == fleet.lines.size
    and returns_are_allowed(fleet, outcomes)
    and no_machine_closes_two_lines(outcomes)
    and rentals_are_allowed(fleet, outcomes)
    and working_left(fleet, outcomes) >= fleet.needed
    and meets_needs(fleet, chosen)
}

// Fails with the first rule that the plan breaks, or returns how many working machines stay.
pub fn verify(fleet: Fleet, chosen: Plan) -> Size fails Breach {
  claim succeeds == keeps_rules(fleet, chosen)
  claim if succeeds { result == working_left(fleet, chosen.outcomes) }

  outcomes = chosen.outcomes
  if outcomes.size != fleet.lines.size { fail :wrong_size }
  shipped = verify_returns(fleet, outcomes)
  for line, outcome in outcomes {
    if outcome is not :rented { continue }
    if not eligibility.may_stay_rented(fleet, line) { fail :must_close(line) }
    if fleet.original_of(line) is some(machine) and shipped[machine] {
      fail :rents_shipped_machine(line)
    }
  }

  prove rentals_are_allowed(fleet, outcomes)

  var working = 0
  for at, machine in fleet.machines {
    if machine.works() and not shipped[at] { working += 1 }
  }

  if working < fleet.needed { fail :too_few_left(working) }
  verify_kept(fleet, chosen, shipped)
  working
}

// Returns a flag for each machine, which is set if the plan ships it.
fn verify_returns(fleet: Fleet, outcomes: [Outcome]) -> List<Bool> fails Breach {
  require outcomes.size == fleet.lines.size
  claim succeeds == (returns_are_allowed(fleet, outcomes) and no_machine_closes_two_lines(outcomes))
  claim if succeeds { result.size == fleet.machines.size }
  claim if succeeds {
    every machine, flag in result { flag == is_shipped(outcomes, machine) }
  }

  var shipped = List.filled(fleet.machines.size, false)
  for line, outcome in outcomes {
    invariant every machine, flag in shipped { flag == is_shipped(outcomes[..line], machine) }

    :returned(machine) = outcome else continue
    if machine >= fleet.machines.size { fail :no_such_machine(line) }
    if eligibility.refusal(fleet, line, machine) is some(reason) { fail :refused(line, reason) }
    if shipped[machine] { fail :shipped_twice(machine) }
    shipped[machine] = true
  }

  shipped
}

fn verify_kept(fleet: Fleet, chosen: Plan, shipped: [Bool]) fails Breach {
  proved require shipped.size == fleet.machines.size
  proved require every machine, flag in shipped { flag == is_shipped(chosen.outcomes, machine) }
  claim succeeds == meets_needs(fleet, chosen)

  var seen = Set<Size>(), counts = List.filled(fleet.needs.size, Size(0))
  for at, keeping in chosen.kept {
    invariant every taken in seen {
      any earlier in 0..at { chosen.kept[earlier].machine == taken }
    }

    invariant every counted, count in counts {
      count == chosen.kept[..at].count(earlier => earlier.need == counted)
    }

    Keeping { need, machine } = keeping
    if need >= fleet.needs.size { fail :no_such_need(need) }
    if machine >= fleet.machines.size { fail :no_such_kept_machine(need) }
    if not fleet.suits(machine, fleet.needs[need]) { fail :unsuitable(need, machine) }
    if shipped[machine] { fail :ships_kept_machine(machine) }
    if not seen.add(machine) { fail :kept_twice(machine) }
    counts[need] += 1
  }

  for at, need in fleet.needs {
    if counts[at] != need.count { fail :wrong_count(at, counts[at]) }
  }
}

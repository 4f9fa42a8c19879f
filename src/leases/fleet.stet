// The lease lines and the machines on hand, checked against each other and the lessor's terms.
part fleet/damage, fleet/leases, fleet/needs, fleet/serials

import time { Date }
import ./assignment { Bid, Supply }
import ./indexes { index, is_index }
import ./money { Amount }
import ./problems { Problem }
import ./records { Line, Machine, Need }
import ./respelling
import ./specs { Scales, Specs }
import ./spelling { Serial }
import ./terms { Damage, Terms }

// All that a settlement depends on. Other modules name a line or a machine by its position here.
pub type Fleet {
  pub readonly terms: Terms,
  pub readonly lines: List<Line>,
  pub readonly machines: List<Machine>,
  pub readonly date: Date,    // the day of the settlement
  pub readonly needed: Size,  // how many working machines have to stay, in all
  pub readonly needs: List<Need> = [],
  pub readonly are_needs_given: Bool = false,  // even as an empty list
  pub readonly retired: Set<Text> = Set(),     // the leases whose lines all have to close
  line_positions: Map<Serial, Size>,
  machine_positions: Map<Serial, Size>,
}
  // No serial is on two lines or two machines, and a search by serial is never wrong.
  claim is_index(@line_positions, @lines.map(line => line.serial))
  claim is_index(@machine_positions, @machines.map(machine => machine.serial))

  // A lease is retired by its exact name, so no line may hide from that under another spelling.
  claim spells_each_lease_once(@lines)
  claim every lease in @retired { has_lease(@lines, lease) }

  // A machine that passes as ours to give away is on no lease.
  claim every machine in @machines { has_right_owner(@lines, machine) }

  // No negative number is ever compared as a specification.
  claim every line in @lines { specs.has_no_negatives(line.specs) }
  claim every machine in @machines { specs.has_no_negatives(machine.specs) }

  // Shipping nothing always leaves enough machines. `with_needs` refuses needs that they can't
  // meet, so there's always a plan.
  claim @needed <= @machines.count(machine => machine.status is not :broken)

  // The papers tell needs apart by name.
  claim @needs.all_distinct(need => need.name)
  claim @are_needs_given or @needs.size == 0

pub fn Fleet.new(
  take terms: Terms,
  take lines: List<Line>,
  take machines: List<Machine>,
  date: Date,
  needed: Size = 0,
) -> Fleet fails Problem {
  claim succeeds
    == (lines.all_distinct(line => line.serial)
      and machines.all_distinct(machine => machine.serial)
      and spells_each_lease_once(lines)
      and (every line in lines { specs.are_usable(terms.specs, line.specs) })
      and (every machine in machines {
        has_right_owner(lines, machine)
          and specs.are_usable(terms.specs, machine.specs)
          and can_price(terms.damage, machine.damage)
      })
      and needed <= machines.count(machine => machine.status is not :broken))

  // Every later proof is about the Fleet, so it has to hold just what the caller gave.
  claim if succeeds {
    identical(result.terms, terms)
      and respelling.holds_lines(terms.specs, lines, result.lines)
      and respelling.holds_machines(terms.specs, machines, result.machines)
      and result.date == date
      and result.needed == needed
      and not result.are_needs_given
      and result.retired.size == 0
  }

  line_positions = index(lines.map(line => line.serial)) catch e {
    fail Problem.repeated_line(lines[e.at].serial)
  }

  machine_positions = index(machines.map(machine => machine.serial)) catch e {
    fail Problem.repeated_machine(machines[e.at].serial)
  }

  for line in lines { check_specs(terms.specs, line.serial, line.specs) }
  for machine in machines {
    check_ownership(machine, line_positions.has(machine.serial))
    check_specs(terms.specs, machine.serial, machine.specs)
    _ = total_damage(terms.damage, machine)
  }

  working = machines.count(machine => machine.works())
  if working < needed { fail Problem.too_few_working(working, needed) }
  check_leases(lines)

  respelling.respell_lines(terms.specs, edit lines)
  respelling.respell_machines(terms.specs, edit machines)
  Fleet { terms, lines, machines, date, needed, line_positions, machine_positions }
}

fn check_specs(scales: Scales, serial: Serial, values: Specs) {
  claim succeeds == specs.are_usable(scales, values)

  fault = specs.first_fault(scales, values) else return
  match fault {
    :unknown(name) => fail Problem.unknown_spec(serial, name)
    :off_scale(name) => fail Problem.off_scale(serial, name)
    :negative(name) => fail Problem.negative_spec(serial, name)
    :blank(name) => fail Problem.blank_spec(serial, name)
  }
}

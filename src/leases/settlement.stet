// Turns a plan into its papers: the packing list, the charges and the new monthly rent.
import json { Json }
import time { Date }
import ./eligibility
import ./fleet { Fleet, is_suitable }
import ./kept { Kept }
import ./money { Money, TooLarge }
import ./plan { Breach, Outcome, Plan }
import ./planner
import ./pricing { Charges }
import ./records { Line }
import ./spelling { Serial }

pub data Settlement {
  date: Date,
  packing_list: List<Parcel>,
  kept: List<Kept>? = none,  // none if no needs were given
  lines: List<Entry>,
  due_now: Money,
  due_at_ends: Money? = none,  // the sum of the residuals in `kept`
  rent_before: Money,
  rent_after: Money,
  working_machines_left: Size,
}

pub Settlement is Json

// A machine to ship, and the serial on the line that it closes.
pub data Parcel {
  machine: Serial,
  lease: Text,
  closes: Serial,
  damage: List<Text>,
  is_broken: Bool = false,  // It's shown to the lessor, and isn't priced.
}

pub data Entry {
  lease: Text,
  serial: Serial,
  is_lost: Bool,
  state: State,
  charges: Charges,
  due_now: Money,
  rent_after: Money,
}

pub type State = returned | bought_out | rented

pub fn settle_cheapest(fleet: Fleet) -> Settlement fails TooLarge {
  claim if fails { is_too_large(fleet, planner.cheapest(fleet)) }
  claim if succeeds { is_sound(fleet, result) }
  claim if succeeds { follows(fleet, planner.cheapest(fleet), result) }

  settle(fleet, planner.cheapest(fleet)) catch Breach(_) { panic("the plan was verified") }
}

// Settles a plan of the caller's choice, unless it breaks a rule.
pub fn settle(fleet: Fleet, chosen: Plan) -> Settlement fails Breach | TooLarge {
  claim (fails Breach) == not plan.keeps_rules(fleet, chosen)
  claim if fails TooLarge(_) { is_too_large(fleet, chosen) }
  claim if succeeds { is_sound(fleet, result) }
  claim if succeeds { follows(fleet, chosen, result) }

  working_machines_left = plan.verify(fleet, chosen)
  lines = entries(fleet, chosen)
  parcels = packing_list(fleet, chosen)
  prove fleet.lines.all_distinct(line => line.serial)
  prove every at, outcome in chosen.outcomes {
    (outcome is :returned(_)) == any parcel in parcels { parcel.closes == fleet.lines[at].serial }
  }

  prove every at, outcome in chosen.outcomes {
    if outcome is :rented { not is_packed(parcels, fleet.lines[at].serial) }
  }

  prove fleet.machines.all_distinct(machine => machine.serial)

  kept_rows = kept.rows(fleet, chosen)
  proof kept_machines_stay(fleet, chosen, lines, parcels, kept_rows)
  due_at_ends = money.total(kept_rows, row => row.residual else 0)
  Settlement {
    date: fleet.date,
    packing_list: parcels,
    kept: if fleet.are_needs_given { kept_rows } else { none },
    due_now: money.total(lines, entry => entry.due_now),
    due_at_ends: if fleet.are_needs_given { due_at_ends } else { none },
    rent_before: money.total(fleet.lines, line => line.rent),
    rent_after: money.total(lines, entry => entry.rent_after),
    lines,
    working_machines_left,
  }
}

pub spec fn is_too_large(fleet: Fleet, chosen: Plan) -> Bool {
  plan.keeps_rules(fleet, chosen)
    and (fleet.lines.sum(line => line.rent.units) > Int.max_value()
      or entries(fleet, chosen).sum(entry => entry.due_now.units) > Int.max_value()
      or kept.rows(fleet, chosen).sum(row => (row.residual else 0).units) > Int.max_value())
}

// Each line has the state that the plan chose, and is closed by the machine that it chose.
pub spec fn follows(fleet: Fleet, chosen: Plan, papers: Settlement) -> Bool {
  papers.lines.size == chosen.outcomes.size
    and (every at, outcome in chosen.outcomes { papers.lines[at].state == state_of(outcome) })
    and lists_returns(fleet, chosen.outcomes, papers.packing_list, chosen.outcomes.size)
    and if papers.kept is some(rows) { kept.follows(fleet, chosen, rows) }
}

// The rules as a reader of the papers would check them, by serial.
pub spec fn is_sound(fleet: Fleet, papers: Settlement) -> Bool {
  papers.date == fleet.date
    and has_each_line_once(fleet, papers.lines)
    and has_no_repeats(papers.packing_list)
    and (every parcel in papers.packing_list { is_fit_to_ship(fleet, parcel) })
    and (every entry in papers.lines { agrees(entry, papers.packing_list) })
    and (every at, entry in papers.lines {
      is_billed_right(fleet, fleet.lines[at], entry, papers.packing_list)
    })
    and papers.due_now == papers.lines.sum(entry => entry.due_now)
    and papers.rent_before == fleet.lines.sum(line => line.rent)
    and papers.rent_after == papers.lines.sum(entry => entry.rent_after)
    and papers.working_machines_left == working_unpacked(fleet, papers.packing_list)
    and papers.working_machines_left >= fleet.needed
    and meets_needs(fleet, papers)
}

pub spec fn meets_needs(fleet: Fleet, papers: Settlement) -> Bool {
  rows = papers.kept else return not fleet.are_needs_given and papers.due_at_ends is none

  fleet.are_needs_given
    and kept.has_full_counts(fleet, rows)
    and (every row in rows { not is_packed(papers.packing_list, row.machine) })
    and (every row in rows { is_fit_to_keep(fleet, papers.lines, row) })
    and papers.due_at_ends is some(due)
    and due == rows.sum(row => row.residual else 0)
}

pub spec fn is_fit_to_keep(fleet: Fleet, lines: [Entry], row: Kept) -> Bool {
  any need in fleet.needs {
    need.name == row.need
      and (any machine in fleet.machines {
        machine.serial == row.machine
          and is_suitable(fleet, machine, need)
          and (machine.ownership is :leased or kept.says_nothing_to_buy(row))
      })
      and every at, line in fleet.lines {
        if line.serial == row.machine {
          lines.get(at) is some(entry)
            and kept.says_what_to_buy(fleet, need, line, entry.state is :bought_out, row)
        }
      }
  }
}

pub spec fn working_unpacked(fleet: Fleet, parcels: [Parcel]) -> Int {
  range_list(0, fleet.machines.size).count(
    at => fleet.machines[at].status is not :broken
      and not is_packed(parcels, fleet.machines[at].serial)
  )
}

pub spec fn is_packed(parcels: [Parcel], serial: Serial) -> Bool {
  any parcel in parcels { parcel.machine == serial }
}

pub spec fn has_each_line_once(fleet: Fleet, lines: [Entry]) -> Bool {
  lines.size == fleet.lines.size and every at, entry in lines {
    line = fleet.lines[at]
    charges = entry.charges
    entry.lease == line.lease
      and entry.serial == line.serial
      and entry.is_lost == eligibility.is_lost(fleet, line)
      and entry.due_now == charges.rent + charges.residual + charges.damage + charges.fees
      and if entry.state is :rented {
        eligibility.may_stay_open(fleet, line)
          and entry.rent_after == line.rent
          and entry.due_now == 0
      } else {
        entry.rent_after == 0
      }
  }
}

pub spec fn has_no_repeats(parcels: [Parcel]) -> Bool {
  parcels.all_distinct(parcel => parcel.machine) and parcels.all_distinct(parcel => parcel.closes)
}

pub spec fn is_fit_to_ship(fleet: Fleet, parcel: Parcel) -> Bool {
  any machine in fleet.machines {
    machine.serial == parcel.machine
      and machine.damage == parcel.damage
      and parcel.is_broken == (machine.status is :broken)
      and machine.status is not :in_use
      and not (machine.status is :broken and is_undamaged_substitute(parcel))
      and any line in fleet.lines {
        line.serial == parcel.closes
          and line.lease == parcel.lease
          and eligibility.is_good_enough(fleet, line, machine)
          and eligibility.terms_allow(fleet, line, machine)
      }
  }
}

spec fn is_undamaged_substitute(parcel: Parcel) -> Bool {
  parcel.machine != parcel.closes and parcel.damage.size == 0
}

// A line is returned just if a parcel closes it, and isn't rented if its own machine is shipped.
pub spec fn agrees(entry: Entry, parcels: [Parcel]) -> Bool {
  (entry.state is :returned) == (any parcel in parcels { parcel.closes == entry.serial })
    and (entry.state is not :rented or not is_packed(parcels, entry.serial))
}

// A return is billed for the machine that the packing list sends for it.
pub spec fn is_billed_right(fleet: Fleet, line: Line, entry: Entry, parcels: [Parcel]) -> Bool {
  match entry.state {
    :returned => every parcel in parcels {
      every sent in fleet.machines {
        if parcel.closes == line.serial and parcel.machine == sent.serial {
          pricing.bills_return(fleet, line, sent, entry.charges)
        }
      }
    }
    :bought_out => pricing.bills_buyout(fleet, line, entry.charges)
    :rented => entry.charges == Charges {}
  }
}

// We never give away what we only rent: a leased machine that stands in is bought out of its line.
pub proof fn stand_ins_are_paid_for(
  fleet: Fleet,
  papers: Settlement,
  parcel: Parcel,
  entry: Entry,
) {
  require is_sound(fleet, papers), papers.packing_list.has(parcel), papers.lines.has(entry)
  require parcel.machine == entry.serial, parcel.closes != entry.serial

  claim entry.state is :bought_out
}

// A retired lease is off our books: the papers leave none of its lines open, and no rent to pay.
// That holds however a line spells the lease's name.
pub proof fn retired_leases_are_closed(
  fleet: Fleet,
  papers: Settlement,
  lease: Text,
  entry: Entry,
) {
  require is_sound(fleet, papers), papers.lines.has(entry), fleet.retired.has(lease)
  require spelling.of_name(entry.lease) == spelling.of_name(lease)

  claim entry.state is :returned | :bought_out
  claim entry.rent_after == 0
}

// What the plan's rules say of its kept machines holds in the papers too.
proof fn kept_machines_stay(
  fleet: Fleet,
  chosen: Plan,
  lines: [Entry],
  parcels: [Parcel],
  rows: [Kept],
) {
  require plan.keeps_rules(fleet, chosen), kept.follows(fleet, chosen, rows)
  require lines.size == chosen.outcomes.size
  require every at, outcome in chosen.outcomes { lines[at].state == state_of(outcome) }
  require lists_returns(fleet, chosen.outcomes, parcels, chosen.outcomes.size)

  claim every row in rows { not is_packed(parcels, row.machine) }
  claim every row in rows { is_fit_to_keep(fleet, lines, row) }
}

pub table state_of(outcome: Outcome) -> State {
  :returned(_) => :returned
  :bought_out  => :bought_out
  :rented      => :rented
}

fn entries(fleet: Fleet, chosen: Plan) -> List<Entry> {
  proved require plan.keeps_rules(fleet, chosen)
  claim has_each_line_once(fleet, result)
  claim result.sum(entry => entry.rent_after.units) <= fleet.lines.sum(line => line.rent.units)
  claim every entry in result { entry.due_now >= 0 and entry.rent_after >= 0 }
  claim every at, outcome in chosen.outcomes { result[at].state == state_of(outcome) }
  claim every at, outcome in chosen.outcomes {
    bills(fleet, fleet.lines[at], outcome, result[at].charges)
  }

  List.filled_by(chosen.outcomes.size, line => entry_for(fleet, line, chosen.outcomes[line]))
}

spec fn bills(fleet: Fleet, line: Line, outcome: Outcome, charges: Charges) -> Bool {
  match outcome {
    :returned(machine) =>
      fleet.machines.get(machine) is some(sent) and pricing.bills_return(fleet, line, sent, charges)
    :bought_out => pricing.bills_buyout(fleet, line, charges)
    :rented => charges == Charges {}
  }
}

fn entry_for(fleet: Fleet, line: Size, outcome: Outcome) -> Entry {
  charges = match outcome {
    :returned(machine) => pricing.return_charges(fleet, line, machine)
    :bought_out => pricing.buyout_charges(fleet, line)
    :rented => Charges {}
  }

  Entry {
    lease: fleet.lines[line].lease,
    serial: fleet.lines[line].serial,
    is_lost: fleet.original_of(line) is none,
    state: state_of(outcome),
    charges,
    due_now: charges.total(),
    rent_after: if outcome is :rented { fleet.lines[line].rent } else { 0 },
  }
}

fn packing_list(fleet: Fleet, chosen: Plan) -> List<Parcel> {
  proved require plan.keeps_rules(fleet, chosen)
  claim has_no_repeats(result)
  claim every parcel in result { is_fit_to_ship(fleet, parcel) }
  claim lists_returns(fleet, chosen.outcomes, result, chosen.outcomes.size)
  claim working_unpacked(fleet, result) == plan.working_left(fleet, chosen.outcomes)

  var parcels = List<Parcel>()
  for at, outcome in chosen.outcomes {
    invariant every parcel in parcels { is_fit_to_ship(fleet, parcel) }
    invariant has_no_repeats(parcels)
    invariant lists_returns(fleet, chosen.outcomes, parcels, at)

    :returned(sent) = outcome else continue
    line = fleet.lines[at]
    machine = fleet.machines[sent]
    prove every parcel in parcels { parcel.closes != line.serial }
    parcels.push(Parcel {
      machine: machine.serial,
      lease: line.lease,
      closes: line.serial,
      damage: machine.damage,
      is_broken: not machine.works(),
    })
  }

  prove every at, machine in fleet.machines {
    is_packed(parcels, machine.serial) == plan.is_shipped(chosen.outcomes, at)
  }

  parcels
}

// The parcels are those of the returns among the first `count` lines.
spec fn lists_returns(fleet: Fleet, outcomes: [Outcome], parcels: [Parcel], count: Int) -> Bool {
  (every parcel in parcels {
    any line in 0..count { is_parcel_for(fleet, outcomes, parcel, line) }
  })
    and every line in 0..count {
      if outcomes.get(line) is some(:returned(_)) {
        any parcel in parcels { is_parcel_for(fleet, outcomes, parcel, line) }
      }
    }
}

spec fn is_parcel_for(fleet: Fleet, outcomes: [Outcome], parcel: Parcel, line: Int) -> Bool {
  0 <= line < outcomes.size
    and line < fleet.lines.size
    and outcomes[line] is :returned(machine)
    and machine < fleet.machines.size
    and parcel.closes == fleet.lines[line].serial
    and parcel.machine == fleet.machines[machine].serial
}

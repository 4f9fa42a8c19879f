// The part of the papers that lists the machines kept for needs, and says which to buy later.
import json { Json }
import time { Date }
import ./fleet { Fleet }
import ./money { Amount }
import ./plan { Keeping, Plan }
import ./records { Line, Need }
import ./spelling { Serial }

// The last two are given only for a machine that's to be bought at its lease's end.
pub data Kept { need: Text, machine: Serial, buy_on: Date? = none, residual: Amount? = none }

pub Kept is Json { writes_null = true }

// The rows are the plan's kept machines.
pub spec fn follows(fleet: Fleet, chosen: Plan, listed: [Kept]) -> Bool {
  listed.size == chosen.kept.size and every row in listed {
    any keeping in chosen.kept { is_row_for(fleet, chosen, keeping, row) }
  }
}

pub spec fn is_row_for(fleet: Fleet, chosen: Plan, keeping: Keeping, row: Kept) -> Bool {
  need = fleet.needs.get(keeping.need) else return false
  machine = fleet.machines.get(keeping.machine) else return false

  row.need == need.name
    and row.machine == machine.serial
    and (machine.ownership is :leased or says_nothing_to_buy(row))
    and every at, line in fleet.lines {
      if line.serial == row.machine {
        says_what_to_buy(fleet, need, line, chosen.outcomes.get(at) is some(:bought_out), row)
      }
    }
}

// A machine that's needed beyond its lease is bought out, or else its row says to buy it.
pub spec fn says_what_to_buy(
  fleet: Fleet,
  need: Need,
  line: Line,
  is_bought_out: Bool,
  row: Kept,
) -> Bool {
  if (need.until else fleet.date) <= line.ends or is_bought_out {
    says_nothing_to_buy(row)
  } else {
    row.buy_on == line.ends and row.residual == line.residual
  }
}

pub spec fn says_nothing_to_buy(row: Kept) -> Bool { row.buy_on is none and row.residual is none }

// Every need has its full count, and no machine is counted twice.
pub spec fn has_full_counts(fleet: Fleet, listed: [Kept]) -> Bool {
  listed.all_distinct(row => row.machine)
    and every need in fleet.needs { listed.count(row => row.need == need.name) == need.count }
}

// The rows follow the needs' order, and then the machines'.
pub fn rows(fleet: Fleet, chosen: Plan) -> List<Kept> {
  proved require plan.keeps_rules(fleet, chosen)
  claim follows(fleet, chosen, result)
  claim has_full_counts(fleet, result)

  ordered = in_order(fleet, chosen)
  listed = List.filled_by(ordered.size, at => row_for(fleet, chosen, ordered[at]))
  proof counts_carry_over(fleet, ordered, listed)
  listed
}

fn in_order(fleet: Fleet, chosen: Plan) -> List<Keeping> {
  proved require plan.fills_each_need(fleet, chosen.kept)
  claim plan.fills_each_need(fleet, result)
  claim result.size == chosen.kept.size and every keeping in result { chosen.kept.has(keeping) }

  chosen.kept.sorted_by(keeping => (keeping.need, keeping.machine))
}

// Names and serials tell needs and machines apart just as their positions do.
proof fn counts_carry_over(fleet: Fleet, keepings: [Keeping], listed: [Kept]) {
  require plan.fills_each_need(fleet, keepings), listed.size == keepings.size
  require every at, keeping in keepings {
    keeping.need < fleet.needs.size
      and keeping.machine < fleet.machines.size
      and listed[at].need == fleet.needs[keeping.need].name
      and listed[at].machine == fleet.machines[keeping.machine].serial
  }

  claim has_full_counts(fleet, listed)
}

fn row_for(fleet: Fleet, chosen: Plan, keeping: Keeping) -> Kept {
  proved require plan.keeps_rules(fleet, chosen), plan.may_keep(fleet, chosen.outcomes, keeping)
  claim is_row_for(fleet, chosen, keeping, result)

  need = fleet.needs[keeping.need]
  row = Kept { need: need.name, machine: fleet.machines[keeping.machine].serial }
  at = fleet.line_of(keeping.machine) else return row
  line = fleet.lines[at]
  if chosen.outcomes[at] is not :rented or not need.outlasts(line, fleet.date) { return row }
  Kept { ..row, buy_on: line.ends, residual: line.residual }
}

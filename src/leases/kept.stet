// The part of the papers that lists the machines kept for needs, and says which to buy later.
import json { Json }
import time { Date }
import ./fleet { Fleet }
import ./money { Amount }
import ./plan { Keeping, Plan }
import ./spelling { Serial }

// The last two are given only for a machine that's to be bought at its lease's end.
pub data Kept { need: Text, machine: Serial, buy_on: Date? = none, residual: Amount? = none }

pub Kept is Json { writes_null = true }

// The rows follow the needs' order, and then the machines'.
pub fn rows(fleet: Fleet, chosen: Plan) -> List<Kept> {
  chosen.kept
    .sorted_by(keeping => (keeping.need, keeping.machine))
    .map(keeping => row_for(fleet, chosen, keeping))
}

fn row_for(fleet: Fleet, chosen: Plan, keeping: Keeping) -> Kept {
  need = fleet.needs[keeping.need]
  row = Kept { need: need.name, machine: fleet.machines[keeping.machine].serial }
  at = fleet.line_of(keeping.machine) else return row
  line = fleet.lines[at]
  if chosen.outcomes[at] is not :rented or not need.outlasts(line, fleet.date) { return row }
  Kept { ..row, buy_on: line.ends, residual: line.residual }
}

// The records that a caller gives: the lease lines, the machines on hand and the needs.
import time { Date }
import ./money { Amount }
import ./specs { Specs }
import ./spelling { Serial }

// One leased machine, as the lease's schedule describes it.
pub data Line {
  lease: Text,
  serial: Serial,
  rent: Amount,      // for each month
  ends: Date,        // when the last rent is due
  residual: Amount,  // what it costs to keep the machine when the lease ends
  specs: Specs = Map(),
}

// A machine that's on hand. A line whose serial no machine has is lost.
pub data Machine {
  serial: Serial,
  ownership: Ownership,
  status: Status,
  damage: List<Text> = [],
  value: Amount = 0,  // what it would be worth to own, such as its resale price
  specs: Specs = Map(),
}

pub type Ownership = leased | owned

// A broken machine may be shipped, as a spare may, but doesn't count among those that are needed.
pub type Status = in_use | spare | broken

pub fn Machine.works(self) -> Bool { @status is not :broken }

// Working machines that have to stay, for one purpose.
pub data Need {
  name: Text,
  count: Size,
  until: Date? = none,  // the last day that they're needed, or none for the day of the settlement
  specs: Specs = Map(),
}

// Whether this line's machine has to become ours, if it's kept for this need.
pub fn Need.outlasts(self, line: Line, date: Date) -> Bool { (@until else date) > line.ends }

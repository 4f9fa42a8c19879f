// What it costs to return, buy or keep renting one line.
//
// A charge is what the lessor bills today. A cost is all that a choice takes from the customer
// until the lease ends, including the value of a machine that's handed over, so costs are what to
// compare.
import time { Date }
import ./eligibility { lessor_refusal }
import ./fleet { Fleet }
import ./money { Amount, Money, Percent }

// What the lessor bills today for one line.
pub data Charges {
  rent: Money = 0,  // its share of the rent that's still to come
  residual: Money = 0,
  damage: Money = 0,
  fees: Money = 0,
}

pub fn Charges.total(self) -> Money { @rent + @residual + @damage + @fees }

// Rent is due each month on the same day as the lease ends, or on the last day of a shorter month.
// What's due on the day of the settlement counts as paid.
pub fn payments_left(ends: Date, date: Date) -> Int {
  claim 0 <= result <= 120_000

  if ends <= date { return 0 }
  later_months = (ends.year - date.year) * 12 + ends.month - date.month
  due_this_month = ends.plus_months(-later_months) else panic("that's the month of `date`")
  later_months + Int(due_this_month > date)
}

fn rent_left(fleet: Fleet, line: Size) -> Money {
  fleet.lines[line].rent * payments_left(fleet.lines[line].ends, fleet.date)
}

fn share(amount: Money, percent: Percent) -> Money {
  // Closing early is never billed more rent than staying would be, and never earns any.
  claim if amount >= 0 { 0 <= result <= amount }

  amount.mul_div(percent.units, 10_000, :half_up) else panic("a share is at most the whole")
}

pub fn buyout_charges(fleet: Fleet, line: Size) -> Charges {
  buyout = fleet.terms.buyout
  Charges {
    rent: share(rent_left(fleet, line), buyout.rent_percent),
    residual: fleet.lines[line].residual,
    fees: closing_fee(fleet, line, buyout.fee),
  }
}

pub fn return_charges(fleet: Fleet, line: Size, machine: Size) -> Charges {
  var charges = early_return_charges(fleet, line)
  charges.damage = fleet.damage_charge(machine)
  if fleet.original_of(line) != machine { charges.fees += fleet.terms.substitutes.fee }
  charges
}

// The part of a return's charges that doesn't depend on which machine goes back.
pub fn early_return_charges(fleet: Fleet, line: Size) -> Charges {
  early_return = fleet.terms.early_return
  Charges {
    rent: share(rent_left(fleet, line), early_return.rent_percent),
    fees: closing_fee(fleet, line, early_return.fee),
  }
}

// A lease that has run its term isn't being closed early.
fn closing_fee(fleet: Fleet, line: Size, fee: Amount) -> Money {
  if fleet.has_ended(line) { 0 } else { fee }
}

pub fn buyout_cost(fleet: Fleet, line: Size) -> Money { buyout_charges(fleet, line).total() }

pub fn return_cost(fleet: Fleet, line: Size, machine: Size) -> Money {
  return_charges(fleet, line, machine).total() + fleet.machines[machine].value
}

// The rest of the rent, and then the cheaper way to end the lease: paying the residual, or sending
// back the line's own machine if the lessor would take it as it is today.
pub fn renting_cost(fleet: Fleet, line: Size) -> Money {
  var ending: Money = fleet.lines[line].residual
  if fleet.original_of(line) is some(machine) and lessor_refusal(fleet, line, machine) is none {
    ending = min(ending, fleet.damage_charge(machine) + fleet.machines[machine].value)
  }

  rent_left(fleet, line) + ending
}

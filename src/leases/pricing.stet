// What it costs to return, buy or keep renting one line, and to send a substitute.
//
// A charge is what the lessor bills today. A cost is all that a choice takes from the customer
// until the lease ends, including the value of a machine that's handed over, so costs are what to
// compare.
import time { Date }
import ./eligibility { may_stay_rented, own_line_refusal }
import ./fleet { Fleet, damage_cents }
import ./money { Amount, Money, Percent }
import ./records { Line, Machine }
import ./terms { Closing }

// What the lessor bills today for one line.
pub data Charges {
  rent: Money = 0,  // its share of the rent that's still to come
  residual: Money = 0,
  damage: Money = 0,
  fees: Money = 0,
}

pub fn Charges.total(self) -> Money { @rent + @residual + @damage + @fees }

// README.md's table of prices, in cents.
pub spec fn bills_buyout(fleet: Fleet, line: Line, charges: Charges) -> Bool {
  charges.rent.units == closing_rent_cents(fleet, line, fleet.terms.buyout)
    and charges.residual == line.residual
    and charges.damage == 0
    and charges.fees.units == closing_fee_cents(fleet, line, fleet.terms.buyout)
}

pub spec fn bills_return(fleet: Fleet, line: Line, sent: Machine, charges: Charges) -> Bool {
  terms = fleet.terms
  substitute_fee = if sent.serial == line.serial { 0 } else { terms.substitutes.fee.units }

  charges.rent.units == closing_rent_cents(fleet, line, terms.early_return)
    and charges.residual == 0
    and charges.damage.units == damage_cents(terms.damage, sent.damage)
    and charges.fees.units == closing_fee_cents(fleet, line, terms.early_return) + substitute_fee
}

spec fn closing_rent_cents(fleet: Fleet, line: Line, closing: Closing) -> Int {
  share_cents(line.rent.units * payments_left(line.ends, fleet.date), closing.rent_percent)
}

spec fn closing_fee_cents(fleet: Fleet, line: Line, closing: Closing) -> Int {
  if line.ends > fleet.date { closing.fee.units } else { 0 }
}

// To the nearest cent, with a half going up.
spec fn share_cents(cents: Int, percent: Percent) -> Int { (cents * percent.units + 5000) / 10_000 }

// Rent is due each month on the same day as the lease ends, or on the last day of a shorter month.
// What's due on the day of the settlement counts as paid.
pub fn payments_left(ends: Date, date: Date) -> Int {
  claim 0 <= result <= 120_000

  // Counting back from the last payment, just those that fall after the settlement are left.
  claim every back in 0..=120_000 {
    (back < result) == (ends.plus_months(-back) is some(due) and due > date)
  }

  if ends <= date { return 0 }
  later_months = (ends.year - date.year) * 12 + ends.month - date.month
  due_this_month = ends.plus_months(-later_months) else panic("that's the month of `date`")
  later_months + Int(due_this_month > date)
}

fn rent_left(fleet: Fleet, line: Size) -> Money {
  fleet.lines[line].rent * payments_left(fleet.lines[line].ends, fleet.date)
}

fn share(amount: Money, percent: Percent) -> Money {
  // Closing early is never billed more rent than staying would be, and never earns any.
  claim if amount >= 0 { 0 <= result <= amount }
  claim if amount >= 0 { result.units == share_cents(amount.units, percent) }

  amount.mul_div(percent.units, 10_000, :half_up) else panic("a share is at most the whole")
}

pub fn buyout_charges(fleet: Fleet, line: Size) -> Charges {
  require line < fleet.lines.size
  claim bills_buyout(fleet, fleet.lines[line], result)

  buyout = fleet.terms.buyout
  Charges {
    rent: share(rent_left(fleet, line), buyout.rent_percent),
    residual: fleet.lines[line].residual,
    fees: closing_fee(fleet, line, buyout.fee),
  }
}

pub fn return_charges(fleet: Fleet, line: Size, machine: Size) -> Charges {
  require line < fleet.lines.size, machine < fleet.machines.size
  claim bills_return(fleet, fleet.lines[line], fleet.machines[machine], result)

  var charges = early_return_charges(fleet, line)
  charges.damage = fleet.damage_charge(machine)
  if fleet.original_of(line) != machine { charges.fees += fleet.terms.substitutes.fee }
  charges
}

// The part of a return's charges that doesn't depend on which machine goes back.
pub fn early_return_charges(fleet: Fleet, line: Size) -> Charges {
  early_return = fleet.terms.early_return
  Charges {
    rent: share(rent_left(fleet, line), early_return.rent_percent),
    fees: closing_fee(fleet, line, early_return.fee),
  }
}

// A lease that has run its term isn't being closed early.
fn closing_fee(fleet: Fleet, line: Size, fee: Amount) -> Money {
  if fleet.has_ended(line) { 0 } else { fee }
}

pub fn buyout_cost(fleet: Fleet, line: Size) -> Money { buyout_charges(fleet, line).total() }

pub fn return_cost(fleet: Fleet, line: Size, machine: Size) -> Money {
  return_charges(fleet, line, machine).total() + fleet.machines[machine].value
}

// The cost of letting a lease run out, whether or not its line may stay rented. That's any rent
// that's left, and then the cheaper ending: paying the residual, or sending back the line's own
// machine if the lessor would take it as it is today, and the need that it's kept for is over.
pub fn run_out_cost(fleet: Fleet, line: Size, kept_for: Size? = none) -> Money {
  must_buy = kept_for is some(need) and fleet.needs[need].outlasts(fleet.lines[line], fleet.date)
  var ending: Money = fleet.lines[line].residual
  if not must_buy
      and fleet.original_of(line) is some(machine)
      and own_line_refusal(fleet, fleet.lines[line], fleet.machines[machine]) is none {
    ending = min(ending, handover_cost(fleet, machine))
  }

  rent_left(fleet, line) + ending
}

// What it costs to part with this machine, on any line.
fn handover_cost(fleet: Fleet, machine: Size) -> Money {
  fleet.damage_charge(machine) + fleet.machines[machine].value
}

pub type Purpose = quoting | planning

// What this machine adds to the cost of a lost line's early return. A leased one has to be bought
// out first, which adds whatever that costs beyond letting its lease run out.
pub fn stand_in_cost(fleet: Fleet, machine: Size, purpose: Purpose) -> Money {
  cost = fleet.terms.substitutes.fee + handover_cost(fleet, machine)
  line = fleet.line_of(machine) else return cost

  // The planner starts with a retired or ended line bought out already, and weighs sending the
  // machine back on that line as another choice. A quote stands alone, and ignores retiring.
  if purpose is :planning and not may_stay_rented(fleet, line) { return cost }
  cost + max(buyout_cost(fleet, line) - run_out_cost(fleet, line), 0)
}

// Settles early returns of leased computers. Put the terms, the lease lines and the machines on
// hand in a Fleet, and then call `settle_cheapest`.

pub module

import json
import ./src/leases/eligibility
import ./src/leases/fleet as fleets
import ./src/leases/kept
import ./src/leases/money
import ./src/leases/plan
import ./src/leases/planner
import ./src/leases/pricing
import ./src/leases/problems
import ./src/leases/quotes
import ./src/leases/records
import ./src/leases/settlement
import ./src/leases/sheets
import ./src/leases/specs
import ./src/leases/spelling
import ./src/leases/terms

pub type Money = money.Money
pub type Amount = money.Amount
pub type Percent = money.Percent
pub type Serial = spelling.Serial

pub type Specs = specs.Specs
pub type Value = specs.Value
pub type Measure = specs.Measure
pub type Scales = specs.Scales
pub type Scale = specs.Scale
pub type Ranking = specs.Ranking

pub type Terms = terms.Terms
pub type Closing = terms.Closing
pub type Substitutes = terms.Substitutes
pub type Accepted = terms.Accepted
pub type Damage = terms.Damage

pub type Fleet = fleets.Fleet
pub type Line = records.Line
pub type Machine = records.Machine
pub type Ownership = records.Ownership
pub type Status = records.Status
pub type Need = records.Need

pub type Plan = plan.Plan
pub type Outcome = plan.Outcome
pub type Keeping = plan.Keeping
pub type Settlement = settlement.Settlement
pub type Parcel = settlement.Parcel
pub type Kept = kept.Kept
pub type Entry = settlement.Entry
pub type State = settlement.State
pub type Charges = pricing.Charges

pub type Quote = quotes.Quote
pub type ReturnQuote = quotes.ReturnQuote
pub type Answer = quotes.Answer
pub type Refusal = eligibility.Refusal

pub type BadSheet = sheets.BadSheet
pub type Problem = problems.Problem
pub type SpecFault = specs.SpecFault
pub type Breach = plan.Breach
pub type TooLarge = money.TooLarge

// Reads the lessor's terms from JSON.
pub fn read_terms(text: Str) -> Terms fails json.Error { terms.read_json(text) }

// Reads the lease lines from CSV. The scales are the terms' `specs`.
pub fn read_schedule(text: Str, scales: Scales) -> List<Line> fails BadSheet {
  sheets.read_schedule(text, scales)
}

// Reads the machines on hand from CSV. The scales are the terms' `specs`.
pub fn read_machines(text: Str, scales: Scales) -> List<Machine> fails BadSheet {
  sheets.read_machines(text, scales)
}

// Reads the needs from CSV, for `Fleet.with_needs`. The scales are the terms' `specs`.
pub fn read_needs(text: Str, scales: Scales) -> List<Need> fails BadSheet {
  sheets.read_needs(text, scales)
}

// Sends back as many of the retired leases' machines on their own lines as the rules allow. No
// other plan that does so and keeps the rules costs less.
pub fn cheapest_plan(fleet: Fleet) -> Plan {
  claim keeps_rules(fleet, result)

  planner.cheapest(fleet)
}

// Whether a plan keeps the lessor's terms and the customer's needs, and rents no retired line.
pub spec fn keeps_rules(fleet: Fleet, chosen: Plan) -> Bool { plan.keeps_rules(fleet, chosen) }

// Writes the cheapest plan's packing list, charges and new rent.
pub fn settle_cheapest(fleet: Fleet) -> Settlement fails TooLarge {
  claim if fails { settlement.is_too_large(fleet, planner.cheapest(fleet)) }
  claim if succeeds { settlement.is_sound(fleet, result) }
  claim if succeeds { settlement.follows(fleet, planner.cheapest(fleet), result) }

  settlement.settle_cheapest(fleet)
}

// Settles a plan of the caller's choice, unless it breaks a rule.
pub fn settle(fleet: Fleet, chosen: Plan) -> Settlement fails Breach | TooLarge {
  claim (fails Breach) == not keeps_rules(fleet, chosen)
  claim if fails TooLarge(_) { settlement.is_too_large(fleet, chosen) }
  claim if succeeds { settlement.is_sound(fleet, result) }
  claim if succeeds { settlement.follows(fleet, chosen, result) }

  settlement.settle(fleet, chosen)
}

// The state in which this outcome leaves its line.
pub fn state_of(outcome: Outcome) -> State { settlement.state_of(outcome) }

// Prices each line's choices beside a plan, with the cheapest to close first. A plan that breaks a
// rule is refused, as it is by `settle`.
pub fn quote_lines(fleet: Fleet, chosen: Plan) -> List<Quote> fails Breach {
  claim fails == not keeps_rules(fleet, chosen)
  claim if fails breach {
    settle(fleet, chosen) fails Breach(reason) and reason == breach
  }

  claim if succeeds {
    result.size == fleet.lines.size and result.all_distinct(quote => quote.line)
  }

  claim if succeeds {
    every quote in result { quotes.has_its_choices(fleet, quote) }
  }

  quotes.for_lines(fleet, chosen)
}

// Tries every machine on the line at this position. Those that may close it come first.
pub fn quote_machines(fleet: Fleet, line: Size) -> List<ReturnQuote> {
  require line < fleet.lines.size
  claim result.size == fleet.machines.size and result.all_distinct(quote => quote.machine)
  claim every quote in result { quotes.is_truthful(fleet, line, quote) }

  quotes.for_machines(fleet, line)
}

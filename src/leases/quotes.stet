// Sets each line's choices side by side, to show why a plan chose as it did.
import ./eligibility { Refusal }
import ./fleet { Fleet }
import ./money { Money }
import ./plan { Breach, Outcome, Plan }
import ./pricing
import ./specs { Kinds }

// What each choice for a line would cost until the end of its lease.
pub data Quote {
  line: Size,
  renting: Money?,  // none if the line has to be closed
  buying: Money,
  returning: ReturnQuote?,  // none if the line is lost, and no machine is left to stand in
  kept_for: Size? = none,   // the need that the line's own machine is kept for
}

pub data ReturnQuote { machine: Size, answer: Answer }

// For a leased substitute, the cost includes what its own line's buyout adds.
pub type Answer = costs(Money) | refused(Refusal)

pub fn ReturnQuote.cost(self) -> Money? {
  if @answer is :costs(cost) { cost } else { none }
}

// A return has a price just when the rules allow it.
pub spec fn is_truthful(fleet: Fleet, line: Int, quote: ReturnQuote) -> Bool {
  quote.machine < fleet.machines.size
    and (quote.answer is :costs(_)) == eligibility.may_close(fleet, line, quote.machine)
}

// Renting has a price just when it's allowed, and only a lost line can have no machine to quote.
pub spec fn has_its_choices(fleet: Fleet, quote: Quote) -> Bool {
  line = fleet.lines.get(quote.line) else return false

  (quote.renting is not none) == eligibility.may_stay_open(fleet, line) and match quote.returning {
    some(offer) => is_truthful(fleet, quote.line, offer)
    none => eligibility.is_lost(fleet, line)
  }
}

// The cheaper of returning and buying.
pub fn Quote.closing(self) -> Money {
  if @returning?.cost() is some(cost) { min(cost, @buying) } else { @buying }
}

// Quotes every line, with the cheapest to close first. A lost line that the plan doesn't return is
// quoted with the cheapest substitute that the plan leaves, so several may name the same machine.
pub fn for_lines(fleet: Fleet, chosen: Plan) -> List<Quote> fails Breach {
  claim fails == not plan.keeps_rules(fleet, chosen)
  claim if succeeds {
    result.size == fleet.lines.size and result.all_distinct(quote => quote.line)
  }

  claim if succeeds {
    every quote in result { has_its_choices(fleet, quote) }
  }

  _ = plan.verify(fleet, chosen)
  spares = unshipped_substitutes(fleet, chosen.outcomes)
  needs_by_line = kept_for_by_line(fleet, chosen)
  var quotes = List<Quote>(), kinds = Kinds.new(), spare_for_kind = Map<Size, Size?>()
  for line, outcome in chosen.outcomes {
    var machine: Size? = if outcome is :returned(sent) { sent } else { fleet.original_of(line) }
    if machine is none {
      machine = spare_for_kind.get_or_insert_by(kinds.kind_of(fleet.lines[line].specs), () => {
        spares.first_where(spare => eligibility.refusal(fleet, line, spare) is none)
      })
    }

    may_rent = eligibility.may_stay_rented(fleet, line)
    kept_for = needs_by_line.get(line)
    quotes.push(Quote {
      line,
      renting: if may_rent { pricing.run_out_cost(fleet, line, kept_for) } else { none },
      buying: pricing.buyout_cost(fleet, line),
      returning: machine.map(offered => for_return(fleet, line, offered)),
      kept_for,
    })
  }

  quotes.sort_by(quote => quote.closing())
  quotes
}

// Tries every machine on one line. Those that may close it come first, from the cheapest.
pub fn for_machines(fleet: Fleet, line: Size) -> List<ReturnQuote> {
  claim result.size == fleet.machines.size and result.all_distinct(quote => quote.machine)
  claim every quote in result { is_truthful(fleet, line, quote) }

  var quotes = List.filled_by(fleet.machines.size, machine => for_return(fleet, line, machine))
  quotes.sort_by(quote => (quote.answer is :refused(_), quote.cost() else 0))
  quotes
}

fn for_return(fleet: Fleet, line: Size, machine: Size) -> ReturnQuote {
  if eligibility.refusal(fleet, line, machine) is some(reason) {
    return ReturnQuote { machine, answer: :refused(reason) }
  }

  cost = if fleet.original_of(line) == machine {
    pricing.return_cost(fleet, line, machine)
  } else {
    pricing.early_return_charges(fleet, line).total()
      + pricing.stand_in_cost(fleet, machine, :quoting)
  }

  ReturnQuote { machine, answer: :costs(cost) }
}

fn kept_for_by_line(fleet: Fleet, chosen: Plan) -> Map<Size, Size> {
  var needs = Map<Size, Size>()
  for keeping in chosen.kept {
    if fleet.line_of(keeping.machine) is some(line) { needs[line] = keeping.need }
  }

  needs
}

// The cheapest comes first.
fn unshipped_substitutes(fleet: Fleet, outcomes: [Outcome]) -> List<Size> {
  var is_free = List.filled_by(fleet.machines.size, at => eligibility.may_stand_in(fleet, at))
  for outcome in outcomes {
    if outcome is :returned(machine) { is_free[machine] = false }
  }

  var spares = List<Size>()
  for machine, free in is_free {
    if free { spares.push(machine) }
  }

  spares.sort_by_int(machine => pricing.stand_in_cost(fleet, machine, :quoting).units)
  spares
}

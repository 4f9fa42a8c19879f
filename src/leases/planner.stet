// Finds the cheapest plan. Every line starts with the cheaper way to hold on to it, and a
// solver then picks the returns that save most against that. If machines have to be kept for
// needs, they're picked together with the returns. A retired lease's machines go back ahead of any
// saving, unless `needed` or the needs can't be met without them.
import ./eligibility
import ./fleet { Fleet }
import ./market { Gap, Market, Offer, Use }
import ./matching
import ./money { Money }
import ./plan { Keeping, Outcome, Plan }
import ./pricing
import ./reserving { Suits }
import ./specs { Kinds }

// The search isn't trusted to keep the rules, so its plan is verified before any caller sees it.
pub fn cheapest(fleet: Fleet) -> Plan {
  claim plan.keeps_rules(fleet, result)

  chosen = search(fleet)
  _ = plan.verify(fleet, chosen) catch _ { panic("the planner broke a rule") }
  chosen
}

// There are two solvers. matching.stet came first, and can't keep machines for needs.
// reserving.stet could solve every fleet, at the same cost and with as few machines shipped, and
// is often faster. But where plans tie it may pick other machines, or pair them with other lines,
// so using it here without needs would change people's packing lists.
fn search(fleet: Fleet) -> Plan {
  lost = fleet.lost_lines()
  holdings = List.filled_by(fleet.lines.size, line => holding(fleet, line))
  market = market_of(fleet, lost, holdings)
  if fleet.needs.all(need => need.count == 0) {
    return Plan { outcomes: outcomes_of(fleet, lost, holdings, matching.best_uses(market)) }
  }

  suits = List.filled_by(fleet.machines.size, machine => suits_of(fleet, holdings, machine))
  best = reserving.best_choice(market, fleet.needs.map(need => need.count), suits)
  var chosen = Plan { outcomes: outcomes_of(fleet, lost, holdings, best.uses) }
  for machine, kept_for in best.kept_for {
    need = kept_for else continue
    chosen.kept.push(Keeping { need, machine })
    if fleet.line_of(machine) is some(line) {
      chosen.outcomes[line] = holding(fleet, line, need).outcome
    }
  }

  chosen
}

fn outcomes_of(fleet: Fleet, lost: [Size], holdings: [Holding], uses: [Use]) -> List<Outcome> {
  var outcomes = holdings.map(held => held.outcome)
  for machine, use in uses {
    own_line = fleet.line_of(machine)
    match use {
      :stays => {}
      :closes_own_line => outcomes[own_line else panic("it has a line")] = :returned(machine)
      :fills(gap) => {
        outcomes[lost[gap]] = :returned(machine)
        if own_line is some(line) { outcomes[line] = :bought_out }
      }
    }
  }

  outcomes
}

fn suits_of(fleet: Fleet, holdings: [Holding], machine: Size) -> Suits {
  needs = fleet.suited(machine, fleet.needs)
  line = fleet.line_of(machine) else return Suits { free: needs }
  var suits = Suits {}
  for need in needs {
    if fleet.needs[need].outlasts(fleet.lines[line], fleet.date) {
      suits.costly.push(need)
    } else {
      suits.free.push(need)
    }
  }

  // Making the machine ours costs the same, however long the need outlasts its lease.
  if suits.costly.first() is some(need) {
    suits.cost = holding(fleet, line, need).cost - holdings[line].cost
  }

  suits
}

type Holding { outcome: Outcome, cost: Money }

// The cheaper of renting on and buying out. Renting wins a tie, since its money is paid later.
fn holding(fleet: Fleet, line: Size, kept_for: Size? = none) -> Holding {
  buying = Holding { outcome: :bought_out, cost: pricing.buyout_cost(fleet, line) }
  if not eligibility.may_stay_rented(fleet, line) { return buying }
  cost = pricing.run_out_cost(fleet, line, kept_for)
  if cost <= buying.cost { Holding { outcome: :rented, cost } } else { buying }
}

// It has an offer for each machine, and a gap for each of the lost lines.
fn market_of(fleet: Fleet, lost: [Size], holdings: [Holding]) -> Market {
  var wanted = Kinds.new(), gaps = List<Gap>()
  for line in lost {
    saving = holdings[line].cost - pricing.early_return_charges(fleet, line).total()
    gaps.push(Gap { kind: wanted.kind_of(fleet.lines[line].specs), saving })
  }

  // Machines that fit the same gaps are one kind of offer, however else they differ.
  var offer_kinds = Map<List<Size>, Size>(), offers = List<Offer>()
  for at, machine in fleet.machines {
    fits = if eligibility.may_stand_in(fleet, at) {
      wanted.met_by(fleet.terms.specs, machine.specs)
    } else {
      List<Size>()
    }

    kind = offer_kinds.get_or_insert(fits, offer_kinds.size)
    offers.push(offer_of(fleet, holdings, at, kind))
  }

  limit = fleet.machines.count(machine => machine.works()) - fleet.needed
  Market { offers, gaps, gap_kind_count: wanted.count(), fits: offer_kinds.keys(), limit }
}

// A leased machine's prices are set against holding on to its line.
fn offer_of(fleet: Fleet, holdings: [Holding], machine: Size, kind: Size) -> Offer {
  offer = Offer {
    kind,
    is_limited: fleet.machines[machine].works(),
    own_saving: 0,
    filling_cost: pricing.stand_in_cost(fleet, machine, :planning),
  }

  line = fleet.line_of(machine) else return offer
  if eligibility.refusal(fleet, line, machine) is not none { return offer }

  is_due_back = fleet.is_retired(line)
  saving = holdings[line].cost - pricing.return_cost(fleet, line, machine)
  Offer { ..offer, is_due_back, own_saving: if is_due_back { saving } else { max(saving, 0) } }
}

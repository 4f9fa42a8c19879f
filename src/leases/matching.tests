import graph
import random
import ./market { Gap, Offer }

fn offer(kind: Size, own_saving: Money = 0, filling_cost: Money = 0) -> Offer {
  Offer { kind, is_limited: true, own_saving, filling_cost }
}

// Offers of kind 0 fill only gaps of kind 0, and those of kind 1 fill either kind.
fn solve(take offers: List<Offer>, take gaps: List<Gap>, limit: Size) -> List<Use> {
  best_uses(Market { offers, gaps, gap_kind_count: 2, fits: [[0], [0, 1]], limit })
}

test "the limit goes to the largest savings, and a tie to the first" {
  expect solve([offer(0, 5), offer(0, 9), offer(0, 5), offer(0, 0)], [], 2)
    == [:closes_own_line, :closes_own_line, :stays, :stays]
}

test "nothing is shipped for no saving, and an offer's own line wins a tie" {
  gaps: List<Gap> = [Gap { kind: 0, saving: 7 }]
  expect solve([offer(0, filling_cost: 7)], gaps, 1) == [:stays]
  expect solve([offer(0, own_saving: 7)], gaps, 1) == [:closes_own_line]
}

test "a strong machine moves aside to the gap that only it can fill" {
  gaps: List<Gap> = [Gap { kind: 0, saving: 90 }, Gap { kind: 1, saving: 50 }]
  expect solve([offer(1), offer(0, filling_cost: 10)], gaps, 1) == [:fills(0), :stays]
  expect solve([offer(1), offer(0, filling_cost: 10)], gaps, 2) == [:fills(1), :fills(0)]
}

test "a substitute is relieved so that it can close its own line" {
  offers: List<Offer> = [offer(0, own_saving: 30), offer(0, filling_cost: 10)]
  expect solve(offers, [Gap { kind: 0, saving: 90 }], 2) == [:closes_own_line, :fills(0)]
}

const most_cents = 1000

fn random_market(seed: u64) -> Market {
  var rng = random.new(seed)
  cents = if rng.below(2) == 0 { 5 } else { most_cents }  // Small amounts make many ties.
  gap_kind_count = 1 + rng.below(7)
  var fits = List.filled(1 + rng.below(7), List<Size>())
  for edit kinds in fits {
    for kind in 0..gap_kind_count {
      if rng.below(3) == 0 { kinds.push(kind) }
    }
  }

  offers = List.filled_by(rng.below(40), _ => Offer {
    kind: rng.below(fits.size),
    is_limited: rng.below(4) > 0,
    own_saving: Money.units(rng.below(2) * rng.below(cents / 2)),
    filling_cost: Money.units(rng.below(cents / 2)),
  })

  gaps = List.filled_by(rng.below(25), _ => Gap {
    kind: rng.below(gap_kind_count),
    saving: Money.units(rng.below(cents) - cents / 5),
  })

  Market { offers, gaps, gap_kind_count, fits, limit: rng.below(30) }
}

// Also expects that the uses are ones that the market allows.
fn saving_of(market: Market, uses: [Use]) -> Money {
  var saving: Money = 0, filled = Set<Size>(), limited = 0
  for at, item in market.offers {
    match uses[at] {
      :stays => continue
      :closes_own_line => {
        expect item.own_saving > 0
        saving += item.own_saving
      }
      :fills(gap) => {
        expect not filled.has(gap) and market.fits[item.kind].has(market.gaps[gap].kind)
        filled.add(gap)
        saving += market.gaps[gap].saving - item.filling_cost
      }
    }

    limited += Int(item.is_limited)
  }

  expect limited <= market.limit
  saving
}

data Best { saving: Money, shipped: Int }

// The same problem as a plain flow, with a node for every offer and gap. Each unit of flow costs
// `most_cents` less what it saves, and a unit that ships nothing goes straight to the sink. To
// break ties, shipping a machine weighs 1, and a cent weighs more than shipping them all.
fn best_by_plain_flow(market: Market) -> Best {
  (source, sink, limiter, first_offer) = (0, 1, 2, 3)
  first_gap = first_offer + market.offers.size
  units = market.offers.size
  var edges: List<(Int, Int, Int, Int)> = [
    (source, sink, units, most_cents),
    (source, limiter, market.limit, 0),
  ]
  for at, item in market.offers {
    edges.push((if item.is_limited { limiter } else { source }, first_offer + at, 1, 0))
    edges.push((first_offer + at, sink, 1, most_cents - item.own_saving.units))
    for to, gap in market.gaps {
      if market.fits[item.kind].has(gap.kind) {
        edges.push((first_offer + at, first_gap + to, 1, item.filling_cost.units))
      }
    }
  }

  for at, gap in market.gaps {
    edges.push((first_gap + at, sink, 1, most_cents - gap.saving.units))
  }

  network = graph.Network.from_edges(first_gap + market.gaps.size, edges.map(e => (e.0, e.1)))
    else panic("every node is in range")
  cent = units + 1
  costs = edges.map(e => u32(e.3 * cent + Int(first_offer <= e.1 < first_gap)))
  flow = network.min_cost_flow(source, sink, edges.map(e => u32(e.2)), costs, units)
  weight = Int(flow.cost(costs))
  Best { saving: Money.units(units * most_cents - weight / cent), shipped: weight % cent }
}

test "it saves as much as a plain min-cost flow, with as few machines" {
  for seed in 0..3000 {
    market = random_market(u64(seed))
    uses = best_uses(market)
    shipped = uses.count(use => use is not :stays)
    expect Best { saving: saving_of(market, uses), shipped } == best_by_plain_flow(market)
  }
}

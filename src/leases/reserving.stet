// The solver for a Market in which some offers have to be kept for needs: of the choices that meet
// every need, return the most offers that are due back and then save the most, it finds one that
// ships the fewest.
//
// It poses that as an assignment. An offer that's assigned to nothing closes its own line, if that
// saves anything or it's due back, so each of its bids includes what that gives up. The demands
// are:
// - each kind of gap, which takes an offer for each gap, or else forgoes that gap's saving;
// - each need;
// - the reserve, which is the other offers that have to stay because of the market's limit.
import ./assignment { Bid, Cost, Supply }
import ./market { Market, Offer, Use }
import ./money { Money }

// The needs that an offer can be kept for, at no more cost than its staying or at `cost` more. Only
// a limited offer has any.
pub data Suits { free: List<Size> = [], costly: List<Size> = [], cost: Money = 0 }

// Both are by offer.
pub data Choice { uses: List<Use>, kept_for: List<Size?> }

// `counts` is by need, and `suits` is by offer. The needs have to be ones that can be met.
pub fn best_choice(market: Market, counts: [Size], suits: [Suits]) -> Choice {
  // The demands are numbered with the needs first, then the reserve, and then the kinds of gap.
  reserve = counts.size
  staying = market.offers.count(offer => offer.is_limited) - market.limit
  var demands = copy counts
  demands.push(max(staying - counts.sum(), 0))
  demands.grow_by(market.gap_kind_count, 0)

  var supply = Supply.new()
  penalty = outweighing_all(market, suits)
  for at, offer in market.offers { supply.add(bids(market, offer, suits[at], reserve, penalty)) }

  // Each gap adds a candidate that stands for leaving it open.
  for gap in market.gaps {
    demand = gap_demand(gap.kind, reserve)
    demands[demand] += 1
    supply.add([Bid { demands: [demand], cost: weigh(market, max(gap.saving, 0), shipped: 0) }])
  }

  met = assignment.cheapest(supply, demands) catch _ { panic("the needs can be met") }
  read_choice(market, met, reserve)
}

fn gap_demand(kind: Size, reserve: Size) -> Size { reserve + 1 + kind }

// Whether it closes its own line, if it has no other use and the limit allows.
fn would_return(offer: Offer) -> Bool { offer.is_due_back or offer.own_saving > 0 }

// An offer that's due back pays the penalty for any other use.
fn bids(market: Market, offer: Offer, suits: Suits, reserve: Size, penalty: Cost) -> List<Bid> {
  var given_up = weigh(market, offer.own_saving, -Int(would_return(offer)))
  if offer.is_due_back { given_up += penalty }
  var free = copy suits.free
  if offer.is_limited { free.push(reserve) }

  [
    Bid { demands: free, cost: given_up },
    Bid { demands: suits.costly, cost: given_up + weigh(market, suits.cost, shipped: 0) },
    Bid {
      demands: market.fits[offer.kind].map(kind => gap_demand(kind, reserve)),
      cost: given_up + weigh(market, offer.filling_cost, shipped: 1),
    },
  ]
}

// To break ties, each machine that's shipped weighs 1, and a cent weighs more than all of them.
fn weigh(market: Market, cost: Money, shipped: Int) -> i128 {
  i128(cost.units) * (market.offers.size + 1) + shipped
}

// More than the weights of any two choices can differ by.
fn outweighing_all(market: Market, suits: [Suits]) -> Cost {
  var total: i128 = 1
  for gap in market.gaps { total += weigh(market, max(gap.saving, 0), shipped: 0) }
  for at, offer in market.offers {
    total += weigh(market, offer.own_saving.abs() + offer.filling_cost + suits[at].cost, shipped: 1)
  }

  total
}

// `met` has the demand that each offer meets, and then whether each gap is left open.
fn read_choice(market: Market, met: [Size?], reserve: Size) -> Choice {
  var to_fill = List.filled(gap_demand(market.gap_kind_count, reserve), List<Size>())
  for at, gap in reverse market.gaps {
    if met[market.offers.size + at] is none { to_fill[gap_demand(gap.kind, reserve)].push(at) }
  }

  var choice = Choice {
    uses: List.filled(market.offers.size, Use.stays),
    kept_for: List<Size?>.filled(market.offers.size, none),
  }

  for at, offer in market.offers {
    match met[at] {
      none => if would_return(offer) { choice.uses[at] = :closes_own_line }
      some(need) if need < reserve => choice.kept_for[at] = need
      some(demand) if demand > reserve =>
        choice.uses[at] = :fills(to_fill[demand].pop() else panic("a gap isn't left open for it"))
      some(_) => {}
    }
  }

  choice
}

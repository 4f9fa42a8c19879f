// The solver for a Market with no needs: it chooses the fewest machines to ship that save the most
// money. `planner.search` says why reserving.stet hasn't replaced it.
//
// This is a min-cost flow, solved by successive best paths: each round ships one more machine, and
// may move earlier substitutes to make room for it. No round saves more than the one before, so
// it's right to stop at the limit, or when nothing more is saved.
//
// Filling a gap saves the gap's saving less the offer's cost, whichever two they are. So a path's
// worth depends only on its two ends, and the search can run over kinds of machine, which are few,
// and not over machines. `graph.min_cost_flow` can't use that, and its costs have only 32 bits.
//
// Offers that are due back come before any saving: as many as the limit allows close their own
// lines.
import ./market { Market, Use }
import ./money { Money }

// Returns what to do with each offer.
pub fn best_uses(market: Market) -> List<Use> {
  var solver = Solver.new(market)
  solver.ship(market, is_limited: false, market.offers.size)
  solver.ship(market, is_limited: true, market.limit)
  solver.into_uses()
}

type Role = idle | own_line | substitute

// The gaps of one kind, and how many substitutes of each kind are filling them.
type GapGroup {
  open: List<Size> = [],  // The best is last.
  filled: List<Size> = [],
  filled_by: Map<Size, Int> = Map(),
}

// Of two moves that save the same, the better one takes a machine off the packing list.
type Gain { saving: Money, spares_a_machine: Bool = false }

Gain is Ordered

// `relief` is what's regained if this offer stops filling a gap, and closes its own line or stays.
type Substitute { offer: Size, relief: Gain }

fn has_more_relief(a: Substitute, b: Substitute) -> Bool { a.relief > b.relief }

type Solver {
  roles: List<Role>,
  substitutes: List<Heap<Substitute>>,  // by kind of offer
  groups: List<GapGroup>,               // by kind of gap
}

// A path makes a substitute of `start`. It ends by filling an open gap, or by relieving another
// substitute.
type Route { start: Size, end: End, gain: Gain }
type End = fill(gap_kind: Size) | relieve(offer_kind: Size)

// How a search first reached each kind, from which a path is traced back.
type Trail { to_offers: List<Arrival>, to_gaps: List<Arrival> }
type Arrival = unseen | start | from(kind: Size)

fn Solver.new(market: Market) -> Solver {
  var groups = List.filled(market.gap_kind_count, GapGroup {})
  for at, gap in reverse market.gaps { groups[gap.kind].open.push(at) }
  for edit group in groups { group.open.sort_by(at => market.gaps[at].saving) }

  Solver {
    roles: List.filled(market.offers.size, Role.idle),
    substitutes: List.filled_by(market.fits.size, _ => Heap<Substitute>()),
    groups,
  }
}

// Ships at most `count` of the limited offers, or of the others: those that are due back, and then
// the rest for as long as that saves money.
fn Solver.ship(edit self, market: Market, is_limited: Bool, count: Size) {
  // These lists have their best offer last.
  var by_saving = List<Size>(), by_cost = List.filled(market.fits.size, List<Size>())
  var due_back = List<Size>()
  for at, offer in reverse market.offers {
    if offer.is_limited != is_limited { continue }
    if offer.is_due_back { due_back.push(at) }
    if offer.own_saving > 0 { by_saving.push(at) }
    by_cost[offer.kind].push(at)
  }

  due_back.sort_by(at => market.offers[at].own_saving)
  by_saving.sort_by(at => market.offers[at].own_saving)
  for edit offers in by_cost { offers.sort_by(at => -market.offers[at].filling_cost) }

  var left = count
  while left > 0 and due_back.pop() is some(offer) {
    @roles[offer] = :own_line
    left -= 1
  }

  while left > 0 {
    var starts = List<Size>()
    for edit offers in by_cost {
      if @best_idle(edit offers) is some(offer) { starts.push(offer) }
    }

    (best, trail) = @search(market, starts)

    // Closing an offer's own line opens no new path, so one search serves for a run of these.
    while left > 0 and @best_idle(edit by_saving) is some(offer) {
      own_gain = Gain { saving: market.offers[offer].own_saving }
      if best is some(route) and route.gain > own_gain { break }
      @roles[offer] = :own_line
      left -= 1
    }

    route = best else return
    if left > 0 and @roles[route.start] is :idle {
      @follow(market, route, trail)
      left -= 1
    }
  }
}

// Returns the last offer that's still idle, and drops those after it.
fn Solver.best_idle(self, edit offers: List<Size>) -> Size? {
  while offers.last() is some(offer) {
    if @roles[offer] is :idle { return offer }
    _ = offers.pop()
  }

  none
}

// Finds the path that saves most, if any saves something. The cheapest start goes first, so no kind
// has to be visited twice.
fn Solver.search(self, market: Market, take starts: List<Size>) -> (Route?, Trail) {
  var best: Route? = none
  var trail = Trail {
    to_offers: List.filled(@substitutes.size, Arrival.unseen),
    to_gaps: List.filled(@groups.size, Arrival.unseen),
  }

  starts.sort_by(at => market.offers[at].filling_cost)
  for start in starts {
    offer = market.offers[start]
    @visit_ends(market, offer.kind, edit trail, (end, worth) => {
      gain = Gain { ..worth, saving: worth.saving - offer.filling_cost }
      if best is some(route) and route.gain >= gain { return }
      if gain.saving > 0 { best = Route { start, end, gain } }
    })
  }

  (best, trail)
}

// Reports each end that can be reached from this kind of offer and isn't on the trail yet.
fn Solver.visit_ends(
  self,
  market: Market,
  first_kind: Size,
  edit trail: Trail,
  report: fn(End, Gain),
) {
  if trail.to_offers[first_kind] is not :unseen { return }
  trail.to_offers[first_kind] = :start
  var pending: List<Size> = [first_kind]
  while pending.pop() is some(kind) {
    if @substitutes[kind].peek() is some(substitute) { report(:relieve(kind), substitute.relief) }
    for gap_kind in market.fits[kind] {
      if trail.to_gaps[gap_kind] is not :unseen { continue }
      trail.to_gaps[gap_kind] = :from(kind)
      group = @groups[gap_kind]
      if group.open.last() is some(gap) {
        report(:fill(gap_kind), Gain { saving: market.gaps[gap].saving })
      }

      for displaced, count in group.filled_by {
        if count == 0 or trail.to_offers[displaced] is not :unseen { continue }
        trail.to_offers[displaced] = :from(gap_kind)
        pending.push(displaced)
      }
    }
  }
}

// Carries out a path, from its end back to its start.
fn Solver.follow(edit self, market: Market, route: Route, trail: Trail) {
  var kind = match route.end {
    :fill(gap_kind) => {
      edit group = @groups[gap_kind]
      group.filled.push(group.open.pop() else panic("the search saw an open gap"))
      @move_in(gap_kind, trail)
    }
    :relieve(offer_kind) => {
      relieved = @substitutes[offer_kind].pop(has_more_relief) else panic("the search saw one")
      @roles[relieved.offer] = if relieved.relief.spares_a_machine { :idle } else { :own_line }
      offer_kind
    }
  }

  while trail.to_offers[kind] is :from(gap_kind) {
    @groups[gap_kind].filled_by.get_or_insert(kind, 0) -= 1
    kind = @move_in(gap_kind, trail)
  }

  offer = market.offers[route.start]
  relief = Gain {
    saving: offer.filling_cost + offer.own_saving,
    spares_a_machine: offer.own_saving == 0,
  }

  @substitutes[kind].push(Substitute { offer: route.start, relief }, has_more_relief)
  @roles[route.start] = :substitute
}

// Adds a substitute of the kind by which the search reached these gaps, and returns that kind.
fn Solver.move_in(edit self, gap_kind: Size, trail: Trail) -> Size {
  :from(kind) = trail.to_gaps[gap_kind] else panic("a gap on a path was reached from an offer")
  @groups[gap_kind].filled_by.increment(kind)
  kind
}

// Pairs each filled gap with a substitute. Any of the right kind will do.
fn Solver.into_uses(take self) -> List<Use> {
  var uses = @roles.map(role => if role is :own_line { Use.closes_own_line } else { Use.stays })
  for edit group in @groups {
    for kind, count in group.filled_by {
      for _ in 0..count {
        substitute = @substitutes[kind].pop(has_more_relief) else panic("each one was counted")
        uses[substitute.offer] = :fills(group.filled.pop() else panic("each one fills a gap"))
      }
    }
  }

  uses
}

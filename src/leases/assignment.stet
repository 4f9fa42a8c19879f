// Meets several demands at the least cost, with each candidate meeting one at most. It knows
// nothing of leases.
//
// This is a min-cost flow, solved by successive shortest paths: each path meets one more unit of a
// demand, and may move earlier candidates to do so. Candidates that can meet the same demands form
// a pool, and the search runs over pools, which are few. A candidate may bid in several pools, so
// unlike those of the matching, a path here has costs along its whole length.

// It's wider than money, so that a caller can scale its costs to break ties.
pub type Cost = i128 where it >= 0

// A candidate can meet any one of these demands, at this cost.
pub data Bid { demands: List<Size>, cost: Cost = 0 }

// These demands together want more than all the candidates for any of them, and each is one that
// could be left short when as many candidates as possible are placed.
pub data Shortage { demands: List<Size>, wanted: Int, candidates: Int }

// The candidates, numbered in the order that they're added.
pub type Supply { pools: Map<List<Size>, Size>, prices: List<List<Price>> }

type Price { pool: Size, cost: Cost }

// Every candidate starts in this pool, which meets no demand and costs nothing.
const idle: Size = 0

pub fn Supply.new() -> Supply {
  Supply { pools: Map.of_pairs([(List<Size>(), idle)]), prices: [] }
}

// No two of a candidate's bids may name the same demand.
pub fn Supply.add(edit self, bids: [Bid]) {
  var prices: List<Price> = [Price { pool: idle, cost: 0 }]
  for bid in bids {
    if bid.demands.is_empty() { continue }
    prices.push(Price { pool: @pools.get_or_insert(bid.demands, @pools.size), cost: bid.cost })
  }

  @prices.push(prices)
}

// Returns the demand that each candidate meets, given how many each demand takes.
pub fn cheapest(supply: Supply, counts: [Size]) -> List<Size?> fails Shortage {
  var solver = Solver.new(supply, counts.size), search = Search.new(solver.potentials.size)
  for demand, count in counts {
    for met in 0..count {
      if not solver.find_path(demand, edit search) { fail solver.shortage(search, count - met) }
      solver.follow(supply, search)
    }
  }

  solver.demands_met()
}

// A candidate that could change pools, and what that would add to the cost.
type Move { cost: i128, candidate: Size }

fn is_cheaper(a: Move, b: Move) -> Bool { (a.cost, a.candidate) < (b.cost, b.candidate) }

type Pool {
  meeting: Map<Size, Int> = Map(),  // how many of its candidates meet each demand, if any do

  // By the pool that they'd leave. A heap may hold candidates that have left it, but never first.
  moves_in: Map<Size, Heap<Move>> = Map(),
}

// The search's nodes are the pools, and then the demands.
type Solver {
  pools: List<Pool>,
  pools_for: List<List<Size>>,  // by demand
  pool_of: List<Size>,          // by candidate
  potentials: List<i128>,       // by node, to keep each step of a search from being negative
}

fn Solver.new(supply: Supply, demand_count: Size) -> Solver {
  var solver = Solver {
    pools: List.filled_by(supply.pools.size, _ => Pool {}),
    pools_for: List.filled(demand_count, List<Size>()),
    pool_of: List.filled(supply.prices.size, idle),
    potentials: List.filled(supply.pools.size + demand_count, i128(0)),
  }

  for demands, pool in supply.pools {
    for demand in demands { solver.pools_for[demand].push(pool) }
  }

  for candidate, prices in supply.prices { solver.offer_moves(candidate, prices) }
  solver
}

// A path leads from a demand to a pool that can meet it. That pool then takes a candidate from
// another pool, or gives up another demand, and so on until an idle candidate is taken.
fn Solver.find_path(self, demand: Size, edit search: Search) -> Bool {
  search.start_at(@pools.size + demand)
  while search.visit_next() is some(from) {
    if from == idle { return true }
    so_far = search.distance_to(from) + @potentials[from]
    if from >= @pools.size {
      for pool in @pools_for[from - @pools.size] {
        search.reach(pool, so_far - @potentials[pool], :meets(from))
      }

      continue
    }

    for pool, moves in @pools[from].moves_in {
      move = moves.peek() else panic("an empty heap is removed")
      search.reach(pool, so_far + move.cost - @potentials[pool], :gives(from, move.candidate))
    }

    for other, _ in @pools[from].meeting {
      node = @pools.size + other
      search.reach(node, so_far - @potentials[node], :loses(from))
    }
  }

  false
}

// Carries out the path that was found, from its end back to its start.
fn Solver.follow(edit self, supply: Supply, search: Search) {
  for node in search.visited {
    @potentials[node] += search.distance_to(node) - search.distance_to(idle)
  }

  var node = idle
  loop {
    match search.label(node).step {
      :start => return
      :gives(pool, candidate) => {
        @move(candidate, supply.prices[candidate], pool)
        node = pool
      }
      :meets(demand_node) => {
        @pools[node].meeting.increment(demand_node - @pools.size)
        node = demand_node
      }
      :loses(pool) => {
        demand = node - @pools.size
        @pools[pool].release(demand)
        node = pool
      }
    }
  }
}

fn Pool.release(edit self, demand: Size) {
  edit count = @meeting.get(demand) else panic("the pool meets this demand")
  count -= 1
  if count == 0 { _ = @meeting.swap_remove(demand) }
}

fn Solver.move(edit self, candidate: Size, prices: [Price], to: Size) {
  from = replace(edit @pool_of[candidate], to)
  for price in prices {
    if price.pool == from { continue }
    edit moves = @pools[price.pool].moves_in.get(from) else panic("its moves were offered")
    while moves.peek() is some(move) and @pool_of[move.candidate] != from { moves.pop(is_cheaper) }
    if moves.is_empty() { _ = @pools[price.pool].moves_in.swap_remove(from) }
  }

  @offer_moves(candidate, prices)
}

// Offers the candidate to each of its pools but the one that it's in.
fn Solver.offer_moves(edit self, candidate: Size, prices: [Price]) {
  from = @pool_of[candidate]
  paid = prices.first_where(price => price.pool == from) else panic("it bid in its own pool")
  for price in prices {
    if price.pool == from { continue }
    move = Move { cost: price.cost - paid.cost, candidate }
    @pools[price.pool].moves_in.get_or_insert(from, Heap()).push(move, is_cheaper)
  }
}

// When a search finds no idle candidate, all that could meet the demands that it visited are
// meeting them already.
fn Solver.shortage(self, search: Search, unmet: Int) -> Shortage {
  var demands = List<Size>(), candidates = 0
  for node in search.visited.sorted() {
    if node < @pools.size {
      candidates += @pools[node].meeting.values().sum()
    } else {
      demands.push(node - @pools.size)
    }
  }

  Shortage { demands, wanted: candidates + unmet, candidates }
}

// Shares out each pool's demands among its candidates. Any of them will do.
fn Solver.demands_met(self) -> List<Size?> {
  var demands = List<Size?>.filled(@pool_of.size, none)
  var unshared = List.filled(@pools.size, List<Size>())
  for at, pool in @pools {
    for demand, count in pool.meeting { unshared[at].grow_by(count, demand) }
    unshared[at].sort()
  }

  for candidate, pool in reverse @pool_of { demands[candidate] = unshared[pool].pop() }
  demands
}

// How a path reaches a node: as a pool that meets a demand, as one that gives a candidate to
// another, or as a demand that loses a pool's candidate.
type Step =
  | start
  | meets(demand_node: Size)
  | gives(pool: Size, candidate: Size)
  | loses(pool: Size)

type Label { distance: i128, step: Step }
type Pending { distance: i128, node: Size }

// The idle pool wins a tie, which ends a search early.
fn is_nearer(a: Pending, b: Pending) -> Bool { (a.distance, a.node) < (b.distance, b.node) }

// Dijkstra's search. It's reused, so that a short path is cheap however many nodes there are.
type Search { labels: List<Label?>, pending: Heap<Pending>, visited: List<Size> }

fn Search.new(nodes: Size) -> Search {
  Search { labels: List<Label?>.filled(nodes, none), pending: Heap(), visited: [] }
}

fn Search.start_at(edit self, start: Size) {
  for node in @visited { @labels[node] = none }
  for pending in @pending.unordered() { @labels[pending.node] = none }
  @visited.clear()
  @pending.clear()
  @reach(start, 0, :start)
}

fn Search.reach(edit self, node: Size, distance: i128, step: Step) {
  if @labels[node] is some(label) and label.distance <= distance { return }
  @labels[node] = Label { distance, step }
  @pending.push(Pending { distance, node }, is_nearer)
}

fn Search.visit_next(edit self) -> Size? {
  loop {
    next = try @pending.pop(is_nearer)
    if next.distance > @distance_to(next.node) { continue }
    @visited.push(next.node)
    return next.node
  }
}

fn Search.label(self, node: Size) -> Label { @labels[node] else panic("the node was reached") }

fn Search.distance_to(self, node: Size) -> i128 { @label(node).distance }

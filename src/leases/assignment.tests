import graph
import random

data Problem { bids: List<List<Bid>>, counts: List<Size> }

fn solve(problem: Problem) -> List<Size?> {
  var supply = Supply.new()
  for bids in problem.bids { supply.add(bids) }
  cheapest(supply, problem.counts)
}

test "a candidate moves to a dearer demand that only it can meet" {
  bids: List<List<Bid>> = [
    [Bid { demands: [0] }, Bid { demands: [1], cost: 9 }],
    [Bid { demands: [0], cost: 7 }],
    [Bid { demands: [0], cost: 5 }],
  ]
  expect solve(Problem { bids, counts: [1, 0] }) == [0, none, none]
  expect solve(Problem { bids, counts: [1, 1] }) == [1, none, 0]
  expect solve(Problem { bids, counts: [1, 2] }) fails shortage
    and shortage == Shortage { demands: [1], wanted: 2, candidates: 1 }
}

fn random_problem(seed: u64) -> Problem {
  var rng = random.new(seed)
  most_cost = if rng.below(2) == 0 { 4 } else { 1000 }  // Small costs make many ties.
  counts = List.filled_by(1 + rng.below(6), _ => Size(rng.below(8)))
  bids = List.filled_by(rng.below(40), _ => {
    var own = List.filled_by(3, _ => Bid { demands: [], cost: i128(rng.below(most_cost)) })
    for demand in 0..counts.size {
      if rng.below(2) == 0 { own[rng.below(3)].demands.push(demand) }
    }

    own
  })

  Problem { bids, counts }
}

data Best { placed: Int, cost: i128 }

// The same problem as a plain flow, with a node for every candidate.
fn best_by_plain_flow(problem: Problem) -> Best {
  (source, sink, first_demand) = (0, 1, 2)
  first_candidate = first_demand + problem.counts.size
  var edges = List<(Int, Int, Int, Int)>()
  for demand, count in problem.counts { edges.push((first_demand + demand, sink, count, 0)) }
  for at, bids in problem.bids {
    edges.push((source, first_candidate + at, 1, 0))
    for bid in bids {
      for demand in bid.demands {
        edges.push((first_candidate + at, first_demand + demand, 1, Int(bid.cost)))
      }
    }
  }

  network = graph.Network.from_edges(
    first_candidate + problem.bids.size,
    edges.map(e => (e.0, e.1)),
  ) else panic("every node is in range")
  costs = edges.map(e => u32(e.3))
  flow = network.min_cost_flow(source, sink, edges.map(e => u32(e.2)), costs, problem.bids.size)
  Best { placed: flow.total, cost: flow.cost(costs) }
}

fn expect_real_shortage(problem: Problem, shortage: Shortage) {
  group = Set.of(shortage.demands)
  expect shortage.wanted == shortage.demands.sum(demand => Int(problem.counts[demand]))
  expect shortage.candidates
    == problem.bids.count(bids => bids.any(bid => bid.demands.any(demand => group.has(demand))))
  expect shortage.wanted > shortage.candidates

  // A demand could go short if as many candidates can be placed when it takes one fewer.
  for demand in shortage.demands {
    var smaller = copy problem
    smaller.counts[demand] -= 1
    expect best_by_plain_flow(smaller).placed == best_by_plain_flow(problem).placed
  }
}

test "it costs as little as a plain min-cost flow, or names a real shortage" {
  var short = 0
  for seed in 0..2000 {
    problem = random_problem(u64(seed))
    demands = solve(problem) catch shortage {
      expect_real_shortage(problem, shortage)
      short += 1
      continue
    }

    var cost: i128 = 0
    for at, bids in problem.bids {
      demand = demands[at] else continue
      bid = bids.first_where(own => own.demands.has(demand)) else panic("it made no such bid")
      cost += bid.cost
    }

    for demand, count in problem.counts { expect demands.count(met => met == demand) == count }
    expect cost == best_by_plain_flow(problem).cost
  }

  expect 500 <= short <= 1500
}

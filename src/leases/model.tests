// A slow model of the rules and prices, in whole cents. It only uses the library to build a Fleet,
// and has to stay apart from it, so that a slip there isn't repeated here.
import random
import ./fleet { Fleet, Line, Machine, Status }
import ./money { Money, Percent }
import ./plan { Outcome }
import ./samples { ram, today }
import ./specs { Scale }
import ./terms { Accepted, Closing, Damage, Substitutes, Terms }

data Lease { rent: Int, months: Int, residual: Int, ram: u8 }
data Laptop { lease: Int?, status: Status, dents: Size, is_wet: Bool, value: Int, ram: u8 }

pub type World {
  leases: List<Lease>,
  laptops: List<Laptop>,
  needed: Size,
  return_percent: Int,
  return_fee: Int,
  buyout_percent: Int,
  buyout_fee: Int,
  dent_charge: Int,
  accepted: Accepted,
  substitute_fee: Int,
  may_be_damaged: Bool,
  lost_may_stay_rented: Bool,
}

pub fn random_world(seed: u64) -> World {
  var rng = random.new(seed)
  leases = List.filled_by(1 + rng.below(4), _ => Lease {
    rent: rng.below(40),
    months: rng.below(6),
    residual: rng.below(150),
    ram: u8(rng.below(3)),
  })

  var laptops = List<Laptop>()
  for at in reverse 0..leases.size + 2 {
    if rng.below(5) < 2 { continue }
    laptops.push(Laptop {
      lease: if at < leases.size { at } else { none },
      status: [Status.in_use, :broken, :spare, :spare, :spare][rng.below(5)],
      dents: rng.below(2) * rng.below(3),
      is_wet: rng.below(10) == 0,
      value: rng.below(50),
      ram: u8(1 + rng.below(3)),
    })
  }

  World {
    needed: rng.below(1 + laptops.count(laptop => laptop.status is not :broken)),
    leases,
    laptops,
    return_percent: rng.below(101),
    return_fee: rng.below(15),
    buyout_percent: rng.below(101),
    buyout_fee: rng.below(15),
    dent_charge: rng.below(40),
    accepted: [Accepted.nothing, :owned, :owned_or_leased, :owned_or_leased][rng.below(4)],
    substitute_fee: rng.below(10),
    may_be_damaged: rng.below(2) == 0,
    lost_may_stay_rented: rng.below(2) == 0,
  }
}

pub fn World.fleet(self) -> Fleet {
  terms = Terms {
    specs: Map.of_pairs([("ram", Scale.at_least)]),
    early_return: Closing { rent_percent: Percent(@return_percent), fee: Money.units(@return_fee) },
    buyout: Closing { rent_percent: Percent(@buyout_percent), fee: Money.units(@buyout_fee) },
    substitutes: Substitutes {
      accepted: @accepted,
      fee: Money.units(@substitute_fee),
      may_be_damaged: @may_be_damaged,
    },
    damage: Damage {
      charges: Map.of_pairs([("dent", Money.units(@dent_charge))]),
      refused: ["wet"],
    },
    lost_may_stay_rented: @lost_may_stay_rented,
  }

  var lines = List<Line>(), machines = List<Machine>()
  for at, lease in @leases {
    lines.push(Line {
      lease: "L{at % 2}",
      serial: "S{at}",
      rent: Money.units(lease.rent),
      ends: today().plus_months(lease.months) else panic("that's in range"),
      residual: Money.units(lease.residual),
      specs: ram(lease.ram),
    })
  }

  for at, laptop in @laptops {
    var damage = List<Text>.filled(laptop.dents, "dent")
    if laptop.is_wet { damage.push("wet") }
    machines.push(Machine {
      serial: if laptop.lease is some(lease) { "S{lease}" } else { "OURS{at}" },
      ownership: if laptop.lease is none { :owned } else { :leased },
      status: laptop.status,
      damage,
      value: Money.units(laptop.value),
      specs: ram(laptop.ram),
    })
  }

  Fleet.new(terms, lines, machines, today(), @needed)
}

// What a plan costs to the end of every lease, or none if it breaks a rule.
pub fn World.cost(self, outcomes: [Outcome]) -> Int? {
  var working = 0, total = 0
  for at, laptop in @laptops {
    times_shipped = outcomes.count(outcome => outcome == :returned(at))
    if times_shipped > 1 { return none }
    if times_shipped == 1 and laptop.lease is some(own) and outcomes[own] is :rented { return none }
    if times_shipped == 0 and laptop.status is not :broken { working += 1 }
  }

  if working < @needed { return none }
  for at, outcome in outcomes { total += try @line_cost(at, outcome) }
  total
}

pub fn World.line_cost(self, at: Int, outcome: Outcome) -> Int? {
  lease = @leases[at]
  rent = lease.rent * lease.months
  is_early = Int(lease.months > 0)
  original = @laptops.first_where(laptop => laptop.lease == at)
  match outcome {
    :bought_out => (rent * @buyout_percent + 50) / 100 + is_early * @buyout_fee + lease.residual
    :rented => {
      if lease.months == 0 or (original is none and not @lost_may_stay_rented) { return none }
      if original is some(laptop) and @handover_cost(laptop, lease) is some(cost) {
        return rent + min(cost, lease.residual)
      }

      rent + lease.residual
    }
    :returned(sent) => {
      laptop = @laptops[sent]
      if laptop.status is :in_use { return none }
      cost = (rent * @return_percent + 50) / 100
        + is_early * @return_fee
        + try @handover_cost(laptop, lease)
      if laptop.lease == at { return cost }
      if original is not none or @accepted is :nothing { return none }
      if @accepted is :owned and laptop.lease is not none { return none }
      if laptop.dents > 0 and not @may_be_damaged { return none }
      cost + @substitute_fee
    }
  }
}

fn World.handover_cost(self, laptop: Laptop, lease: Lease) -> Int? {
  if laptop.is_wet or laptop.ram < lease.ram { return none }
  laptop.dents * @dent_charge + laptop.value
}

// Tries every way to finish the plan that has been begun.
pub fn World.least_cost(self, begun: [Outcome] = []) -> Int? {
  if begun.size == @leases.size { return @cost(begun) }
  var choices: List<Outcome> = [:rented, :bought_out]
  for at in 0..@laptops.size { choices.push(:returned(at)) }
  choices.retain(choice => @line_cost(begun.size, choice) is not none)
  choices.filter_map(choice => @least_cost(begun + [choice])).min()
}

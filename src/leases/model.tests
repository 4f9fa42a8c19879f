// A slow model of the rules and prices, in whole cents. It only uses the library to build a Fleet,
// and has to stay apart from it, so that a slip there isn't repeated here.
import random { Rng }
import time { Date }
import ./fleet { Fleet }
import ./money { Money, Percent }
import ./plan { Keeping, Outcome, Plan }
import ./records { Line, Machine, Need, Status }
import ./specs { Measure, Scale, Specs }
import ./spelling { Serial }
import ./terms { Accepted, Closing, Damage, Substitutes, Terms }

// These run from worst to best, which isn't the alphabet's order.
const cpus: List<Text> = ["pentium", "i5", "xeon", "m3"]
const keyboards: List<Text> = ["us", "uk"]

// One specification on each kind of scale. A none is a blank.
data Build { ram: Int?, grams: Int?, keyboard: Int?, cpu: Int? }

data Lease { rent: Int, ends: Date, residual: Int, build: Build, is_retired: Bool = false }

data Laptop { lease: Int?, status: Status, dents: Size, is_wet: Bool, value: Int, build: Build }

// A need.
data Team { count: Size, until: Date?, build: Build }

// A share is in hundredths of a percent.
pub type World {
  leases: List<Lease>,
  laptops: List<Laptop>,
  date: Date,
  needed: Size,
  return_share: Int,
  return_fee: Int,
  buyout_share: Int,
  buyout_fee: Int,
  dent_charge: Int,
  is_wet_priced: Bool,  // It's refused either way.
  accepted: Accepted,
  substitute_fee: Int,
  may_be_damaged: Bool,
  lost_may_stay_rented: Bool,
  teams: List<Team> = [],
  kept: List<Keeping> = [],  // Prices and searches suppose that these are kept.
  shipping_weight: Int = 0,  // It's added for each return to break ties, and isn't in the Fleet.
}

pub fn random_world(seed: u64, most_lines: Size = 4) -> World {
  var rng = random.new(seed)
  date = random_date(edit rng, months: 3)
  named = 1 + rng.below(4)
  leases = List.filled_by(1 + rng.below(most_lines), _ => Lease {
    rent: rng.below(40),
    ends: if rng.below(10) == 0 { date } else { random_date(edit rng, months: 9) },
    residual: rng.below(150),
    build: random_build(edit rng, grade: 0, known: named),
  })

  var laptops = List<Laptop>()
  for at in 0..leases.size + most_lines / 2 {
    if rng.below(5) < 2 { continue }
    laptops.push(Laptop {
      lease: if at < leases.size { at } else { none },
      status: [Status.in_use, :broken, :spare, :spare, :spare][rng.below(5)],
      dents: rng.below(2) * rng.below(3),
      is_wet: rng.below(10) == 0,
      value: rng.below(50),
      build: random_build(edit rng, grade: 1, known: 7),
    })
  }

  rng.shuffle(edit laptops)
  World {
    needed: rng.below(1 + laptops.count(laptop => laptop.status is not :broken)),
    leases,
    laptops,
    date,
    return_share: random_share(edit rng),
    return_fee: rng.below(15),
    buyout_share: random_share(edit rng),
    buyout_fee: rng.below(15),
    dent_charge: rng.below(40),
    is_wet_priced: rng.below(2) == 0,
    accepted: [Accepted.nothing, :owned, :owned_or_leased, :owned_or_leased][rng.below(4)],
    substitute_fee: rng.below(10),
    may_be_damaged: rng.below(2) == 0,
    lost_may_stay_rented: rng.below(2) == 0,
  }
}

// A world with up to three needs, which it may be unable to meet.
pub fn random_world_with_needs(seed: u64, most_lines: Size = 4) -> World {
  var world = random_world(seed, most_lines), rng = random.new(~seed)
  world.teams = List.filled_by(1 + rng.below(3), _ => Team {
    count: [0, 1, 1, 1, 2][rng.below(5)],
    until: match rng.below(4) {
      0 => none
      1 => max(world.date, world.leases[rng.below(world.leases.size)].ends)
      else => max(world.date, random_date(edit rng, months: 12))
    },
    build: random_build(edit rng, grade: 0, known: 2),
  })

  world
}

// The lines alternate between two leases. This retires the first, or the second, or both.
pub fn World.with_retired(self, seed: u64) -> World {
  var world = copy self
  for at, edit lease in world.leases { lease.is_retired = seed % 3 == 2 or at % 2 == seed % 3 }
  world
}

// The same world on the day that its last lease ends, with no machine needed.
pub fn World.at_last_end(self) -> World {
  last = @leases.map(lease => lease.ends).max() else panic("a world has a line")
  World { ..self, date: last, needed: 0 }
}

// Makes the amounts so coarse that many plans tie. Every cost is then a multiple of 100, which
// leaves room to count the machines that are shipped.
pub fn World.with_ties(self) -> World {
  var world = World {
    ..self,
    return_share: @return_share / 8000 * 10_000,
    buyout_share: @buyout_share / 5001 * 10_000,
    return_fee: @return_fee / 10 * 100,
    buyout_fee: @buyout_fee / 10 * 100,
    dent_charge: @dent_charge / 20 * 100,
    substitute_fee: 0,
    shipping_weight: 1,
  }

  for edit lease in world.leases {
    lease.rent = lease.rent / 25 * 100
    lease.residual = lease.residual / 50 * 100
  }

  for edit laptop in world.laptops { laptop.value = laptop.value / 30 * 100 }
  world
}

// A day in the months from December 2027 on, so that a new year and a leap day come soon. Half are
// at a month's end.
fn random_date(edit rng: Rng, months: Size) -> Date {
  elapsed = 11 + rng.below(months)
  (year, month) = (2027 + elapsed / 12, 1 + elapsed % 12)
  last = time.days_in_month(year, month)
  Date.of(year, month, last - rng.below(if rng.below(2) == 0 { 3 } else { last }))
    else panic("that day is in the month")
}

fn random_share(edit rng: Rng) -> Int {
  if rng.below(2) == 0 { 100 * rng.below(101) } else { rng.below(10_001) }
}

// A higher grade tends to be better. Each specification is filled in `known` times out of 8.
fn random_build(edit rng: Rng, grade: Int, known: Int) -> Build {
  Build {
    ram: if rng.below(8) < known { grade + rng.below(3) } else { none },
    grams: if rng.below(8) < known { 1400 - grade - rng.below(3) } else { none },
    keyboard: if rng.below(8) < known { Int(rng.below(6) == 0) } else { none },
    cpu: if rng.below(8) < known { grade + rng.below(3) } else { none },
  }
}

fn Build.specs(self) -> Specs {
  var values = Specs()
  if @ram is some(ram) { values["ram"] = :number(Measure(ram)) }
  if @grams is some(grams) { values["kg"] = :number(Measure.units(grams * 10)) }
  if @keyboard is some(at) { values["keyboard"] = :word(keyboards[at]) }
  if @cpu is some(at) { values["cpu"] = :word(cpus[at]) }
  values
}

fn Build.meets(self, wanted: Build) -> Bool {
  if wanted.ram is some(least) and not (@ram is some(ram) and ram >= least) { return false }
  if wanted.grams is some(most) and not (@grams is some(grams) and grams <= most) { return false }
  if wanted.cpu is some(worst) and not (@cpu is some(cpu) and cpu >= worst) { return false }
  wanted.keyboard is none or @keyboard == wanted.keyboard
}

fn Build.with_blanks_from(self, leased: Build) -> Build {
  Build {
    ram: @ram else leased.ram,
    grams: @grams else leased.grams,
    keyboard: @keyboard else leased.keyboard,
    cpu: @cpu else leased.cpu,
  }
}

pub fn World.fleet(self) -> Fleet {
  var terms = Terms {
    specs: Map.of_pairs([
      ("ram", Scale.at_least),
      ("kg", Scale.at_most),
      ("keyboard", Scale.same),
      ("cpu", Scale.ranked(cpus)),
    ]),
    early_return: Closing {
      rent_percent: Percent.units(@return_share),
      fee: Money.units(@return_fee),
    },
    buyout: Closing { rent_percent: Percent.units(@buyout_share), fee: Money.units(@buyout_fee) },
    substitutes: Substitutes {
      accepted: @accepted,
      fee: Money.units(@substitute_fee),
      may_be_damaged: @may_be_damaged,
    },
    damage: Damage {
      charges: Map.of_pairs([("dent", Money.units(@dent_charge))]),
      refused: ["wet"],
    },
    lost_may_stay_rented: @lost_may_stay_rented,
  }

  if @is_wet_priced { terms.damage.charges["wet"] = 0.01 }

  var lines = List<Line>(), machines = List<Machine>(), retired = List<Text>()
  for at, lease in @leases {
    lines.push(Line {
      lease: "L{at % 2}",
      serial: Serial("S{at}"),
      rent: Money.units(lease.rent),
      ends: lease.ends,
      residual: Money.units(lease.residual),
      specs: lease.build.specs(),
    })

    if lease.is_retired { retired.push(lines[at].lease) }
  }

  for at, laptop in @laptops {
    var damage = List<Text>.filled(laptop.dents, "dent")
    if laptop.is_wet { damage.push("wet") }
    machines.push(Machine {
      serial: Serial(if laptop.lease is some(lease) { "S{lease}" } else { "OURS{at}" }),
      ownership: if laptop.lease is none { :owned } else { :leased },
      status: laptop.status,
      damage,
      value: Money.units(laptop.value),
      specs: laptop.build.specs(),
    })
  }

  var needs = List<Need>()
  for at, team in @teams {
    needs.push(Need {
      name: "{at}",
      count: team.count,
      until: team.until,
      specs: team.build.specs(),
    })
  }

  batch = Fleet.new(terms, lines, machines, @date, @needed).with_retired(retired)
  if needs.is_empty() { batch } else { batch.with_needs(needs) }
}

pub fn World.suits(self, machine: Int, need: Int) -> Bool {
  laptop = @laptops[machine]
  build = if laptop.lease is some(own) {
    laptop.build.with_blanks_from(@leases[own].build)
  } else {
    laptop.build
  }

  laptop.status is :in_use | :spare and build.meets(@teams[need].build)
}

// Every way to keep suitable machines for the needs, in the machines' order, even if it leaves a
// need short.
pub fn World.partial_keepings(self) -> List<List<Keeping>> {
  var ways: List<List<Keeping>> = [[]]
  for machine in 0..@laptops.size {
    for way in copy ways {
      for need, team in @teams {
        if @suits(machine, need) and way.count(keeping => keeping.need == need) < team.count {
          ways.push(way + [Keeping { need, machine }])
        }
      }
    }
  }

  ways
}

pub fn World.full_keepings(self) -> List<List<Keeping>> {
  @partial_keepings().filter(way => way.size == @teams.sum(team => Int(team.count)))
}

// How many machines these needs take, and how many suit any of them.
pub fn World.wanted_and_suitable(self, needs: [Int]) -> (Int, Int) {
  machines = List.filled_by(@laptops.size, at => Int(at))
  suitable = machines.count(machine => needs.any(need => @suits(machine, need)))
  (needs.sum(need => Int(@teams[need].count)), suitable)
}

// Whether this need is left short by some way of keeping as many machines as can be kept.
pub fn World.could_go_short(self, need: Int) -> Bool {
  ways = @partial_keepings()
  most = ways.map(way => way.size).max()
  ways.any(
    way => way.size == most and way.count(keeping => keeping.need == need) < @teams[need].count
  )
}

pub fn World.keeping(self, kept: [Keeping]) -> World { World { ..self, kept } }

// What a plan costs with the machines that it keeps, or none if it breaks a rule.
pub fn World.plan_cost(self, chosen: Plan) -> Int? {
  if not @full_keepings().has(chosen.kept.sorted_by(keeping => keeping.machine)) { return none }
  @keeping(chosen.kept).cost(chosen.outcomes)
}

pub fn World.least_cost_for_needs(self) -> Int? {
  @full_keepings().filter_map(kept => @keeping(kept).least_cost_by_merging()).min()
}

pub fn World.is_needed_beyond(self, at: Int) -> Bool {
  @kept.any(
    keeping => @laptops[keeping.machine].lease == at
      and @leases[at].ends < (@teams[keeping.need].until else @date)
  )
}

// What a plan costs to the end of every lease, or none if it breaks a rule.
pub fn World.cost(self, outcomes: [Outcome]) -> Int? {
  var working = 0, total = 0
  for at, laptop in @laptops {
    times_shipped = outcomes.count(outcome => outcome == :returned(at))
    if times_shipped > 1 { return none }
    if times_shipped == 1 and laptop.lease is some(own) and outcomes[own] is :rented { return none }
    if times_shipped == 0 and laptop.status is not :broken { working += 1 }
  }

  if working < @needed { return none }
  for at, outcome in outcomes { total += try @line_cost(at, outcome) }
  total
}

// Whether a retired line is closed without its own machine, though that's spare or broken and the
// lessor takes it.
pub fn World.holds_back(self, at: Int, outcome: Outcome) -> Bool {
  own = @laptops.find_where(laptop => laptop.lease == at) else return false

  @leases[at].is_retired
    and @laptops[own].status is :spare | :broken
    and @handover_cost(@laptops[own], at) is not none
    and outcome != :returned(own)
}

// What a search counts for each machine that's held back. It's far more than any world's amounts.
const holding_back_weight = 1_000_000

pub fn World.line_cost(self, at: Int, outcome: Outcome) -> Int? {
  (try @line_price(at, outcome)) + holding_back_weight * Int(@holds_back(at, outcome))
}

fn World.line_price(self, at: Int, outcome: Outcome) -> Int? {
  lease = @leases[at]
  months = @payments_left(lease)
  rent = lease.rent * months
  is_early = Int(months > 0)
  original = @laptops.first_where(laptop => laptop.lease == at)
  match outcome {
    :bought_out => (rent * @buyout_share + 5000) / 10_000 + is_early * @buyout_fee + lease.residual
    :rented => {
      if lease.is_retired { return none }
      if months == 0 or (original is none and not @lost_may_stay_rented) { return none }
      if @is_needed_beyond(at) { return rent + lease.residual }
      if original is some(laptop) and @handover_cost(laptop, at) is some(cost) {
        return rent + min(cost, lease.residual)
      }

      rent + lease.residual
    }
    :returned(sent) => {
      laptop = @laptops[sent]
      if laptop.status is :in_use or @kept.any(keeping => keeping.machine == sent) { return none }
      cost = (rent * @return_share + 5000) / 10_000
        + is_early * @return_fee
        + @shipping_weight
        + try @handover_cost(laptop, at)
      if laptop.lease == at { return cost }
      if original is not none or @accepted is :nothing { return none }
      if @accepted is :owned and laptop.lease is not none { return none }
      if laptop.dents > 0 and not @may_be_damaged { return none }
      if laptop.dents == 0 and laptop.status is :broken { return none }
      cost + @substitute_fee
    }
  }
}

// A leased substitute's own line has to be bought out, which may cost more than renting it would,
// or than handing it back if its lease has ended.
pub fn World.quoted_return(self, at: Int, sent: Size) -> Int? {
  cost = try @line_cost(at, :returned(sent))
  own = @laptops[sent].lease else return cost
  if own == at { return cost }
  if @leases[own].ends <= @date {
    handing_back = @handover_cost(@laptops[sent], own) else return cost
    return cost + max(@leases[own].residual - handing_back, 0)
  }

  renting = @line_cost(own, :rented) else return cost
  cost + max((try @line_cost(own, :bought_out)) - renting, 0)
}

fn World.payments_left(self, lease: Lease) -> Int {
  var count = 0
  for months in @date.year * 12 + @date.month - 1..lease.ends.year * 12 + lease.ends.month {
    (year, month) = (months / 12, 1 + months % 12)
    due_day = min(lease.ends.day, time.days_in_month(year, month))
    if year != @date.year or month != @date.month or due_day > @date.day { count += 1 }
  }

  count
}

fn World.handover_cost(self, laptop: Laptop, at: Int) -> Int? {
  wanted = @leases[at].build
  build = if laptop.lease == at { laptop.build.with_blanks_from(wanted) } else { laptop.build }
  if laptop.is_wet or not build.meets(wanted) { return none }
  laptop.dents * @dent_charge + laptop.value
}

// Each outcome that a line could be given, whether or not it's allowed.
pub fn World.choices(self) -> List<Outcome> {
  [Outcome.rented, :bought_out] + List.filled_by(@laptops.size, at => Outcome.returned(at))
}

// Tries every way to finish the plan that has been begun.
pub fn World.least_cost(self, begun: [Outcome] = []) -> Int? {
  if begun.size == @leases.size { return @cost(begun) }
  allowed = @choices().filter(choice => @line_cost(begun.size, choice) is not none)
  allowed.filter_map(choice => @least_cost(begun + [choice])).min()
}

// The same search, for larger worlds. Two begun plans can be finished in the same ways if they've
// taken the same machines and left as many working ones, so only the cheaper is followed.
pub fn World.least_cost_by_merging(self) -> Int? {
  all_working = @laptops.count(laptop => laptop.status is not :broken)
  var begun = Map<(u64, Int), Int>.of_pairs([((0, all_working), 0)])
  for at in 0..@leases.size {
    var longer = Map<(u64, Int), Int>()
    for choice in @choices() {
      price = @line_cost(at, choice) else continue
      takes = @taken_by(at, choice)
      leaving = Int(choice is :returned(sent) and @laptops[sent].status is not :broken)
      for (taken, working), cost in begun {
        if (taken & takes) != 0 or working - leaving < @needed { continue }
        edit least = longer.get_or_insert((taken | takes, working - leaving), cost + price)
        least = min(least, cost + price)
      }
    }

    begun = longer
  }

  begun.values().min()
}

// The bit of the machine that this outcome ships or goes on renting, if there is one.
fn World.taken_by(self, at: Int, outcome: Outcome) -> u64 {
  laptop = match outcome {
    :returned(sent) => sent
    :rented => @laptops.find_where(own => own.lease == at) else return 0
    :bought_out => return 0
  }

  u64(1) << laptop
}

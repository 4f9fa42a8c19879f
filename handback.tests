// Tries the library as a caller would, on the demo. The command's tests are in src/handback/.
import time { Date }
import ./src/demo { edited }

fn demo_fleet(needed: Size = 4) -> Fleet {
  lessor = read_terms(demo.terms)
  lines = read_schedule(demo.schedule, lessor.specs)
  machines = read_machines(demo.machines, lessor.specs)
  Fleet.new(lessor, lines, machines, Date.of(2027, 1, 15) else panic("that's a date"), needed)
}

fn demo_with(take lines: List<Line>, take machines: List<Machine>) -> Fleet {
  usual = demo_fleet()
  Fleet.new(usual.terms, lines, machines, usual.date)
}

// A caller's own plan.

fn expect_breach(batch: Fleet, chosen: Plan, breach: Breach) {
  expect settle(batch, chosen) fails Breach(reason) and reason == breach
  expect quote_lines(batch, chosen) fails reason and reason == breach
}

fn keeping(chosen: Plan, machines: [Size]) -> Plan {
  Plan { ..chosen, kept: machines.map(machine => Keeping { need: 0, machine }) }
}

test "a caller's plan that breaks a rule is refused alike, quoted or settled" {
  batch = demo_fleet()
  cheapest = cheapest_plan(batch)

  var with_no_machine = copy cheapest
  with_no_machine.outcomes[3] = :returned(8)
  expect_breach(batch, with_no_machine, :no_such_machine(3))

  var with_one_in_use = copy cheapest
  with_one_in_use.outcomes[0] = :returned(0)
  expect_breach(batch, with_one_in_use, :refused(0, :in_use))

  expect_breach(batch, Plan { outcomes: cheapest.outcomes[..7] }, :wrong_size)
}

test "a caller's choice of machines to keep is checked alike, quoted or settled" {
  usual = demo_fleet(needed: 0)
  travel = "need,count,until,weight_kg\ntravel,2,2027-10-02,1.5"
  batch = usual.with_needs(read_needs(travel, usual.terms.specs))
  cheapest = cheapest_plan(batch)
  (s1, s2, s3, old2) = (0, 1, 2, 7)

  expect_breach(batch, keeping(cheapest, [s1]), :wrong_count(0, 1))
  expect_breach(batch, keeping(cheapest, [s1, s1]), :kept_twice(s1))
  expect_breach(batch, keeping(cheapest, [s1, s2]), :ships_kept_machine(s2))
  expect_breach(batch, keeping(cheapest, [s1, old2]), :unsuitable(0, old2))
  expect_breach(batch, keeping(cheapest, [s1, 8]), :no_such_kept_machine(0))

  var other = keeping(cheapest, [s1, s2])
  other.outcomes[s2] = :rented
  other.outcomes[s3] = :returned(s3)
  papers = settle(batch, other)
  expect papers.due_now == 5108.00 and papers.due_at_ends == 520.00
  expect quote_lines(batch, other).count(quote => quote.kept_for == 0) == 2
}

test "a caller may buy out a retired line, but not leave it rented" {
  batch = demo_fleet(needed: 0).with_retired(["Sales"])
  cheapest = cheapest_plan(batch)
  (s1, s2) = (0, 1)

  var renting = copy cheapest
  renting.outcomes[s1] = :rented
  expect_breach(batch, renting, :must_close(s1))

  var buying = copy cheapest
  buying.outcomes[s2] = :bought_out
  expect settle(batch, buying).due_now == 6254.50
  expect quote_lines(batch, buying).size == 8
}

// Records that are built in code.

// The demo's machines, with this keyboard put in by code. OLD2's is UK.
fn machines_typed(keyboard: Str) -> List<Machine> {
  var machines = copy demo_fleet().machines
  for edit machine in machines {
    machine.specs["keyboard"] = :word(if machine.serial == "OLD2" { "UK" } else { keyboard })
  }

  machines
}

fn office_with(keyboard: Str) -> Fleet {
  var office = Need { name: "office", count: 1 }
  office.specs["keyboard"] = :word(keyboard)
  demo_fleet(needed: 0).with_needs([office])
}

fn with_lease_on_s1(lease: Str) -> Fleet {
  var lines = copy demo_fleet().lines
  lines[0].lease = lease
  demo_with(lines, demo_fleet().machines)
}

fn expect_demo_answers(batch: Fleet) {
  (s4, old2) = (3, 7)
  expect demo.outline(settle_cheapest(batch)) == demo.usual_outline
  expect quote_machines(batch, s4).first_where(quote => quote.machine == old2)?.answer
    == :refused(:falls_short("keyboard"))
}

test "a keyboard that's read matches one that's built in code" {
  (in_file, in_code) = each(("US", "US"), ("us", "Us"))
  usual = demo_fleet()
  read_lines = read_schedule(edited(demo.schedule, ",us", ",{in_file}"), usual.terms.specs)
  expect_demo_answers(demo_with(read_lines, machines_typed(in_code)))

  var lines = copy usual.lines
  for edit line in lines { line.specs["keyboard"] = :word(in_code) }
  on_hand = read_machines(edited(demo.machines, ",us", ",{in_file}"), usual.terms.specs)
  expect_demo_answers(demo_with(lines, on_hand))
}

test "a need that's built in code matches the keyboards that are read" {
  papers = settle_cheapest(office_with("US"))
  expect papers.kept is some(rows) and rows.map(row => row.machine) == ["S1"]
  expect demo.outline(papers) == "office:S1 | {demo.usual_outline} 0.00"
}

test "a keyboard that's built in code with nothing visible is refused" {
  expect office_with(" ") fails problem and "{problem}" == "office: its keyboard can't be blank"
  expect demo_with(demo_fleet().lines, machines_typed("")) fails problem
    and "{problem}" == "S1: its keyboard can't be blank"
}

test "a lease's name that's built in code may be empty, and isn't trimmed" {
  expect demo.outline(settle_cheapest(with_lease_on_s1(""))) == demo.usual_outline
  expect with_lease_on_s1("Sales ") fails :lease_spelled_twice("S1", "S2")
}

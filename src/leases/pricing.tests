import ./records { Line, Machine }
import ./samples { day, fleet_of, leased, line, owned, ram, today }

test "payments are counted after the day of the settlement" {
  expect payments_left(day("2027-03-15"), day("2027-01-14")) == 3
  expect payments_left(day("2027-03-15"), day("2027-01-15")) == 2
  expect payments_left(day("2027-03-31"), day("2027-02-28")) == 1
  expect payments_left(day("2027-03-15"), day("2027-03-15")) == 0
  expect payments_left(day("2020-01-01"), day("2027-03-15")) == 0
  expect payments_left(day("9999-12-31"), day("0000-01-01")) == 120_000
}

test "the count agrees with walking back through the due dates" (
  start: u16,
  days: u8,
  years: Bool,
) {
  date = today().plus_days(start) else panic("that's in range")
  ends = date.plus_days(Int(days) + if years { 1000 } else { 0 }) else panic("that's in range")
  var count = 0
  while ends.plus_months(-count) is some(due) and due > date { count += 1 }
  expect payments_left(ends, date) == count
}

test "a share is rounded to the nearest cent, and a half goes up" {
  expect share(0.05, 50) == 0.03 and share(10, 33.33) == 3.33 and share(7.77, 100) == 7.77
}

test "a buyout is billed rent, the residual and a fee, whatever the damage" {
  batch = fleet_of([line("A")], [Machine { ..leased("A"), damage: ["dent"] }])
  expect buyout_charges(batch, 0) == Charges { rent: 270, residual: 200, fees: 10 }
  expect buyout_cost(batch, 0) == 480
}

test "a return is billed for the damage of the machine that goes, and a substitute has a fee" {
  ours = Machine { ..owned("B"), damage: ["dent"], value: 100 }
  batch = fleet_of([line("A"), line("LOST")], [leased("A"), ours])
  expect return_charges(batch, 0, 0) == Charges { rent: 150, fees: 20 }
  expect return_charges(batch, 1, 1) == Charges { rent: 150, damage: 40, fees: 35 }
  expect return_cost(batch, 1, 1) == 325
}

test "a lease that has ended has no closing fees" {
  batch = fleet_of([Line { ..line("A"), ends: today() }], [leased("A")])
  expect return_cost(batch, 0, 0) == 0 and buyout_cost(batch, 0) == 200
}

fn cost_of_renting(machine: Machine) -> Money { run_out_cost(fleet_of([line("A")], [machine]), 0) }

test "renting on costs the rent and the cheaper ending" {
  machine = leased("A")
  expect cost_of_renting(machine) == 300
  expect cost_of_renting(Machine { ..machine, status: :in_use }) == 300
  expect cost_of_renting(Machine { ..machine, damage: ["dent"], value: 5 }) == 345
  expect cost_of_renting(Machine { ..machine, damage: ["screen"] }) == 500
}

test "a machine that can't go back at the end costs its residual" {
  expect cost_of_renting(Machine { ..leased("A"), damage: ["liquid"] }) == 500
  expect cost_of_renting(Machine { ..leased("A"), specs: ram(8) }) == 500
  expect cost_of_renting(owned("B")) == 500
}

// Machine 0 is leased on this line. Its dent, its value and the fee come to 60.
fn stand_in_costs(own: Line, retired: [Text] = []) -> (Money, Money) {
  batch =
    fleet_of([own], [Machine { ..leased("A"), damage: ["dent"], value: 5 }]).with_retired(retired)
  (stand_in_cost(batch, 0, :quoting), stand_in_cost(batch, 0, :planning))
}

test "a substitute's buyout is quoted always, and planned only if its line could stay rented" {
  expect stand_in_costs(line("A")) == (195, 195)
  expect stand_in_costs(line("A"), retired: ["L"]) == (195, 60)
  expect stand_in_costs(Line { ..line("A"), ends: today() }) == (215, 60)
}

import ./samples { leased, line, owned }

const scales: Scales = Map.of_pairs([("ram", Scale.at_least), ("keys", Scale.same)])

fn schedule_with(row: Str) -> List<Line> {
  read_schedule("lease,serial,rent,ends,residual,ram,keys\n{row}\n", scales)
}

fn machines_with(row: Str) -> List<Machine> {
  read_machines("serial,ownership,status,damage,value,ram,keys,user\r\n{row}\r\n", scales)
}

test "a line names only the specifications that aren't blank" {
  expect schedule_with("L, a1 ,30.00,2027-11-15,200,16,") == [line("A1")]
  expect schedule_with(",,,,,,") == []
}

test "a word that has to be the same is read in any case, even if it's a number" {
  expect schedule_with("L,A,30,2027-11-15,200,,US")[0].specs.get("keys") == :word("us")
  expect schedule_with("L,A,30,2027-11-15,200,,105")[0].specs.get("keys") == :word("105")
}

test "a schedule's unknown column is kept, to be refused" {
  lines = read_schedule("lease,serial,rent,ends,residual,gpu\nL,A,30,2027-11-15,200,big", scales)
  expect samples.fleet_of(lines, []) fails :unknown_spec("A", "gpu")
}

test "a bad line is refused" {
  row = each(
    "L,,30,2027-11-15,200,16,",
    "L,A,-30,2027-11-15,200,16,",
    "L,A,30.001,2027-11-15,200,16,",
    "L,A,30,2027-02-30,200,16,",
    "L,A,30,2027-11-15,10000000001,16,",
    "L,A,30",
  )
  expect schedule_with(row) fails BadSheet { .. }
}

test "machines are read" {
  expect machines_with("a,leased,spare,,,16,,Ann") == [leased("A")]
  expect machines_with("B,owned,broken,dent; screen;,12.50,16,,")
    == [Machine { ..owned("B"), status: :broken, damage: ["dent", "screen"], value: 12.50 }]
}

test "an owned machine that could be shipped needs a value" {
  expect machines_with("B,owned,in_use,,,16,,").size == 1
  expect machines_with("B,owned,spare,,,16,,") fails BadSheet {
    message: "B is owned and could be shipped, so it needs a value",
  }
}

test "a misspelled column isn't taken for an unknown specification" {
  expect read_machines(
    "serial,ownership,status,damage,value,rma,keys\nA,leased,spare,,,16,",
    scales,
  ) fails BadSheet { message: "there's no column for ram, which the terms compare" }
}

import ./samples { leased, line, owned }
import ./typing

pub const scales: Scales = Map.of_pairs([("ram", Scale.at_least), ("keys", Scale.same)])

pub fn schedule_with(row: Str) -> List<Line> {
  read_schedule("lease,serial,rent,ends,residual,ram,keys\n{row}\n", scales)
}

pub fn machines_with(row: Str) -> List<Machine> {
  read_machines("serial,ownership,status,damage,value,ram,keys,user\r\n{row}\r\n", scales)
}

fn needs_with(row: Str) -> List<Need> { read_needs("need,count,until,ram\n{row}\n", scales) }

test "a line names only the specifications that aren't blank" {
  expect schedule_with("L, a1 ,30.00,2027-11-15,200,16,") == [line("A1")]
  expect schedule_with(",,,,,,") == []
}

test "a word that has to be the same is read in any case, even if it's a number" {
  expect schedule_with("L,A,30,2027-11-15,200,,US")[0].specs.get("keys") == :word("us")
  expect schedule_with("L,A,30,2027-11-15,200,,105")[0].specs.get("keys") == :word("105")
}

test "a schedule's unknown column is kept, to be refused" {
  lines = read_schedule("lease,serial,rent,ends,residual,gpu\nL,A,30,2027-11-15,200,big", scales)
  expect samples.fleet_of(lines, []) fails :unknown_spec("A", "gpu")
}

test "a bad line is refused" {
  row = each(
    "L,,30,2027-11-15,200,16,",
    "L,A,-30,2027-11-15,200,16,",
    "L,A,30.001,2027-11-15,200,16,",
    "L,A,30,2027-02-30,200,16,",
    "L,A,30,2027-11-15,10000000001,16,",
    "L,A,30",
  )
  expect schedule_with(row) fails BadSheet { .. }
}

test "machines are read" {
  expect machines_with("a,leased,spare,,,16,,Ann") == [leased("A")]
  expect machines_with("B,owned,broken,dent; screen;,12.50,16,,")
    == [Machine { ..owned("B"), status: :broken, damage: ["dent", "screen"], value: 12.50 }]
}

test "an owned machine that could be shipped needs a value" {
  expect machines_with("B,owned,in_use,,,16,,").size == 1
  expect machines_with("B,owned,{each("spare", "broken")},,,16,,") fails BadSheet {
    message: "B is owned and could be shipped, so it needs a value",
  }
}

test "a misspelled column isn't taken for an unknown specification" {
  expect read_machines(
    "serial,ownership,status,damage,value,rma,keys\nA,leased,spare,,,16,",
    scales,
  ) fails BadSheet { message: "there's no column for ram, which the terms compare" }
}

test "a zero is a specification, and not a blank" {
  expect schedule_with("L,A,30,2027-11-15,200,0,")[0].specs == samples.ram(0)
}

test "a number that can't be read exactly is refused, and not dropped or rounded" {
  cell = each("16GB", "16.00004", "?", `"1,5"`)
  lines = schedule_with("L,A,30,2027-11-15,200,{cell},")
  machines = machines_with("B,owned,spare,,0,{cell},,")
  expect samples.fleet_of(lines, []) fails :off_scale("A", "ram")
  expect samples.fleet_of([], machines) fails :off_scale("B", "ram")
}

test "a specification can't have two columns" {
  sheet = "lease,serial,rent,ends,residual,ram,ram\nL,A,30,2027-11-15,200,16,4"
  expect read_schedule(sheet, scales) fails BadSheet { .. }
}

test "ranked words and kinds of damage keep their case" {
  ranked: Scales = Map.of_pairs([("cpu", Scale.ranked(["M1", "m2"]))])
  sheet = "serial,ownership,status,damage,value,cpu\nA,leased,spare,LCD,,M1"
  machines = read_machines(sheet, ranked)
  expect machines[0].damage == ["LCD"] and machines[0].specs.get("cpu") == :word("M1")
}

test "a serial that's pasted with a no-break space still matches" {
  expect machines_with("a\u{a0},leased,spare,,,16,,") == [leased("A")]
}

test "a specification's cell that looks blank is blank" {
  expect schedule_with("L,A,30,2027-11-15,200,16,\u{a0}") == [line("A")]
}

test "a cell with nothing to see is no serial, and no specification" {
  blank = typing.each_blank()
  expect schedule_with("L,{blank},30,2027-11-15,200,,") fails BadSheet { .. }
  expect machines_with("{blank},owned,spare,,1,,,") fails BadSheet { .. }
  expect schedule_with("L,A,30,2027-11-15,200,{blank},{blank}")[0].specs.is_empty()
  expect machines_with("A,leased,spare,,,{blank},{blank},")[0].specs.is_empty()
}

test "needs are read, and a blank or a missing column asks nothing" {
  expect needs_with(" Design ,2,2027-10-02,16")
    == [Need { name: "Design", count: 2, until: samples.day("2027-10-02"), specs: samples.ram(16) }]
  blank = each("", "\u{a0}")
  expect needs_with("any,0,{blank},{blank}") == [Need { name: "any", count: 0 }]
  expect needs_with("") == []
}

test "a bad need is refused" {
  row = each(
    ",1,,",
    "n,-1,,",
    "n,1.5,,",
    "n,,,",
    "n,99999999999999999999,,",
    "n,1,2027-02-30,",
    "n,1,soon,",
    "n,1",
  )
  expect needs_with(row) fails BadSheet { .. }
}

test "a need's unknown column is refused, even if it's blank" {
  row = each("", "n,1,,", "n,1,,red")
  expect read_needs("need,count,until,colour\n{row}", scales) fails BadSheet {
    message: "the terms don't say how to compare colour",
  }
}

test "the needs' header is read as the schedule's is" {
  (before, after) = each(("\u{feff}", ",ram,"), (" ", ", ram ,"))
  lines = read_schedule(
    "{before}lease,serial,rent,ends,residual{after}\nL,A,30,2027-11-15,200,16,",
    scales,
  )
  expect read_needs("{before}need,count,until{after}\nn,1,,16,", scales)[0].specs == lines[0].specs
}

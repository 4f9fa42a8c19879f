import json
import random { Rng }
import ./eligibility
import ./fleet { Fleet }
import ./samples { leased, line, owned }
import ./terms

const scales: Scales = Map.of_pairs([("ram", Scale.at_least), ("keys", Scale.same)])

fn schedule_with(row: Str) -> List<Line> {
  read_schedule("lease,serial,rent,ends,residual,ram,keys\n{row}\n", scales)
}

fn machines_with(row: Str) -> List<Machine> {
  read_machines("serial,ownership,status,damage,value,ram,keys,user\r\n{row}\r\n", scales)
}

test "a line names only the specifications that aren't blank" {
  expect schedule_with("L, a1 ,30.00,2027-11-15,200,16,") == [line("A1")]
  expect schedule_with(",,,,,,") == []
}

test "a word that has to be the same is read in any case, even if it's a number" {
  expect schedule_with("L,A,30,2027-11-15,200,,US")[0].specs.get("keys") == :word("us")
  expect schedule_with("L,A,30,2027-11-15,200,,105")[0].specs.get("keys") == :word("105")
}

test "a schedule's unknown column is kept, to be refused" {
  lines = read_schedule("lease,serial,rent,ends,residual,gpu\nL,A,30,2027-11-15,200,big", scales)
  expect samples.fleet_of(lines, []) fails :unknown_spec("A", "gpu")
}

test "a bad line is refused" {
  row = each(
    "L,,30,2027-11-15,200,16,",
    "L,A,-30,2027-11-15,200,16,",
    "L,A,30.001,2027-11-15,200,16,",
    "L,A,30,2027-02-30,200,16,",
    "L,A,30,2027-11-15,10000000001,16,",
    "L,A,30",
  )
  expect schedule_with(row) fails BadSheet { .. }
}

test "machines are read" {
  expect machines_with("a,leased,spare,,,16,,Ann") == [leased("A")]
  expect machines_with("B,owned,broken,dent; screen;,12.50,16,,")
    == [Machine { ..owned("B"), status: :broken, damage: ["dent", "screen"], value: 12.50 }]
}

test "an owned machine that could be shipped needs a value" {
  expect machines_with("B,owned,in_use,,,16,,").size == 1
  expect machines_with("B,owned,{each("spare", "broken")},,,16,,") fails BadSheet {
    message: "B is owned and could be shipped, so it needs a value",
  }
}

test "a misspelled column isn't taken for an unknown specification" {
  expect read_machines(
    "serial,ownership,status,damage,value,rma,keys\nA,leased,spare,,,16,",
    scales,
  ) fails BadSheet { message: "there's no column for ram, which the terms compare" }
}

test "a zero is a specification, and not a blank" {
  expect schedule_with("L,A,30,2027-11-15,200,0,")[0].specs == samples.ram(0)
}

test "a number that can't be read exactly is refused, and not dropped or rounded" {
  cell = each("16GB", "16.00004", "?", `"1,5"`)
  lines = schedule_with("L,A,30,2027-11-15,200,{cell},")
  machines = machines_with("B,owned,spare,,0,{cell},,")
  expect samples.fleet_of(lines, []) fails :off_scale("A", "ram")
  expect samples.fleet_of([], machines) fails :off_scale("B", "ram")
}

test "a specification can't have two columns" {
  sheet = "lease,serial,rent,ends,residual,ram,ram\nL,A,30,2027-11-15,200,16,4"
  expect read_schedule(sheet, scales) fails BadSheet { .. }
}

test "ranked words and kinds of damage keep their case" {
  ranked: Scales = Map.of_pairs([("cpu", Scale.ranked(["M1", "m2"]))])
  sheet = "serial,ownership,status,damage,value,cpu\nA,leased,spare,LCD,,M1"
  machines = read_machines(sheet, ranked)
  expect machines[0].damage == ["LCD"] and machines[0].specs.get("cpu") == :word("M1")
}

test "a serial that's pasted with a no-break space still matches" {
  expect machines_with("a\u{a0},leased,spare,,,16,,") == [leased("A")]
}

test "a specification's cell that looks blank is blank" {
  expect schedule_with("L,A,30,2027-11-15,200,16,\u{a0}") == [line("A")]
}

// Each entry has the ways to type one letter, and no two entries are the same letter.
const letters: List<List<Text>> = [
  ["A", "a", "\u{ff21}"],
  ["1", "\u{ff11}"],
  ["E", "e"],
  ["É", "é", "E\u{301}", "e\u{301}"],
  ["Ж", "ж"],
  ["Σ", "σ", "ς"],
  ["X Y", "x\u{a0}y", "X  y", "x\tY"],
  ["XY"],
]

const unseen: List<Text> = ["", "", "\u{200b}", "\u{200e}", "\u{feff}", "\u{ad}", "\u{0}"]
const margins: List<Text> = ["", "", " ", "\u{a0}", "\u{3000}", "\u{feff} ", " \u{202c}"]

fn pick(edit rng: Rng, choices: [Text]) -> Text { choices[rng.below(choices.size)] }

fn random_name(edit rng: Rng) -> List<Int> {
  List.filled_by(1 + rng.below(3), _ => Int(rng.below(letters.size)))
}

fn type_out(edit rng: Rng, name: [Int]) -> Text {
  var typed = pick(edit rng, margins)
  for letter in name {
    typed += pick(edit rng, letters[letter])
    typed += pick(edit rng, unseen)
  }

  typed + pick(edit rng, margins)
}

test "serials and words match just when a person would read them as the same" (seed: u64) {
  var rng = random.new(seed)
  name = random_name(edit rng)
  other = if rng.below(2) == 0 { name } else { random_name(edit rng) }
  (first, second) = (type_out(edit rng, name), type_out(edit rng, other))

  lines = schedule_with("L,{first},30,2027-11-15,200,,{first}")
  machines = machines_with("{second},leased,spare,,,,{second},")
  expect (lines[0].serial == machines[0].serial) == (name == other)
  expect (lines[0].specs == machines[0].specs) == (name == other)
}

fn accepts_terms(ranked: List<Text>, refused: List<Text>) -> Bool {
  var usual = samples.usual_terms()
  usual.specs["cpu"] = :ranked(["RANKED"])
  source = json.encode(usual)
    .replace(`["RANKED"]`, json.encode(ranked))
    .replace(`["liquid"]`, json.encode(refused))
  _ = terms.read_json(source) catch _ { return false }
  true
}

test "two ranked words clash, as two kinds of damage do, just when they read the same" (seed: u64) {
  var rng = random.new(seed)
  name = random_name(edit rng)
  other = if rng.below(2) == 0 { name } else { random_name(edit rng) }
  words: List<Text> = [type_out(edit rng, name), "between", type_out(edit rng, other)]

  expect accepts_terms(ranked: words, refused: []) == (name != other)
  expect accepts_terms(ranked: [], refused: words) == (name != other or words[0] == words[2])
}

test "a cell with nothing to see is no serial, and no specification" {
  blank = each(margins) + each(unseen)
  expect schedule_with("L,{blank},30,2027-11-15,200,,") fails BadSheet { .. }
  expect machines_with("{blank},owned,spare,,1,,,") fails BadSheet { .. }
  expect schedule_with("L,A,30,2027-11-15,200,{blank},{blank}")[0].specs.is_empty()
  expect machines_with("A,leased,spare,,,{blank},{blank},")[0].specs.is_empty()
}

fn needs_with(row: Str) -> List<Need> { read_needs("need,count,until,ram\n{row}\n", scales) }

test "needs are read, and a blank or a missing column asks nothing" {
  expect needs_with(" Design ,2,2027-10-02,16")
    == [Need { name: "Design", count: 2, until: samples.day("2027-10-02"), specs: samples.ram(16) }]
  blank = each("", "\u{a0}")
  expect needs_with("any,0,{blank},{blank}") == [Need { name: "any", count: 0 }]
  expect needs_with("") == []
}

test "a bad need is refused" {
  row = each(
    ",1,,",
    "n,-1,,",
    "n,1.5,,",
    "n,,,",
    "n,99999999999999999999,,",
    "n,1,2027-02-30,",
    "n,1,soon,",
    "n,1",
  )
  expect needs_with(row) fails BadSheet { .. }
}

test "a need's unknown column is refused, even if it's blank" {
  row = each("", "n,1,,", "n,1,,red")
  expect read_needs("need,count,until,colour\n{row}", scales) fails BadSheet {
    message: "the terms don't say how to compare colour",
  }
}

test "the needs' header is read as the schedule's is" {
  (before, after) = each(("\u{feff}", ",ram,"), (" ", ", ram ,"))
  lines = read_schedule(
    "{before}lease,serial,rent,ends,residual{after}\nL,A,30,2027-11-15,200,16,",
    scales,
  )
  expect read_needs("{before}need,count,until{after}\nn,1,,16,", scales)[0].specs == lines[0].specs
}

fn keys(word: Str) -> Specs { Map.of_pairs([("keys", Value.word(word))]) }

fn keyed_fleet(take lines: List<Line>, take machines: List<Machine>) -> Fleet {
  Fleet.new(
    terms.Terms { ..samples.usual_terms(), specs: scales },
    lines,
    machines,
    samples.today(),
  )
}

fn line_from(is_read: Bool, serial: Serial, word: Str) -> List<Line> {
  if is_read { return schedule_with("L,{serial},30,2027-11-15,200,,{word}") }
  [Line { ..line(serial), specs: keys(word) }]
}

fn machine_from(is_read: Bool, word: Str) -> List<Machine> {
  if is_read { return machines_with("A,leased,spare,,,,{word},") }
  [Machine { ..leased("A"), specs: keys(word) }]
}

fn need_from(is_read: Bool, word: Str) -> List<Need> {
  if is_read {
    return read_needs("need,count,until,keys\nn,1,,{word}", scales)
  }

  [Need { name: "n", count: 1, specs: keys(word) }]
}

fn meets_need(batch: Fleet, take needs: List<Need>) -> Bool {
  _ = batch.with_needs(needs) catch :too_few_suit(_, _, _) { return false }
  true
}

test "words match just when they read the same, whichever are read or built in code" (seed: u64) {
  var rng = random.new(seed)
  name = random_name(edit rng)
  other = if rng.below(2) == 0 { name } else { random_name(edit rng) }
  (offered, wanted) = (type_out(edit rng, name), type_out(edit rng, other))
  (is_offer_read, is_want_read) = (each(true, false), each(true, false))

  // The machine is tried on its own line, on a lost one and for a need.
  lines = line_from(is_want_read, "A", wanted) + line_from(is_want_read, "LOST", wanted)
  batch = keyed_fleet(lines, machine_from(is_offer_read, offered))
  for at in 0..lines.size {
    expect (eligibility.refusal(batch, at, 0) is none) == (name == other)
  }

  expect meets_need(batch, need_from(is_want_read, wanted)) == (name == other)

  // A machine's blank counts as what its line names.
  as_leased = keyed_fleet(line_from(is_offer_read, "A", offered), machine_from(is_read: true, ""))
  expect meets_need(as_leased, need_from(is_want_read, wanted)) == (name == other)
}

test "a word that's built in code with nothing to see is refused, wherever it is" {
  blank = each(margins) + each(unseen)
  refusal = "its keys can't be blank"
  expect keyed_fleet(line_from(is_read: false, "A", blank), []) fails e and "{e}" == "A: {refusal}"
  expect keyed_fleet([line("A")], machine_from(is_read: false, blank)) fails e
    and "{e}" == "A: {refusal}"
  expect keyed_fleet([], []).with_needs(need_from(is_read: false, blank)) fails e
    and "{e}" == "n: {refusal}"
}

test "leases are refused just when two spellings of one would read the same" (seed: u64) {
  var rng = random.new(seed)
  names = [random_name(edit rng), random_name(edit rng)]
  var lines = List<Line>(), meant = List<List<Int>>()
  for at in 0..2 + rng.below(4) {
    name = names[rng.below(2)]
    earlier = meant.find(name)
    lease = if earlier is some(same) and rng.below(4) > 0 {
      lines[same].lease
    } else {
      type_out(edit rng, name)
    }

    lines.push(Line { ..line(Serial("S{at}")), lease })
    meant.push(name)
  }

  var clashes = List<Text>()
  for at, later in lines {
    for before, first in lines[..at] {
      if meant[before] == meant[at] and first.lease != later.lease {
        clashes.push("{first.serial} and {later.serial} spell one lease in two ways")
      }
    }
  }

  if clashes.is_empty() {
    batch = samples.fleet_of(lines, []).with_retired([lines[0].lease])
    for at, name in meant { expect batch.is_retired(at) == (name == meant[0]) }
  } else {
    expect samples.fleet_of(lines, []) fails e and clashes.any(clash => "{e}".starts_with(clash))
  }
}

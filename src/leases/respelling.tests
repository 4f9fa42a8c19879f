import ./eligibility
import ./fleet { Fleet }
import ./samples { leased, line }
import ./sheets { machines_with, read_needs, scales, schedule_with }
import ./spelling { Serial }
import ./terms { Terms }
import ./typing { Pair }

fn keys(word: Str) -> Specs { Map.of_pairs([("keys", Value.word(word))]) }

fn keyed_fleet(take lines: List<Line>, take machines: List<Machine>) -> Fleet {
  Fleet.new(Terms { ..samples.usual_terms(), specs: scales }, lines, machines, samples.today())
}

fn line_from(is_read: Bool, serial: Serial, word: Str) -> List<Line> {
  if is_read { return schedule_with("L,{serial},30,2027-11-15,200,,{word}") }
  [Line { ..line(serial), specs: keys(word) }]
}

fn machine_from(is_read: Bool, word: Str) -> List<Machine> {
  if is_read { return machines_with("A,leased,spare,,,,{word},") }
  [Machine { ..leased("A"), specs: keys(word) }]
}

fn need_from(is_read: Bool, word: Str) -> List<Need> {
  if is_read {
    return read_needs("need,count,until,keys\nn,1,,{word}", scales)
  }

  [Need { name: "n", count: 1, specs: keys(word) }]
}

fn meets_need(batch: Fleet, take needs: List<Need>) -> Bool {
  _ = batch.with_needs(needs) catch :too_few_suit(_, _, _) { return false }
  true
}

test "words match just when they read the same, whichever are read or built in code" (seed: u64) {
  Pair { first: offered, second: wanted, read_the_same } = typing.random_pair(seed)
  (is_offer_read, is_want_read) = (each(true, false), each(true, false))

  // The machine is tried on its own line, on a lost one and for a need.
  lines = line_from(is_want_read, "A", wanted) + line_from(is_want_read, "LOST", wanted)
  batch = keyed_fleet(lines, machine_from(is_offer_read, offered))
  for at in 0..lines.size {
    expect (eligibility.refusal(batch, at, 0) is none) == read_the_same
  }

  expect meets_need(batch, need_from(is_want_read, wanted)) == read_the_same

  // A machine's blank counts as what its line names.
  as_leased = keyed_fleet(line_from(is_offer_read, "A", offered), machine_from(is_read: true, ""))
  expect meets_need(as_leased, need_from(is_want_read, wanted)) == read_the_same
}

test "a word that's built in code with nothing to see is refused, wherever it is" {
  blank = typing.each_blank()
  refusal = "its keys can't be blank"
  expect keyed_fleet(line_from(is_read: false, "A", blank), []) fails e and "{e}" == "A: {refusal}"
  expect keyed_fleet([line("A")], machine_from(is_read: false, blank)) fails e
    and "{e}" == "A: {refusal}"
  expect keyed_fleet([], []).with_needs(need_from(is_read: false, blank)) fails e
    and "{e}" == "n: {refusal}"
}

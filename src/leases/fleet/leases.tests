import random
import ../records { Line }
import ../samples { fleet_of, line }
import ../spelling { Serial }
import ../typing { random_name, type_out }

test "a lease is retired by its exact name, however often it's named" {
  fleet = fleet_of([line("A"), Line { ..line("B"), lease: "Sales" }], [])
  retiring = fleet.with_retired(["Sales", "Sales"]).with_needs([])
  expect retiring.is_retired(1) and not retiring.is_retired(0)
  expect not fleet.is_retired(1) and not retiring.with_retired([]).is_retired(1)

  name: Text = each("sales", "Sales ", "B", "")
  expect fleet.with_retired(["Sales", name]) fails :unknown_lease(lease) and lease == name
}

test "leases are refused just when two spellings of one would read the same" (seed: u64) {
  var rng = random.new(seed)
  names = [random_name(edit rng), random_name(edit rng)]
  var lines = List<Line>(), meant = List<List<Int>>()
  for at in 0..2 + rng.below(4) {
    name = names[rng.below(2)]
    earlier = meant.find(name)
    lease = if earlier is some(same) and rng.below(4) > 0 {
      lines[same].lease
    } else {
      type_out(edit rng, name)
    }

    lines.push(Line { ..line(Serial("S{at}")), lease })
    meant.push(name)
  }

  var clashes = List<Text>()
  for at, later in lines {
    for before, first in lines[..at] {
      if meant[before] == meant[at] and first.lease != later.lease {
        clashes.push("{first.serial} and {later.serial} spell one lease in two ways")
      }
    }
  }

  if clashes.is_empty() {
    batch = fleet_of(lines, []).with_retired([lines[0].lease])
    for at, name in meant { expect batch.is_retired(at) == (name == meant[0]) }
  } else {
    expect fleet_of(lines, []) fails e and clashes.any(clash => "{e}".starts_with(clash))
  }
}

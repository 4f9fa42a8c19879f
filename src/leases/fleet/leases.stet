// The leases: each has one spelling, and may have ended or be retired.
part of fleet

spec fn spells_each_lease_once(lines: [Line]) -> Bool {
  every line in lines {
    every other in lines {
      if spelling.of_name(line.lease) == spelling.of_name(other.lease) { line.lease == other.lease }
    }
  }
}

// Each name is spelled only on the first line that has it.
fn check_leases(lines: [Line]) fails Problem {
  claim succeeds == spells_each_lease_once(lines)

  var seen = Set<Text>(), first_lines = Map<Text, Size>()
  for at, line in lines {
    invariant every earlier in 0..at { seen.has(lines[earlier].lease) }
    invariant every name in seen {
      first_lines.get(spelling.of_name(name)) is some(first)
        and first < at
        and lines[first].lease == name
    }

    invariant every name, first in first_lines {
      first < at and spelling.of_name(lines[first].lease) == name
    }

    if not seen.add(line.lease) { continue }
    first = first_lines.get_or_insert(spelling.of_name(line.lease), at)
    if first != at { fail :lease_spelled_twice(lines[first].serial, line.serial) }
  }
}

spec fn has_lease(lines: [Line], lease: Text) -> Bool {
  any line in lines { line.lease == lease }
}

// The same fleet with these leases retired, in place of any that were.
pub fn Fleet.with_retired(take self, leases: [Text]) -> Fleet fails Problem {
  claim succeeds == every lease in leases { has_lease(@lines, lease) }
  claim if fails problem {
    problem is :unknown_lease(lease) and leases.has(lease) and not has_lease(@lines, lease)
  }

  claim if succeeds {
    identical(result, Fleet { ..self, retired: result.retired })
      and every lease: Text { result.retired.has(lease) == leases.has(lease) }
  }

  if leases.is_empty() { return Fleet { ..self, retired: Set() } }
  on_schedule = Set.of(@lines.map(line => line.lease))
  for lease in leases {
    if not on_schedule.has(lease) { fail :unknown_lease(lease) }
  }

  Fleet { ..self, retired: Set.of(leases) }
}

pub fn Fleet.is_retired(self, line: Size) -> Bool { @retired.has(@lines[line].lease) }

pub fn Fleet.has_ended(self, line: Size) -> Bool { @lines[line].ends <= @date }

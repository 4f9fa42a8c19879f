#!/bin/sh
# Adds the library to a new project, as a user would, and runs README.md's example there.
set -eu

project=$(cd "$(dirname "$0")/.." && pwd)
scratch=$(mktemp -d)
trap 'rm -rf "$scratch"' EXIT
cd "$scratch"

stet new user tool empty
cd user
stet add "$project" acme/handback
cp "$project"/demo/terms.json "$project"/demo/*.csv src/
sed -n '/^```stet$/,/^```$/p' "$project/README.md" | grep -v '^```' > src/example.stet
cat > src/example.tests <<'END'
const terms: Str = embed "terms.json"
const schedule: Str = embed "schedule.csv"
const on_hand: Str = embed "machines.csv"

test "the demo is settled" {
  papers = downsize(terms, schedule, on_hand, Date.of(2027, 1, 15) else panic("that's a date"))
  expect papers.due_now == 4862.50 and papers.rent_after == 97.50
  expect papers.packing_list.map(parcel => parcel.machine) == ["OLD1", "D1", "D2"]
}

fn demo() -> Fleet {
  lessor = handback.read_terms(terms)
  lines = handback.read_schedule(schedule, lessor.specs)
  machines = handback.read_machines(on_hand, lessor.specs)
  Fleet.new(lessor, lines, machines, Date.of(2027, 1, 15) else panic("that's a date"))
}

test "the demo keeps two machines past every lease" {
  papers = keep_two_until(demo(), Date.of(2029, 1, 1) else panic("that's a date"))
  expect papers.kept is some(rows) and rows.map(row => row.machine) == ["OLD1", "OLD2"]
}

test "the demo retires a lease" {
  papers = retire_sales(demo())
  expect papers.due_now == 5881.75 and papers.rent_after == 0
}
END
stet test src/example.tests

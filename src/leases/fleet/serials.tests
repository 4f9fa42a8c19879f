import ../samples { fleet_of, leased, line, owned }

test "lines and machines are linked by serial" {
  fleet = fleet_of([line("LOST"), line("A")], [leased("A"), owned("OURS")])
  expect fleet.original_of(0) is none and fleet.original_of(1) == 0
  expect fleet.line_of(0) == 1 and fleet.line_of(1) is none
}

test "a repeated serial is refused" {
  expect fleet_of([line("A"), line("A")], []) fails :repeated_line("A")
  expect fleet_of([], [owned("A"), owned("A")]) fails :repeated_machine("A")
}

test "a mistyped serial isn't taken for a loss" {
  expect fleet_of([line("A10")], [leased("A1O")]) fails :not_on_schedule("A1O")
  expect fleet_of([line("A")], [owned("A")]) fails :owned_but_on_schedule("A")
}

import ../records { Line }
import ../samples { fleet_of, line }

test "a lease is retired by its exact name, however often it's named" {
  fleet = fleet_of([line("A"), Line { ..line("B"), lease: "Sales" }], [])
  retiring = fleet.with_retired(["Sales", "Sales"]).with_needs([])
  expect retiring.is_retired(1) and not retiring.is_retired(0)
  expect not fleet.is_retired(1) and not retiring.with_retired([]).is_retired(1)

  name: Text = each("sales", "Sales ", "B", "")
  expect fleet.with_retired(["Sales", name]) fails :unknown_lease(lease) and lease == name
}

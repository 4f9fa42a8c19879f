import ../fleet { Fleet }
import ../records { Machine }
import ../samples { fleet_of, owned, today, usual_terms }

test "damage is charged each time that it's listed, and has to be in the terms" {
  battered = Machine { ..owned("A"), damage: ["dent", "screen", "dent"] }
  expect fleet_of([], [battered]).damage_charge(0) == 330
  expect fleet_of([], [Machine { ..battered, damage: ["fire"] }]) fails :unknown_damage("A", "fire")

  var steep = usual_terms()
  steep.damage.charges["dent"] = 10_000_000_000
  expect Fleet.new(steep, [], [battered], today()) fails :damage_too_costly("A")
}

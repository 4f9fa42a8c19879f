import ./records { Line, Machine }
import ./samples { fleet_of, leased, line, owned, ram, today, usual_terms }
import ./terms { Substitutes, Terms }

fn refusal_of_original(machine: Machine) -> Refusal? {
  refusal(fleet_of([line("A")], [machine]), 0, 0)
}

// Offers the machine for a lost line. If it's leased, its own line is B.
fn refusal_of_substitute(machine: Machine, substitutes: Substitutes) -> Refusal? {
  offer = Terms { ..usual_terms(), substitutes }
  refusal(Fleet.new(offer, [line("LOST"), line("B")], [machine], today()), 0, 0)
}

test "a line's own machine closes it, unless it's in use, ruined or stripped" {
  machine = leased("A")
  expect refusal_of_original(machine) is none
  expect refusal_of_original(Machine { ..machine, status: :broken, damage: ["screen"] }) is none
  expect refusal_of_original(Machine { ..machine, status: :in_use }) == :in_use
  expect refusal_of_original(Machine { ..machine, damage: ["dent", "liquid"] })
    == :refused_damage("liquid")
  expect refusal_of_original(Machine { ..machine, specs: ram(8) }) == :falls_short("ram")
}

test "the terms say which machines may stand in" {
  anything = Substitutes { accepted: :owned_or_leased }
  only_owned = Substitutes { accepted: :owned, may_be_damaged: false }
  dented = Machine { ..owned("C"), damage: ["dent"] }
  expect refusal_of_substitute(leased("B"), anything) is none
  expect refusal_of_substitute(dented, anything) is none
  expect refusal_of_substitute(owned("C"), only_owned) is none
  expect refusal_of_substitute(leased("B"), only_owned) == :leased_substitute
  expect refusal_of_substitute(dented, only_owned) == :damaged_substitute
  expect refusal_of_substitute(owned("C"), Substitutes { accepted: :nothing }) == :no_substitutes
  expect refusal_of_substitute(Machine { ..dented, specs: ram(8) }, anything) == :falls_short("ram")
}

test "a broken machine's unlisted damage is the last reason that it can't stand in" {
  dead = Machine { ..leased("B"), status: :broken }
  anything = Substitutes { accepted: :owned_or_leased, may_be_damaged: each(true, false) }
  expect refusal_of_substitute(dead, anything) == :unlisted_damage
  expect refusal_of_substitute(Machine { ..dead, specs: ram(8) }, anything) == :falls_short("ram")
  expect refusal_of_substitute(dead, Substitutes { accepted: :owned }) == :leased_substitute
  expect refusal_of_substitute(dead, Substitutes { accepted: :nothing }) == :no_substitutes
}

test "nothing stands in for a machine that's on hand" {
  expect refusal(fleet_of([line("A")], [leased("A"), owned("B")]), 0, 1) == :original_on_hand
}

test "a line can't stay rented once its lease has ended" {
  batch = fleet_of([line("A"), Line { ..line("B"), ends: today() }], [leased("A"), leased("B")])
  expect may_stay_rented(batch, 0) and not may_stay_rented(batch, 1)
}

test "the terms say whether a lost line may stay rented" (lost_may_stay_rented: Bool) {
  offer = Terms { ..usual_terms(), lost_may_stay_rented }
  batch = Fleet.new(offer, [line("LOST"), line("A")], [leased("A")], today())
  expect may_stay_rented(batch, 0) == lost_may_stay_rented and may_stay_rented(batch, 1)
}

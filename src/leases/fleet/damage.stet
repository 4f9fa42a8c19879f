// The price of a machine's damage.
part of fleet

// What the lessor charges for this machine's damage, if it takes the machine.
pub fn Fleet.damage_charge(self, machine: Size) -> Amount {
  require machine < @machines.size
  claim result.units == damage_cents(@terms.damage, @machines[machine].damage)

  total_damage(@terms.damage, @machines[machine]) catch _ { panic("new has added up the damage") }
}

// A kind is charged each time that it's listed. One that's only refused has no price.
pub spec fn damage_cents(damage: Damage, names: [Text]) -> Int {
  names.sum(name => damage.charges.get(name)?.units else 0)
}

// The terms list each kind, and its price fits in an Amount.
spec fn can_price(damage: Damage, names: [Text]) -> Bool {
  (every name in names { damage.charges.has(name) or damage.refused.has(name) })
    and damage_cents(damage, names) <= 10_000_000_000 * 100
}

fn total_damage(damage: Damage, machine: Machine) -> Amount {
  claim succeeds == can_price(damage, machine.damage)
  claim if succeeds { result.units == damage_cents(damage, machine.damage) }

  var total: Amount = 0
  for name in machine.damage {
    if damage.charges.get(name) is some(charge) {
      total = Amount.of(total + charge) else fail Problem.damage_too_costly(machine.serial)
    } else if not damage.refused.has(name) {
      fail Problem.unknown_damage(machine.serial, name)
    }
  }

  total
}

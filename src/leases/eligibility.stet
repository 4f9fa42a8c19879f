// Which machines may close which lease lines, and which lines may stay open.
import ./fleet { Fleet }
import ./records { Line, Machine }
import ./specs { Specs }

pub type Refusal =
  | in_use
  | refused_damage(name: Text)
  | falls_short(name: Text)
  | original_on_hand
  | no_substitutes
  | leased_substitute
  | damaged_substitute
  | unlisted_damage

Refusal is Shown {
  fn text(self) -> Text {
    match self {
      :in_use => "it's in use"
      :refused_damage(name) => "the lessor refuses its damage: {name}"
      :falls_short(name) => "its {name} doesn't meet the lease"
      :original_on_hand => "the line's own machine isn't lost"
      :no_substitutes => "the lessor takes no substitutes"
      :leased_substitute => "the lessor takes no leased machine as a substitute"
      :damaged_substitute => "the lessor takes no damaged machine as a substitute"
      :unlisted_damage => "it's broken and has no damage listed"
    }
  }
}

// Why this machine can't be sent back today to close this line, or none if it can.
pub fn refusal(fleet: Fleet, line: Size, machine: Size) -> Refusal? {
  require line < fleet.lines.size, machine < fleet.machines.size
  claim (result is none) == may_close(fleet, line, machine)

  leased = fleet.lines[line]
  offered = fleet.machines[machine]
  original = fleet.original_of(line) else return substitute_refusal(fleet, offered, leased.specs)
  if offered.status is :in_use { return :in_use }
  if machine != original { return :original_on_hand }
  own_line_refusal(fleet, leased, offered)
}

pub spec fn may_close(fleet: Fleet, line: Int, machine: Int) -> Bool {
  leased = fleet.lines.get(line) else return false
  sent = fleet.machines.get(machine) else return false

  sent.status is not :in_use
    and is_good_enough(fleet, leased, sent)
    and (sent.serial == leased.serial or sent.status is not :broken or sent.damage.size > 0)
    and terms_allow(fleet, leased, sent)
}

// A blank means "as leased" on a machine's own line, and meets nothing on another.
pub spec fn is_good_enough(fleet: Fleet, leased: Line, sent: Machine) -> Bool {
  if sent.serial == leased.serial {
    specs.meets_where_known(fleet.terms.specs, sent.specs, leased.specs)
  } else {
    specs.meets(fleet.terms.specs, sent.specs, leased.specs)
  }
}

// The lessor's terms for damage and for substitutes.
pub spec fn terms_allow(fleet: Fleet, leased: Line, sent: Machine) -> Bool {
  substitutes = fleet.terms.substitutes
  is_accepted = substitutes.accepted is :owned_or_leased
    or (substitutes.accepted is :owned and sent.ownership is :owned)
  is_substitute =
    is_lost(fleet, leased) and is_accepted and (substitutes.may_be_damaged or sent.damage.size == 0)

  (every name in sent.damage { not fleet.terms.damage.refused.has(name) })
    and (sent.serial == leased.serial or is_substitute)
}

pub spec fn is_lost(fleet: Fleet, leased: Line) -> Bool {
  every machine in fleet.machines { machine.serial != leased.serial }
}

// Whether this machine may close any lost line whose specifications it meets.
pub fn may_stand_in(fleet: Fleet, machine: Size) -> Bool {
  substitute_refusal(fleet, fleet.machines[machine], wanted: Specs()) is none
}

// Why the lessor wouldn't take this machine on its own line, even if the customer could spare it.
pub fn own_line_refusal(fleet: Fleet, leased: Line, original: Machine) -> Refusal? {
  if damage_refusal(fleet, original) is some(reason) { return reason }
  :falls_short(try specs.known_shortfall(fleet.terms.specs, original.specs, leased.specs))
}

// Why this machine can't close a lost line that has these specifications. Of several reasons, the
// first is given.
fn substitute_refusal(fleet: Fleet, offered: Machine, wanted: Specs) -> Refusal? {
  if offered.status is :in_use { return :in_use }

  substitutes = fleet.terms.substitutes
  match substitutes.accepted {
    :nothing => return :no_substitutes
    :owned => if offered.ownership is :leased { return :leased_substitute }
    :owned_or_leased => {}
  }

  if not (substitutes.may_be_damaged or offered.damage.is_empty()) { return :damaged_substitute }
  if damage_refusal(fleet, offered) is some(reason) { return reason }
  if specs.shortfall(fleet.terms.specs, offered.specs, wanted) is some(name) {
    return :falls_short(name)
  }

  // The lessor is only shown listed damage, so this machine would pass for a sound one.
  if offered.status is :broken and offered.damage.is_empty() { return :unlisted_damage }
  none
}

fn damage_refusal(fleet: Fleet, machine: Machine) -> Refusal? {
  :refused_damage(try machine.damage.first_where(name => fleet.terms.damage.refused.has(name)))
}

pub spec fn may_stay_open(fleet: Fleet, leased: Line) -> Bool {
  leased.ends > fleet.date
    and (fleet.terms.lost_may_stay_rented or not is_lost(fleet, leased))
    and not fleet.retired.has(leased.lease)
}

pub fn may_stay_rented(fleet: Fleet, line: Size) -> Bool {
  require line < fleet.lines.size
  claim result == may_stay_open(fleet, fleet.lines[line])

  not fleet.has_ended(line)
    and (fleet.terms.lost_may_stay_rented or fleet.original_of(line) is not none)
    and not fleet.is_retired(line)
}

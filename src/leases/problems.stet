// Why records are refused as a Fleet, and the message for each reason.
import ./specs { SpecFault }
import ./spelling { Serial }

pub type Problem =
  | repeated_line(serial: Serial)
  | repeated_machine(serial: Serial)
  | lease_spelled_twice(serial: Serial, other: Serial)  // a line with each spelling
  | not_on_schedule(serial: Serial)
  | owned_but_on_schedule(serial: Serial)
  | unknown_spec(serial: Serial, name: Text)
  | off_scale(serial: Serial, name: Text)
  | negative_spec(serial: Serial, name: Text)
  | blank_spec(serial: Serial, name: Text)
  | unknown_damage(serial: Serial, name: Text)
  | damage_too_costly(serial: Serial)
  | too_few_working(working: Size, needed: Size)
  | blank_need
  | repeated_need(need: Text)
  | past_need(need: Text)
  | bad_need_spec(need: Text, fault: SpecFault)
  | too_few_suit(needs: List<Text>, wanted: Int, suitable: Int)
  | unknown_lease(lease: Text)

Problem is Shown {
  fn text(self) -> Text {
    match self {
      :repeated_line(serial) => "{serial} is on more than one lease line"
      :repeated_machine(serial) => "{serial} is listed more than once among the machines"
      :lease_spelled_twice(serial, other) =>
        "{serial} and {other} spell one lease in two ways, which may look alike"
      :not_on_schedule(serial) => "{serial} is marked as leased, but is on no lease line"
      :owned_but_on_schedule(serial) => "{serial} is marked as owned, but is on a lease line"
      :unknown_spec(serial, name) => "{serial}: {SpecFault.unknown(name)}"
      :off_scale(serial, name) => "{serial}: {SpecFault.off_scale(name)}"
      :negative_spec(serial, name) => "{serial}: {SpecFault.negative(name)}"
      :blank_spec(serial, name) => "{serial}: {SpecFault.blank(name)}"
      :unknown_damage(serial, name) => "{serial}: the terms don't list the damage {name}"
      :damage_too_costly(serial) => "{serial}: its damage costs more than an amount can be"
      :too_few_working(working, needed) =>
        "can't keep {needed} working machines, with only {working} on hand"
      :blank_need => "a need's name can't be blank"
      :repeated_need(need) => "{need} is listed more than once among the needs"
      :past_need(need) => "{need}: its until can't be before the day of the settlement"
      :bad_need_spec(need, fault) => "{need}: {fault}"
      :too_few_suit(needs, wanted, suitable) => shortage_text(needs, wanted, suitable)
      :unknown_lease(lease) => "can't retire the lease \"{lease}\", which is on no line"
    }
  }
}

fn shortage_text(needs: [Text], wanted: Int, suitable: Int) -> Text {
  last = needs.last() else panic("a shortage names a need")
  others = needs[..needs.size - 1].join(", ")
  who_takes = if needs.size == 1 { "{last} takes" } else { "{others} and {last} take" }
  machines = if wanted == 1 { "machine" } else { "machines" }
  suit = if suitable == 1 { "suits" } else { "suit" }
  "{who_takes} {wanted} {machines} and only {suitable} {suit}"
}

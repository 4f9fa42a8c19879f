// Checks the needs, and says which machines suit each.
part of fleet

// The same fleet with these needs, in place of any that it had.
pub fn Fleet.with_needs(take self, take needs: List<Need>) -> Fleet fails Problem {
  claim if succeeds { are_valid_needs(self, needs) }
  claim if fails problem {
    (problem is :too_few_suit(_, _, _)) == are_valid_needs(self, needs)
  }

  claim if succeeds {
    identical(result, Fleet { ..self, needs: result.needs, are_needs_given: true })
      and respelling.holds_needs(@terms.specs, needs, result.needs)
  }

  check_needs(self, needs)
  respelling.respell_needs(@terms.specs, edit needs)
  if shortage(self, needs) is some(short) {
    fail :too_few_suit(short.demands.map(at => needs[at].name), short.wanted, short.candidates)
  }

  Fleet { ..self, needs, are_needs_given: true }
}

spec fn are_valid_needs(fleet: Fleet, needs: [Need]) -> Bool {
  needs.all_distinct(need => spelling.of_name(need.name)) and every need in needs {
    not spelling.looks_blank(need.name) and has_valid_demands(fleet, need)
  }
}

spec fn has_valid_demands(fleet: Fleet, need: Need) -> Bool {
  (need.until else fleet.date) >= fleet.date and specs.are_usable(fleet.terms.specs, need.specs)
}

fn check_needs(fleet: Fleet, needs: [Need]) fails Problem {
  claim succeeds == are_valid_needs(fleet, needs)
  claim if fails problem { problem is not :too_few_suit(_, _, _) }

  for need in needs {
    if spelling.looks_blank(need.name) { fail :blank_need }
    if need.until is some(until) and until < fleet.date { fail :past_need(need.name) }
    if specs.first_fault(fleet.terms.specs, need.specs) is some(fault) {
      fail :bad_need_spec(need.name, fault)
    }
  }

  names = needs.map(need => spelling.of_name(need.name))
  _ = index(names) catch e { fail :repeated_need(needs[e.at].name) }
}

fn shortage(fleet: Fleet, needs: [Need]) -> assignment.Shortage? {
  var supply = Supply.new()
  for machine in 0..fleet.machines.size {
    supply.add([Bid { demands: fleet.suited(machine, needs) }])
  }

  _ = assignment.cheapest(supply, needs.map(need => need.count)) catch short { return short }
  none
}

// A leased machine's blank counts as what its own line names. Any other blank meets nothing.
pub spec fn is_suitable(fleet: Fleet, machine: Machine, need: Need) -> Bool {
  machine.status is :in_use | :spare and every name, want in need.specs {
    fleet.terms.specs.get(name) is some(scale) and match machine.specs.get(name) {
      some(have) => scale.is_as_good(have, want)
      none => any line in fleet.lines {
        line.serial == machine.serial
          and line.specs.get(name) is some(leased)
          and scale.is_as_good(leased, want)
      }
    }
  }
}

pub fn Fleet.suits(self, machine: Size, need: Need) -> Bool {
  require machine < @machines.size
  claim result == is_suitable(self, @machines[machine], need)

  if not @machines[machine].works() { return false }
  for name, want in need.specs {
    scale = @terms.specs.get(name) else return false
    is_met = match @machines[machine].specs.get(name) {
      some(have) => scale.is_as_good(have, want)
      none => @line_of(machine) is some(line)
        and @lines[line].specs.get(name) is some(leased)
        and scale.is_as_good(leased, want)
    }

    if not is_met { return false }
  }

  true
}

// The positions of the needs that this machine suits.
pub fn Fleet.suited(self, machine: Size, needs: [Need]) -> List<Size> {
  var suited = List<Size>()
  for at, need in needs {
    if @suits(machine, need) { suited.push(at) }
  }

  suited
}

// Links lines and machines by their serials.
part of fleet

// The machine that was leased on this line, or none if it's lost.
pub fn Fleet.original_of(self, line: Size) -> Size? {
  require line < @lines.size
  claim match result {
    some(at) => at < @machines.size and @machines[at].serial == @lines[line].serial
    none => every machine in @machines { machine.serial != @lines[line].serial }
  }

  @machine_positions.get(@lines[line].serial)
}

// The line on which this machine is leased, or none if it's owned.
pub fn Fleet.line_of(self, machine: Size) -> Size? {
  require machine < @machines.size

  @find_line(@machines[machine].serial)
}

pub fn Fleet.find_line(self, serial: Serial) -> Size? {
  claim if result is some(at) { at < @lines.size }
  claim every at, line in @lines { (line.serial == serial) == (result == at) }

  @line_positions.get(serial)
}

pub fn Fleet.lost_lines(self) -> List<Size> {
  var lost = List<Size>()
  for line in 0..@lines.size {
    if @original_of(line) is none { lost.push(line) }
  }

  lost
}

spec fn has_right_owner(lines: [Line], machine: Machine) -> Bool {
  (machine.ownership is :leased) == any line in lines { line.serial == machine.serial }
}

// Without this, a mistyped serial would pass as one lost machine and one that's ours to give away.
fn check_ownership(machine: Machine, is_on_schedule: Bool) {
  match machine.ownership {
    :leased => if not is_on_schedule { fail Problem.not_on_schedule(machine.serial) }
    :owned => if is_on_schedule { fail Problem.owned_but_on_schedule(machine.serial) }
  }
}

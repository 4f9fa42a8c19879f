// Reads the lease schedule, the list of machines and the needs from CSV.
import csv
import format { Flat }
import time { Date }
import ./money { Amount }
import ./records { Line, Machine, Need, Ownership, Status }
import ./respelling
import ./specs { Measure, Scale, Scales, SpecFault, Specs, Value }
import ./spelling { Serial }

pub data BadSheet { message: Text }

BadSheet is Shown {
  fn text(self) -> Text { @message }
}

type Name = Text where not spelling.is_only_spaces(it), "can't be blank"
type Cells = Map<Text, Text>

data LineRow is csv.Csv {
  lease: Name,
  serial: Serial,
  rent: Amount,
  ends: Date,
  residual: Amount,
  others: Flat<Cells>,
}

data MachineRow is csv.Csv {
  serial: Serial,
  ownership: Ownership,
  status: Status,
  damage: Text,
  value: Amount?,
  others: Flat<Cells>,
}

data NeedRow is csv.Csv { need: Name, count: Size, until: Text, others: Flat<Cells> }

// Every column beyond a Line's own is a specification. None is ignored, since a lease's condition
// would then go unchecked.
pub fn read_schedule(text: Str, scales: Scales) -> List<Line> fails BadSheet {
  var lines = rows<LineRow>(text).map(row => Line {
    lease: row.lease,
    serial: row.serial,
    rent: row.rent,
    ends: row.ends,
    residual: row.residual,
    specs: read_specs(row.others.value, scales),
  })

  respelling.respell_lines(scales, edit lines)
  lines
}

// Columns that the terms don't name, such as a machine's user, are ignored.
pub fn read_machines(text: Str, scales: Scales) -> List<Machine> fails BadSheet {
  var machines = rows<MachineRow>(text).map(row => read_machine(row, scales))
  respelling.respell_machines(scales, edit machines)
  machines
}

fn read_machine(row: MachineRow, scales: Scales) -> Machine fails BadSheet {
  // Taken as 0, this would have a new machine given away to save a few cents.
  if row.ownership is :owned and row.status is not :in_use and row.value is none {
    fail BadSheet { message: "{row.serial} is owned and could be shipped, so it needs a value" }
  }

  var cells = Cells()
  for name, _ in scales {
    cells[name] = row.others.value.get(name)
      else fail BadSheet { message: "there's no column for {name}, which the terms compare" }
  }

  Machine {
    serial: row.serial,
    ownership: row.ownership,
    status: row.status,
    damage: row.damage.split(';')
      .filter(name => not spelling.is_only_spaces(name))
      .map(name => Text(name.trim())),
    value: row.value else 0,
    specs: read_specs(cells, scales),
  }
}

// Every column beyond a Need's own has to be a specification, even if it's left blank.
pub fn read_needs(text: Str, scales: Scales) -> List<Need> fails BadSheet {
  var needs = rows<NeedRow>(text).map(row => Need {
    name: row.need,
    count: row.count,
    until: read_until(row),
    specs: read_specs(row.others.value, scales),
  })

  header = csv.named_reader(text, ',') catch e { fail BadSheet { message: "{e}" } }
  for column in header.names {
    name = column.trim()
    if name is "need" | "count" | "until" | "" or scales.has(name) { continue }
    fail BadSheet { message: "{SpecFault.unknown(name)}" }
  }

  respelling.respell_needs(scales, edit needs)
  needs
}

fn read_until(row: NeedRow) -> Date? fails BadSheet {
  if spelling.looks_blank(row.until) { return none }
  until = Date.read(row.until)
    else fail BadSheet { message: "{row.need}: its until must be a date, as YYYY-MM-DD" }
  until
}

fn rows<Row: csv.Csv + Owned>(text: Str) -> List<Row> fails BadSheet {
  csv.decode<Row>(text, ',', csv.RecordOptions { trim_cells: true }) catch e {
    fail BadSheet { message: "{e}" }
  }
}

fn read_specs(cells: Cells, scales: Scales) -> Specs {
  var values = Specs()
  for name, cell in cells {
    if not spelling.looks_blank(cell) { values[name] = read_value(cell, scales.get(name)) }
  }

  values
}

// A cell that doesn't suit its scale is kept as a word, which Fleet.new then refuses by name.
fn read_value(cell: Str, scale: read Scale?) -> Value {
  if scale is some(:at_least | :at_most) and Measure.read(cell) is some(number) {
    return :number(number)
  }

  :word(cell)
}

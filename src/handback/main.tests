// Tests the command line, and has the helpers that the files in tests/ share. Each of those runs
// the command to test one subject.
import handback { Entry, Outcome, Settlement, Specs }
import json
import server/scenarios { CommandResult, run_command, write_file }
import ../demo { edited, machines_with_d1 }
import ../leases/model

// Runs the real main on a simulated machine that starts with the files in demo/.
pub fn with_demo(scene: fn()) {
  files: List<(Str, [u8])> = [
    ("terms", demo.terms),
    ("schedule", demo.schedule),
    ("machines", demo.machines),
    ("needs", demo.needs),
  ]
  scenarios.run(main, autostart: false, files: files, scene)
}

pub fn handback(command: Str, date: Str = "2027-01-15") -> CommandResult {
  run_command("{command} --terms terms --schedule schedule --machines machines --on {date}")
}

// Runs `settle` with these options, and outlines its papers.
pub fn settlement_outline(options: Str = "") -> Text {
  demo.outline(json.decode<Settlement>(handback("settle --json {options}").stdout))
}

// Writes a file of needs, and returns the option that names it.
pub fn needs_option(
  rows: Str,
  header: Str = "need,count,until,cpu,ram_gb,weight_kg,keyboard",
) -> Text {
  write_file("needs", "{header}\n{rows}\n")
  "--needs needs"
}

pub fn refused(message: Str) -> CommandResult {
  CommandResult { exit_code: 1, stderr: "handback: {message}\n" }
}

// Expects a line with these words, however its columns are spaced.
pub fn expect_line(printed: CommandResult, words: Str) {
  expect printed.exit_code == 0
  expect printed.stdout.lines().map(line => line.words().list().join(" ")).has(words)
}

test "the demo is settled" with scenarios {
  with_demo(() => {
    expect handback("settle --keep 4") == CommandResult { stdout: demo.settlement }
  })
}

test "a settlement can be read back from JSON" with scenarios {
  with_demo(() => {
    papers = json.decode<Settlement>(handback("settle --keep 4 --json").stdout)
    expect papers.packing_list.map(parcel => parcel.machine) == ["OLD1", "D1", "D2"]
    expect papers.due_now == 4862.50 and papers.rent_after == 97.50
  })
}

test "the demo's choices are compared" with scenarios {
  with_demo(() => {
    expect handback("compare --keep 4") == CommandResult { stdout: demo.comparison }
  })
}

test "stand-ins are listed for a lost line alone" with scenarios {
  with_demo(() => {
    expect handback("stand-ins s4") == CommandResult { stdout: demo.stand_ins }
    expect handback("stand-ins S1") == refused("S1 isn't lost")
    expect handback("stand-ins S9") == refused("S9 is on no lease line")
  })
}

test "bad input is named, and nothing is printed" with scenarios {
  with_demo(() => {
    expect handback("settle --keep 8")
      == refused("can't keep 8 working machines, with only 7 on hand")
    write_file("machines", edited(demo.machines, "S2,", "SZ,"))
    expect handback("settle") == refused("SZ is marked as leased, but is on no lease line")
    write_file("machines", edited(demo.machines, ",90,", ",,"))
    expect handback("settle")
      == refused("machines: OLD1 is owned and could be shipped, so it needs a value")
  })
}

test "a wrong command line exits with 2" with scenarios {
  with_demo(() => {
    expect run_command("settle").exit_code == 2
    expect handback("settle --keep -1").exit_code == 2
  })
}

fn spec_cells(names: [Text], values: Specs) -> Text {
  cells = names.map(name => match values.get(name) {
    some(:number(number)) => "{number}"
    some(:word(word)) => "{word}"
    none => ""
  })

  cells.join(",")
}

// The two sheets have their specifications in opposite orders.
fn write_fleet(batch: Fleet) {
  names = batch.terms.specs.keys()
  var schedule = "lease,serial,rent,ends,residual,{names.join(",")}\n"
  for line in batch.lines {
    schedule.add("{line.lease},{line.serial},{line.rent},{line.ends},{line.residual},")
    schedule.add("{spec_cells(names, line.specs)}\n")
  }

  var machines = "serial,ownership,status,damage,value,{names.reversed().join(",")}\n"
  for machine in batch.machines {
    machines.add("{machine.serial},{machine.ownership.name},{machine.status.name},")
    machines.add("{machine.damage.join(";")},{machine.value},")
    machines.add("{spec_cells(names.reversed(), machine.specs)}\n")
  }

  write_file("terms", json.encode(batch.terms))
  write_file("schedule", schedule)
  write_file("machines", machines)
}

fn printed_outcome(batch: Fleet, papers: Settlement, entry: Entry) -> Outcome? {
  match entry.state {
    :rented => :rented
    :bought_out => :bought_out
    :returned => {
      parcel = try papers.packing_list.first_where(packed => packed.closes == entry.serial)
      :returned(try batch.machines.find_where(machine => machine.serial == parcel.machine))
    }
  }
}

test "from the files to the printed papers, the plan costs the model's least" with scenarios {
  with_demo(() => {
    for seed in 0..100 {
      world = model.random_world(u64(seed), most_lines: 8)
      batch = world.fleet()
      write_fleet(batch)
      printed = handback("settle --json --keep {batch.needed}", date: "{batch.date}")
      papers = json.decode<Settlement>(printed.stdout)
      expect papers == handback.settle_cheapest(batch)

      outcomes = papers.lines.filter_map(entry => printed_outcome(batch, papers, entry))
      expect outcomes.size == batch.lines.size
      expect world.cost(outcomes) is some(cost) and world.least_cost_by_merging() == cost
    }
  })
}

fn expect_repeat_refused(printed: CommandResult, option: Str) {
  expect printed.exit_code == 2 and printed.stdout == ""
  expect printed.stderr.contains("{option} was given twice")
}

test "a second --needs, --keep or --machines doesn't replace the first" with scenarios {
  (command, second) = (each("settle", "compare", "stand-ins S4"), each("office", "needs"))
  with_demo(() => {
    write_file("office", "need,count,until\noffice,1,\n")
    expect_repeat_refused(handback("{command} --needs needs --needs {second}"), "--needs")
    expect_repeat_refused(handback("{command} --keep 6 --keep 1"), "--keep")
    expect_repeat_refused(handback("{command} --machines machines"), "--machines")
  })
}

test "no option that holds one value may be repeated, before or after the command" with scenarios {
  given = [
    ("--terms", "terms"),
    ("--schedule", "schedule"),
    ("--machines", "machines"),
    ("--on", "2027-01-15"),
    ("--keep", "0"),
    ("--needs", "needs"),
  ]
  command = each("settle", "compare", "stand-ins S4")
  once = "{command} {given.map(((option, value)) => "{option} {value}").join(" ")}"
  with_demo(() => {
    expect run_command(once).exit_code == 0
    for (option, value) in given {
      expect_repeat_refused(run_command("{once} {option} {value}"), option)
      expect_repeat_refused(run_command("{option}={value} {once}"), option)
    }
  })
}

test "--retire and --json may be repeated" with scenarios {
  with_demo(() => {
    expect settlement_outline("--retire Sales --retire Design") == demo.retired_outline
    expect handback("settle --json --json") == handback("settle --json")
  })
}

test "the printed packing list marks just the machines that are broken" with scenarios {
  var marked = 0
  with_demo(() => {
    for seed in 0..100 {
      batch = model.random_world(u64(seed), most_lines: 8).fleet()
      write_fleet(batch)
      printed = handback("settle", date: "{batch.date}").stdout
      rows = printed.cut_text("\n\n").0.lines()
      for machine in batch.machines {
        row = rows.first_where(text => text.starts_with("{machine.serial} ")) else continue
        is_marked = row.starts_with("{machine.serial} (broken) ")
        expect is_marked == (machine.status is :broken)
        marked += Int(is_marked)
      }
    }
  })

  expect marked >= 10
}

// The demo's machines with an owned i7, and S2 as one too, at this value.
fn write_rivals(s2_value: Str = "") {
  machines = edited(demo.machines, "scratches,,i5,16", "scratches,{s2_value},i7,32")
  write_file("machines", machines + "OLD3,owned,spare,,100,i7,32,1.8,us\n")
}

const sales_end: Str = "2027-10-01"

// The machines that may stand in, with their prices, in the order that they're printed.
fn prices(command: Str, date: Str = sales_end) -> Text {
  rows = handback(command, date).stdout.lines().map(row => row.words().map(word => Text(word)))
  rows
    .filter(row => row[1].starts_with("yes"))
    .map(row => "{row[0]} {row[row.size - 1]}")
    .join(", ")
}

test "a substitute whose lease has ended is priced with its residual" with scenarios {
  with_demo(() => {
    write_rivals()
    expected = "OLD3 473.20, S2 633.20, D1 911.00, D2 911.00"
    expect prices("stand-ins D4") == expected
    expect prices("stand-ins D4 --retire Sales") == expected
    expect prices("stand-ins D4", date: "2027-09-30").starts_with("OLD3 508.00, S2 714.75,")

    papers = handback("settle", date: sales_end)
    expect_line(papers, "OLD3 Design D4 substitute")
    expect_line(papers, "Due now: 2,714.40")
  })
}

test "the residual adds nothing if the machine would be bought anyway" with scenarios {
  s2 = "S2,32.50,2027-10-01,260,i5,8,"
  with_demo(() => {
    write_rivals(s2_value: "300")
    expect prices("stand-ins D4").starts_with("OLD3 473.20, S2 673.20,")

    write_rivals()
    write_file("schedule", edited(demo.schedule, "{s2},us", "{s2},uk"))
    expect prices("stand-ins D4").starts_with("S2 373.20, OLD3 473.20,")
  })
}

test "compare prices a substitute whose lease has ended as stand-ins does" with scenarios {
  with_demo(() => {
    expect prices("stand-ins S4") == "OLD1 125.00, S2 295.00, S3 295.00, D1 572.80, D2 572.80"
    write_file("machines", edited(demo.machines, "OLD1,owned,spare", "OLD1,owned,in_use"))
    expect_line(
      handback("compare --keep 7", date: sales_end),
      "Sales S4 (lost) bought out S2 295.00 260.00 -",
    )
  })
}

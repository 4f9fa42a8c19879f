// Tests the command line, and has the helpers that the files in tests/ share. Each of those runs
// the command to test one subject.
import handback { Entry, Outcome, Settlement, Specs }
import json
import server/scenarios { CommandResult, run_command, write_file }
import ../demo { edited, machines_with_d1 }
import ../leases/model

// Runs the real main on a simulated machine that starts with the files in demo/.
pub fn with_demo(scene: fn()) {
  files: List<(Str, [u8])> = [
    ("terms", demo.terms),
    ("schedule", demo.schedule),
    ("machines", demo.machines),
    ("needs", demo.needs),
  ]
  scenarios.run(main, autostart: false, files: files, scene)
}

pub fn handback(command: Str, date: Str = "2027-01-15") -> CommandResult {
  run_command("{command} --terms terms --schedule schedule --machines machines --on {date}")
}

// Runs `settle` with these options, and outlines its papers.
pub fn settlement_outline(options: Str = "") -> Text {
  demo.outline(json.decode<Settlement>(handback("settle --json {options}").stdout))
}

// Writes a file of needs, and returns the option that names it.
pub fn needs_option(
  rows: Str,
  header: Str = "need,count,until,cpu,ram_gb,weight_kg,keyboard",
) -> Text {
  write_file("needs", "{header}\n{rows}\n")
  "--needs needs"
}

pub fn refused(message: Str) -> CommandResult {
  CommandResult { exit_code: 1, stderr: "handback: {message}\n" }
}

// Expects a line with these words, however its columns are spaced.
pub fn expect_line(printed: CommandResult, words: Str) {
  expect printed.exit_code == 0
  expect printed.stdout.lines().map(line => line.words().list().join(" ")).has(words)
}

test "the demo is settled" with scenarios {
  with_demo(() => {
    expect handback("settle --keep 4") == CommandResult { stdout: demo.settlement }
  })
}

test "a settlement can be read back from JSON" with scenarios {
  with_demo(() => {
    papers = json.decode<Settlement>(handback("settle --keep 4 --json").stdout)
    expect papers.packing_list.map(parcel => parcel.machine) == ["OLD1", "D1", "D2"]
    expect papers.due_now == 4862.50 and papers.rent_after == 97.50
  })
}

test "the demo's choices are compared" with scenarios {
  with_demo(() => {
    expect handback("compare --keep 4") == CommandResult { stdout: demo.comparison }
  })
}

test "stand-ins are listed for a lost line alone" with scenarios {
  with_demo(() => {
    expect handback("stand-ins s4") == CommandResult { stdout: demo.stand_ins }
    expect handback("stand-ins S1") == refused("S1 isn't lost")
    expect handback("stand-ins S9") == refused("S9 is on no lease line")
  })
}

test "bad input is named, and nothing is printed" with scenarios {
  with_demo(() => {
    expect handback("settle --keep 8")
      == refused("can't keep 8 working machines, with only 7 on hand")
    write_file("machines", edited(demo.machines, "S2,", "SZ,"))
    expect handback("settle") == refused("SZ is marked as leased, but is on no lease line")
    write_file("machines", edited(demo.machines, ",90,", ",,"))
    expect handback("settle")
      == refused("machines: OLD1 is owned and could be shipped, so it needs a value")
  })
}

test "an i3 isn't shipped for an i7 because the terms rank the i7 twice" with scenarios {
  with_demo(() => {
    write_file("terms", edited(demo.terms, `["i3",`, `["i7", "i3",`))
    write_file("machines", demo.machines + "SLOW,owned,spare,,1,i3,32,1.8,us\n")
    expect handback(each("settle", "compare", "stand-ins D4"))
      == refused(`terms: "specs.*.ranked, line 3": can't rank a word twice`)
  })
}

test "an i3 isn't shipped for an I7 because the terms spell the i7 in two ways" with scenarios {
  with_demo(() => {
    write_file("terms", edited(demo.terms, `["i3",`, `["I7", "i3",`))
    write_file("schedule", edited(demo.schedule, ",i7,", ",I7,"))
    write_file("machines", demo.machines + "SLOW,owned,spare,,1,i3,32,1.8,us\n")
    expect handback(each("settle --keep 4", "compare --keep 4", "stand-ins D4"))
      == refused(`terms: "specs.*.ranked, line 3": can't rank a word twice`)
  })
}

test "chips with different names are ranked, and spelled as the terms spell them" with scenarios {
  cpus = `["Core m3", "i3", "i5", "i7", "Apple M3"]`
  with_demo(() => {
    write_file("terms", edited(demo.terms, `["i3", "i5", "i7"]`, cpus))
    expect handback("settle --keep 4") == CommandResult { stdout: demo.settlement }
    write_file("machines", machines_with_d1("D1,leased,spare,,,Apple M3,32,1.8,us"))
    expect handback("settle --keep 4") == CommandResult { stdout: demo.settlement }
    write_file("machines", machines_with_d1("D1,leased,spare,,,I7,32,1.8,us"))
    expect handback("settle") == refused("D1: its cpu isn't a value that the terms can compare")
  })
}

test "a machine that's listed in two spellings doesn't close two lines" with scenarios {
  (serial, again) = each(("X1", "X1\u{200b}"), ("X 1", "X\u{a0}1"), ("BÜRO1", "büro1"))
  row = "owned,spare,,1,i7,32,1.8,us"
  with_demo(() => {
    write_file("machines", demo.machines + "{serial},{row}\n{again},{row}\n")
    expect handback("settle") == refused("{serial} is listed more than once among the machines")
  })
}

test "a mark that can't be seen doesn't make a leased machine ours to give away" with scenarios {
  with_demo(() => {
    write_file("machines", demo.machines + "\u{200e}S4,owned,spare,,1,i7,32,1.8,us\n")
    expect handback("settle") == refused("S4 is marked as owned, but is on a lease line")
  })
}

test "refused damage isn't shipped because it's priced under another spelling" with scenarios {
  with_demo(() => {
    priced = edited(demo.terms, `"dent"`, `"liquid": 1, "dent"`)
    write_file("terms", edited(priced, `["liquid"]`, each(`["Liquid"]`, `["liquid "]`)))
    expect handback("settle") == refused(`terms: "damage": can't spell one kind in two ways`)
  })
}

test "machines whose specifications are all blank go back on their own lines" with scenarios {
  patchy = """
    serial,ownership,status,damage,value,cpu,ram_gb,weight_kg,keyboard
    S1,leased,in_use,,,,,,
    S2,leased,spare,scratches,,,,,
    S3,leased,spare,dent,,,,,
    D1,leased,spare,,,,,,
    D2,leased,spare,dent;screen,,,,,
    D3,leased,broken,liquid,,,,,
    OLD1,owned,spare,scratches,90,i7,8,2.1,us
    OLD2,owned,spare,,60,i5,8,1.9,uk
    """
  with_demo(() => {
    write_file("machines", patchy)
    expect handback("settle --keep 4") == CommandResult { stdout: demo.settlement }
    expect handback("compare --keep 4") == CommandResult { stdout: demo.comparison }
  })
}

test "a blank is as leased on a machine's own line, and unknown on another" with scenarios {
  with_demo(() => {
    write_file("machines", machines_with_d1("D1,leased,spare,,,i7,32,,us"))
    expect handback("settle --keep 4") == CommandResult { stdout: demo.settlement }
    expect_line(handback("stand-ins D4"), "D1 no, its weight_kg doesn't meet the lease -")
    expect_line(handback("stand-ins S4"), "D1 yes, if its own line is bought out 721.10")
  })
}

test "a value that falls short stops a return, whatever else is blank" with scenarios {
  with_demo(() => {
    write_file("machines", machines_with_d1("D1,leased,spare,,,{each("i7", "")},16,,us"))
    expect_line(
      handback("compare --keep 4"),
      "Design D1 bought out D1 (its ram_gb doesn't meet the lease) - 1,529.60 1,584.00",
    )
  })
}

test "a broken machine with no damage listed closes only its own line" with scenarios {
  with_demo(() => {
    machines = machines_with_d1("D1,leased,broken,,,i7,32,1.8,us")
    write_file("machines", machines + "DEAD1,owned,broken,,0,i7,32,1.8,us\n")
    packing_list = """
      Packing list
      Machine      Lease   Closes  As          Damage
      OLD1         Sales   S4      substitute  scratches
      D1 (broken)  Design  D1      original
      D2           Design  D2      original    dent, screen
      """
    rest = demo.settlement.cut_text("\n\n").1 else panic("the charges follow")
    expect handback("settle --keep 4") == CommandResult { stdout: "{packing_list}\n\n{rest}" }

    stand_ins = handback("stand-ins D4")
    expect_line(stand_ins, "D1 no, it's broken and has no damage listed -")
    expect_line(stand_ins, "DEAD1 no, it's broken and has no damage listed -")
    expect_line(
      handback("compare --keep 4"),
      "Design D4 (lost) bought out no substitute is left - 1,529.60 1,584.00",
    )
  })
}

test "a dead machine changes nothing where the lessor takes no damaged substitutes" with scenarios {
  with_demo(() => {
    write_file("terms", edited(demo.terms, `"may_be_damaged": true`, `"may_be_damaged": false`))
    without_it = handback("settle --keep 4").stdout
    write_file("machines", demo.machines + "DEAD1,owned,broken,,0,i7,32,1.8,us\n")
    expect handback("settle --keep 4") == CommandResult { stdout: without_it }
  })
}

test "a broken machine stands in if its damage is shown and charged" with scenarios {
  with_demo(() => {
    write_file("machines", demo.machines + "DEAD1,owned,broken,dead_board,0,i7,32,1.8,us\n")
    papers = handback("settle --keep 4")
    expect_line(papers, "DEAD1 (broken) Design D4 substitute dead_board")
    expect_line(papers, "Due now: 4,499.30")
  })
}

test "a negative specification is bad input, and zero is a real one" with scenarios {
  with_demo(() => {
    write_file("machines", demo.machines + "OLD3,owned,spare,,100,i7,32,0,us\n")
    papers = handback("settle --keep 4")
    expect_line(papers, "OLD3 Design D4 substitute")
    expect_line(papers, "Due now: 4,019.30")

    write_file("machines", demo.machines + "OLD3,owned,spare,,100,i7,32,-1,us\n")
    expect handback("settle --keep 4") == refused("OLD3: its weight_kg can't be negative")

    d4 = "D4,58.00,2028-07-01,540,i7"
    write_file("machines", demo.machines)
    write_file("schedule", edited(demo.schedule, "{d4},32", "{d4},-0.0001"))
    expect handback("settle --keep 4") == refused("D4: its ram_gb can't be negative")
  })
}

test "a wrong command line exits with 2" with scenarios {
  with_demo(() => {
    expect run_command("settle").exit_code == 2
    expect handback("settle --keep -1").exit_code == 2
  })
}

fn spec_cells(names: [Text], values: Specs) -> Text {
  cells = names.map(name => match values.get(name) {
    some(:number(number)) => "{number}"
    some(:word(word)) => "{word}"
    none => ""
  })

  cells.join(",")
}

// The two sheets have their specifications in opposite orders.
fn write_fleet(batch: Fleet) {
  names = batch.terms.specs.keys()
  var schedule = "lease,serial,rent,ends,residual,{names.join(",")}\n"
  for line in batch.lines {
    schedule.add("{line.lease},{line.serial},{line.rent},{line.ends},{line.residual},")
    schedule.add("{spec_cells(names, line.specs)}\n")
  }

  var machines = "serial,ownership,status,damage,value,{names.reversed().join(",")}\n"
  for machine in batch.machines {
    machines.add("{machine.serial},{machine.ownership.name},{machine.status.name},")
    machines.add("{machine.damage.join(";")},{machine.value},")
    machines.add("{spec_cells(names.reversed(), machine.specs)}\n")
  }

  write_file("terms", json.encode(batch.terms))
  write_file("schedule", schedule)
  write_file("machines", machines)
}

fn printed_outcome(batch: Fleet, papers: Settlement, entry: Entry) -> Outcome? {
  match entry.state {
    :rented => :rented
    :bought_out => :bought_out
    :returned => {
      parcel = try papers.packing_list.first_where(packed => packed.closes == entry.serial)
      :returned(try batch.machines.find_where(machine => machine.serial == parcel.machine))
    }
  }
}

test "from the files to the printed papers, the plan costs the model's least" with scenarios {
  with_demo(() => {
    for seed in 0..100 {
      world = model.random_world(u64(seed), most_lines: 8)
      batch = world.fleet()
      write_fleet(batch)
      printed = handback("settle --json --keep {batch.needed}", date: "{batch.date}")
      papers = json.decode<Settlement>(printed.stdout)
      expect papers == handback.settle_cheapest(batch)

      outcomes = papers.lines.filter_map(entry => printed_outcome(batch, papers, entry))
      expect outcomes.size == batch.lines.size
      expect world.cost(outcomes) is some(cost) and world.least_cost_by_merging() == cost
    }
  })
}

fn expect_repeat_refused(printed: CommandResult, option: Str) {
  expect printed.exit_code == 2 and printed.stdout == ""
  expect printed.stderr.contains("{option} was given twice")
}

test "a second --needs, --keep or --machines doesn't replace the first" with scenarios {
  (command, second) = (each("settle", "compare", "stand-ins S4"), each("office", "needs"))
  with_demo(() => {
    write_file("office", "need,count,until\noffice,1,\n")
    expect_repeat_refused(handback("{command} --needs needs --needs {second}"), "--needs")
    expect_repeat_refused(handback("{command} --keep 6 --keep 1"), "--keep")
    expect_repeat_refused(handback("{command} --machines machines"), "--machines")
  })
}

test "no option that holds one value may be repeated, before or after the command" with scenarios {
  given = [
    ("--terms", "terms"),
    ("--schedule", "schedule"),
    ("--machines", "machines"),
    ("--on", "2027-01-15"),
    ("--keep", "0"),
    ("--needs", "needs"),
  ]
  command = each("settle", "compare", "stand-ins S4")
  once = "{command} {given.map(((option, value)) => "{option} {value}").join(" ")}"
  with_demo(() => {
    expect run_command(once).exit_code == 0
    for (option, value) in given {
      expect_repeat_refused(run_command("{once} {option} {value}"), option)
      expect_repeat_refused(run_command("{option}={value} {once}"), option)
    }
  })
}

test "--retire and --json may be repeated" with scenarios {
  with_demo(() => {
    expect settlement_outline("--retire Sales --retire Design") == demo.retired_outline
    expect handback("settle --json --json") == handback("settle --json")
  })
}

// The demo's schedule, with Sales named one way on S1's row and another on the rest.
fn write_sales_as(on_s1: Str, on_others: Str = "Sales") {
  renamed = edited(demo.schedule, "Sales,", "{on_others},")
  write_file("schedule", edited(renamed, "{on_others},S1,", "{on_s1},S1,"))
}

test "a lease that's spelled in two ways is bad input, retired or not" with scenarios {
  (on_s1, on_others) = each(
    ("Sales\u{a0}", "Sales"),
    ("Sales\u{200b}", "Sales"),
    ("sales", "Sales"),
    ("Cafe\u{301}", "Caf\u{e9}"),
  )
  with_demo(() => {
    write_sales_as(on_s1, on_others)
    for command in ["settle --retire {on_others}", "settle", "compare", "stand-ins S4"] {
      printed = handback(command)
      expect printed.exit_code == 1 and printed.stdout == ""
      expect printed.stderr.starts_with("handback: S1 and S2 spell one lease in two ways")
    }
  })
}

test "a lease with another name isn't retired with Sales" with scenarios {
  with_demo(() => {
    write_sales_as("Sales 2")
    expect settlement_outline("--retire Sales") == demo.usual_outline
  })
}

test "the packing list marks a broken machine, original or substitute" with scenarios {
  packing_list = """
    Packing list
    Machine        Lease   Closes  As          Damage
    S2             Sales   S2      original    scratches
    S3             Sales   S3      original    dent
    OLD1 (broken)  Sales   S4      substitute  scratches
    D1 (broken)    Design  D1      original
    D2             Design  D2      original    dent, screen

    """
  with_demo(() => {
    machines = machines_with_d1("D1,leased,broken,,,i7,32,1.8,us")
    write_file("machines", edited(machines, "OLD1,owned,spare", "OLD1,owned,broken"))
    papers = handback("settle")
    expect papers.stdout.starts_with(packing_list)
    expect_line(papers, "Due now: 5,308.50")

    flags = handback("settle --json").stdout.split_text(`"is_broken":`).list()[1..]
    expect flags.map(rest => Text(rest.cut('}').0)) == ["false", "false", "true", "true", "false"]
  })
}

test "the printed packing list marks just the machines that are broken" with scenarios {
  var marked = 0
  with_demo(() => {
    for seed in 0..100 {
      batch = model.random_world(u64(seed), most_lines: 8).fleet()
      write_fleet(batch)
      printed = handback("settle", date: "{batch.date}").stdout
      rows = printed.cut_text("\n\n").0.lines()
      for machine in batch.machines {
        row = rows.first_where(text => text.starts_with("{machine.serial} ")) else continue
        is_marked = row.starts_with("{machine.serial} (broken) ")
        expect is_marked == (machine.status is :broken)
        marked += Int(is_marked)
      }
    }
  })

  expect marked >= 10
}

test "papers that were saved without is_broken still open" with scenarios {
  with_demo(() => {
    encoded = handback("settle --json").stdout
    older = encoded.replace(`,"is_broken":false`, "")
    expect older != encoded and json.decode<Settlement>(older) == json.decode<Settlement>(encoded)
  })
}

// The demo's machines with an owned i7, and S2 as one too, at this value.
fn write_rivals(s2_value: Str = "") {
  machines = edited(demo.machines, "scratches,,i5,16", "scratches,{s2_value},i7,32")
  write_file("machines", machines + "OLD3,owned,spare,,100,i7,32,1.8,us\n")
}

const sales_end: Str = "2027-10-01"

// The machines that may stand in, with their prices, in the order that they're printed.
fn prices(command: Str, date: Str = sales_end) -> Text {
  rows = handback(command, date).stdout.lines().map(row => row.words().map(word => Text(word)))
  rows
    .filter(row => row[1].starts_with("yes"))
    .map(row => "{row[0]} {row[row.size - 1]}")
    .join(", ")
}

test "a substitute whose lease has ended is priced with its residual" with scenarios {
  with_demo(() => {
    write_rivals()
    expected = "OLD3 473.20, S2 633.20, D1 911.00, D2 911.00"
    expect prices("stand-ins D4") == expected
    expect prices("stand-ins D4 --retire Sales") == expected
    expect prices("stand-ins D4", date: "2027-09-30").starts_with("OLD3 508.00, S2 714.75,")

    papers = handback("settle", date: sales_end)
    expect_line(papers, "OLD3 Design D4 substitute")
    expect_line(papers, "Due now: 2,714.40")
  })
}

test "the residual adds nothing if the machine would be bought anyway" with scenarios {
  s2 = "S2,32.50,2027-10-01,260,i5,8,"
  with_demo(() => {
    write_rivals(s2_value: "300")
    expect prices("stand-ins D4").starts_with("OLD3 473.20, S2 673.20,")

    write_rivals()
    write_file("schedule", edited(demo.schedule, "{s2},us", "{s2},uk"))
    expect prices("stand-ins D4").starts_with("S2 373.20, OLD3 473.20,")
  })
}

test "compare prices a substitute whose lease has ended as stand-ins does" with scenarios {
  with_demo(() => {
    expect prices("stand-ins S4") == "OLD1 125.00, S2 295.00, S3 295.00, D1 572.80, D2 572.80"
    write_file("machines", edited(demo.machines, "OLD1,owned,spare", "OLD1,owned,in_use"))
    expect_line(
      handback("compare --keep 7", date: sales_end),
      "Sales S4 (lost) bought out S2 295.00 260.00 -",
    )
  })
}

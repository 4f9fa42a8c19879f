// These tests run the real main on a simulated machine that starts with the files in demo/.
import handback { Entry, Outcome, Settlement, Specs }
import json
import server/scenarios { CommandResult, run_command, write_file }
import ../demo { edited, machines_with_d1 }
import ../leases/model

fn with_demo(scene: fn()) {
  files: List<(Str, [u8])> = [
    ("terms", demo.terms),
    ("schedule", demo.schedule),
    ("machines", demo.machines),
    ("needs", demo.needs),
  ]
  scenarios.run(main, autostart: false, files: files, scene)
}

fn handback(command: Str, date: Str = "2027-01-15") -> CommandResult {
  run_command("{command} --terms terms --schedule schedule --machines machines --on {date}")
}

fn refused(message: Str) -> CommandResult {
  CommandResult { exit_code: 1, stderr: "handback: {message}\n" }
}

// Expects a line with these words, however its columns are spaced.
fn expect_line(printed: CommandResult, words: Str) {
  expect printed.exit_code == 0
  expect printed.stdout.lines().map(line => line.words().list().join(" ")).has(words)
}

test "the demo is settled" with scenarios {
  with_demo(() => {
    expect handback("settle --keep 4") == CommandResult { stdout: demo.settlement }
  })
}

test "a settlement can be read back from JSON" with scenarios {
  with_demo(() => {
    papers = json.decode<Settlement>(handback("settle --keep 4 --json").stdout)
    expect papers.packing_list.map(parcel => parcel.machine) == ["OLD1", "D1", "D2"]
    expect papers.due_now == 4862.50 and papers.rent_after == 97.50
  })
}

test "the demo's choices are compared" with scenarios {
  with_demo(() => {
    expect handback("compare --keep 4") == CommandResult { stdout: demo.comparison }
  })
}

test "stand-ins are listed for a lost line alone" with scenarios {
  with_demo(() => {
    expect handback("stand-ins s4") == CommandResult { stdout: demo.stand_ins }
    expect handback("stand-ins S1") == refused("S1 isn't lost")
    expect handback("stand-ins S9") == refused("S9 is on no lease line")
  })
}

test "bad input is named, and nothing is printed" with scenarios {
  with_demo(() => {
    expect handback("settle --keep 8")
      == refused("can't keep 8 working machines, with only 7 on hand")
    write_file("machines", edited(demo.machines, "S2,", "SZ,"))
    expect handback("settle") == refused("SZ is marked as leased, but is on no lease line")
    write_file("machines", edited(demo.machines, ",90,", ",,"))
    expect handback("settle")
      == refused("machines: OLD1 is owned and could be shipped, so it needs a value")
  })
}

test "an i3 isn't shipped for an i7 because the terms rank the i7 twice" with scenarios {
  with_demo(() => {
    write_file("terms", edited(demo.terms, `["i3",`, `["i7", "i3",`))
    write_file("machines", demo.machines + "SLOW,owned,spare,,1,i3,32,1.8,us\n")
    expect handback(each("settle", "compare", "stand-ins D4"))
      == refused(`terms: "specs.*.ranked, line 3": can't rank a word twice`)
  })
}

test "an i3 isn't shipped for an I7 because the terms spell the i7 in two ways" with scenarios {
  with_demo(() => {
    write_file("terms", edited(demo.terms, `["i3",`, `["I7", "i3",`))
    write_file("schedule", edited(demo.schedule, ",i7,", ",I7,"))
    write_file("machines", demo.machines + "SLOW,owned,spare,,1,i3,32,1.8,us\n")
    expect handback(each("settle --keep 4", "compare --keep 4", "stand-ins D4"))
      == refused(`terms: "specs.*.ranked, line 3": can't rank a word twice`)
  })
}

test "chips with different names are ranked, and spelled as the terms spell them" with scenarios {
  cpus = `["Core m3", "i3", "i5", "i7", "Apple M3"]`
  with_demo(() => {
    write_file("terms", edited(demo.terms, `["i3", "i5", "i7"]`, cpus))
    expect handback("settle --keep 4") == CommandResult { stdout: demo.settlement }
    write_file("machines", machines_with_d1("D1,leased,spare,,,Apple M3,32,1.8,us"))
    expect handback("settle --keep 4") == CommandResult { stdout: demo.settlement }
    write_file("machines", machines_with_d1("D1,leased,spare,,,I7,32,1.8,us"))
    expect handback("settle") == refused("D1: its cpu isn't a value that the terms can compare")
  })
}

test "a machine that's listed in two spellings doesn't close two lines" with scenarios {
  (serial, again) = each(("X1", "X1\u{200b}"), ("X 1", "X\u{a0}1"), ("BÜRO1", "büro1"))
  row = "owned,spare,,1,i7,32,1.8,us"
  with_demo(() => {
    write_file("machines", demo.machines + "{serial},{row}\n{again},{row}\n")
    expect handback("settle") == refused("{serial} is listed more than once among the machines")
  })
}

test "a mark that can't be seen doesn't make a leased machine ours to give away" with scenarios {
  with_demo(() => {
    write_file("machines", demo.machines + "\u{200e}S4,owned,spare,,1,i7,32,1.8,us\n")
    expect handback("settle") == refused("S4 is marked as owned, but is on a lease line")
  })
}

test "refused damage isn't shipped because it's priced under another spelling" with scenarios {
  with_demo(() => {
    priced = edited(demo.terms, `"dent"`, `"liquid": 1, "dent"`)
    write_file("terms", edited(priced, `["liquid"]`, each(`["Liquid"]`, `["liquid "]`)))
    expect handback("settle") == refused(`terms: "damage": can't spell one kind in two ways`)
  })
}

test "machines whose specifications are all blank go back on their own lines" with scenarios {
  patchy = """
    serial,ownership,status,damage,value,cpu,ram_gb,weight_kg,keyboard
    S1,leased,in_use,,,,,,
    S2,leased,spare,scratches,,,,,
    S3,leased,spare,dent,,,,,
    D1,leased,spare,,,,,,
    D2,leased,spare,dent;screen,,,,,
    D3,leased,broken,liquid,,,,,
    OLD1,owned,spare,scratches,90,i7,8,2.1,us
    OLD2,owned,spare,,60,i5,8,1.9,uk
    """
  with_demo(() => {
    write_file("machines", patchy)
    expect handback("settle --keep 4") == CommandResult { stdout: demo.settlement }
    expect handback("compare --keep 4") == CommandResult { stdout: demo.comparison }
  })
}

test "a blank is as leased on a machine's own line, and unknown on another" with scenarios {
  with_demo(() => {
    write_file("machines", machines_with_d1("D1,leased,spare,,,i7,32,,us"))
    expect handback("settle --keep 4") == CommandResult { stdout: demo.settlement }
    expect_line(handback("stand-ins D4"), "D1 no, its weight_kg doesn't meet the lease -")
    expect_line(handback("stand-ins S4"), "D1 yes, if its own line is bought out 721.10")
  })
}

test "a value that falls short stops a return, whatever else is blank" with scenarios {
  with_demo(() => {
    write_file("machines", machines_with_d1("D1,leased,spare,,,{each("i7", "")},16,,us"))
    expect_line(
      handback("compare --keep 4"),
      "Design D1 bought out D1 (its ram_gb doesn't meet the lease) - 1,529.60 1,584.00",
    )
  })
}

test "a broken machine with no damage listed closes only its own line" with scenarios {
  with_demo(() => {
    machines = machines_with_d1("D1,leased,broken,,,i7,32,1.8,us")
    write_file("machines", machines + "DEAD1,owned,broken,,0,i7,32,1.8,us\n")
    packing_list = """
      Packing list
      Machine      Lease   Closes  As          Damage
      OLD1         Sales   S4      substitute  scratches
      D1 (broken)  Design  D1      original
      D2           Design  D2      original    dent, screen
      """
    rest = demo.settlement.cut_text("\n\n").1 else panic("the charges follow")
    expect handback("settle --keep 4") == CommandResult { stdout: "{packing_list}\n\n{rest}" }

    stand_ins = handback("stand-ins D4")
    expect_line(stand_ins, "D1 no, it's broken and has no damage listed -")
    expect_line(stand_ins, "DEAD1 no, it's broken and has no damage listed -")
    expect_line(
      handback("compare --keep 4"),
      "Design D4 (lost) bought out no substitute is left - 1,529.60 1,584.00",
    )
  })
}

test "a dead machine changes nothing where the lessor takes no damaged substitutes" with scenarios {
  with_demo(() => {
    write_file("terms", edited(demo.terms, `"may_be_damaged": true`, `"may_be_damaged": false`))
    without_it = handback("settle --keep 4").stdout
    write_file("machines", demo.machines + "DEAD1,owned,broken,,0,i7,32,1.8,us\n")
    expect handback("settle --keep 4") == CommandResult { stdout: without_it }
  })
}

test "a broken machine stands in if its damage is shown and charged" with scenarios {
  with_demo(() => {
    write_file("machines", demo.machines + "DEAD1,owned,broken,dead_board,0,i7,32,1.8,us\n")
    papers = handback("settle --keep 4")
    expect_line(papers, "DEAD1 (broken) Design D4 substitute dead_board")
    expect_line(papers, "Due now: 4,499.30")
  })
}

test "a negative specification is bad input, and zero is a real one" with scenarios {
  with_demo(() => {
    write_file("machines", demo.machines + "OLD3,owned,spare,,100,i7,32,0,us\n")
    papers = handback("settle --keep 4")
    expect_line(papers, "OLD3 Design D4 substitute")
    expect_line(papers, "Due now: 4,019.30")

    write_file("machines", demo.machines + "OLD3,owned,spare,,100,i7,32,-1,us\n")
    expect handback("settle --keep 4") == refused("OLD3: its weight_kg can't be negative")

    d4 = "D4,58.00,2028-07-01,540,i7"
    write_file("machines", demo.machines)
    write_file("schedule", edited(demo.schedule, "{d4},32", "{d4},-0.0001"))
    expect handback("settle --keep 4") == refused("D4: its ram_gb can't be negative")
  })
}

test "a wrong command line exits with 2" with scenarios {
  with_demo(() => {
    expect run_command("settle").exit_code == 2
    expect handback("settle --keep -1").exit_code == 2
  })
}

fn spec_cells(names: [Text], values: Specs) -> Text {
  cells = names.map(name => match values.get(name) {
    some(:number(number)) => "{number}"
    some(:word(word)) => "{word}"
    none => ""
  })

  cells.join(",")
}

// The two sheets have their specifications in opposite orders.
fn write_fleet(batch: Fleet) {
  names = batch.terms.specs.keys()
  var schedule = "lease,serial,rent,ends,residual,{names.join(",")}\n"
  for line in batch.lines {
    schedule.add("{line.lease},{line.serial},{line.rent},{line.ends},{line.residual},")
    schedule.add("{spec_cells(names, line.specs)}\n")
  }

  var machines = "serial,ownership,status,damage,value,{names.reversed().join(",")}\n"
  for machine in batch.machines {
    machines.add("{machine.serial},{machine.ownership.name},{machine.status.name},")
    machines.add("{machine.damage.join(";")},{machine.value},")
    machines.add("{spec_cells(names.reversed(), machine.specs)}\n")
  }

  write_file("terms", json.encode(batch.terms))
  write_file("schedule", schedule)
  write_file("machines", machines)
}

fn printed_outcome(batch: Fleet, papers: Settlement, entry: Entry) -> Outcome? {
  match entry.state {
    :rented => :rented
    :bought_out => :bought_out
    :returned => {
      parcel = try papers.packing_list.first_where(packed => packed.closes == entry.serial)
      :returned(try batch.machines.find_where(machine => machine.serial == parcel.machine))
    }
  }
}

test "from the files to the printed papers, the plan costs the model's least" with scenarios {
  with_demo(() => {
    for seed in 0..100 {
      world = model.random_world(u64(seed), most_lines: 8)
      batch = world.fleet()
      write_fleet(batch)
      printed = handback("settle --json --keep {batch.needed}", date: "{batch.date}")
      papers = json.decode<Settlement>(printed.stdout)
      expect papers == handback.settle_cheapest(batch)

      outcomes = papers.lines.filter_map(entry => printed_outcome(batch, papers, entry))
      expect outcomes.size == batch.lines.size
      expect world.cost(outcomes) is some(cost) and world.least_cost_by_merging() == cost
    }
  })
}

// Writes a file of needs, and returns the option that names it.
fn needs_option(rows: Str, header: Str = "need,count,until,cpu,ram_gb,weight_kg,keyboard") -> Text {
  write_file("needs", "{header}\n{rows}\n")
  "--needs needs"
}

test "the demo is settled with its needs" with scenarios {
  with_demo(() => {
    expect handback("settle --needs needs") == CommandResult { stdout: demo.needs_settlement }
    expect handback("stand-ins S4 --needs needs") == CommandResult { stdout: demo.stand_ins }
  })
}

test "the papers mention needs just when a file is given, even one with no rows" with scenarios {
  with_demo(() => {
    without = handback("settle --json").stdout
    expect not without.contains("kept") and not without.contains("due_at_ends")

    empty = needs_option("")
    encoded = handback("settle --json {empty}").stdout
    expect encoded.contains(`"kept":[]`) and encoded.contains(`"due_at_ends":0.00`)
    expect handback("settle {empty}").stdout.contains("\n\nKept for needs\n(none)\n\n")
    expect_line(
      handback("compare {empty}"),
      "Lease Line Outcome Machine Return Buy Keep renting Kept for",
    )
  })
}

// Runs `settle` with these options, and outlines its papers.
fn settlement_outline(options: Str = "") -> Text {
  demo.outline(json.decode<Settlement>(handback("settle --json {options}").stdout))
}

test "the best machines are kept for a need, and count toward --keep" with scenarios {
  with_demo(() => {
    design = needs_option("design,2,,i7,32,,")
    expected = "design:D1 design:D2 | S2>S2 S3>S3 OLD1>S4 | S1 D1 D2 | 3740.70 148.50 0.00"
    expect settlement_outline(design) == expected
    expect settlement_outline("{design} --keep 4") == expected
    expect settlement_outline("{design} --keep 6")
      == "design:D1 design:D2 | OLD1>S4 | S1 S2 S3 D1 D2 | 3294.70 213.50 0.00"

    write_file("machines", machines_with_d1("D1,leased,spare,,,,,,"))
    expect settlement_outline(design) == expected
    expect_line(handback("stand-ins D4 {design}"), "D1 no, its cpu doesn't meet the lease -")
  })
}

test "a machine that's needed past its lease is to be bought at the end" with scenarios {
  with_demo(() => {
    travel = needs_option("travel,2,2027-10-02,,,1.5,")
    expect settlement_outline(travel)
      == "travel:S1 travel:S3 | S2>S2 OLD1>S4 D1>D1 D2>D2 | S1 S3 | 5063.00 65.00 520.00"
    papers = handback("settle {travel}")
    expect_line(papers, "travel S1 2027-10-01 260.00")
    expect_line(papers, "travel S3 2027-10-01 260.00")

    compared = handback("compare {travel}")
    expect_line(compared, "Sales S1 still rented S1 (it's in use) - 573.25 552.50 travel")
    expect_line(compared, "Sales S3 still rented S3 245.50 573.25 552.50 travel")
    expect_line(compared, "Sales S2 returned S2 200.50 573.25 292.50")

    expect settlement_outline(needs_option("travel,3,2027-10-01,,,1.5,"))
      == "travel:S1 travel:S2 travel:S3 | OLD1>S4 D1>D1 D2>D2 | S1 S2 S3 | 4862.50 97.50 0.00"
  })
}

test "a machine that's needed past its lease is bought now if that's cheaper" with scenarios {
  with_demo(() => {
    design = needs_option("design,1,2028-07-02,i7,32,,")
    expect settlement_outline(design)
      == "design:D2 | S2>S2 S3>S3 OLD1>S4 D1>D1 | S1 | 5921.70 32.50 0.00"
    expect_line(
      handback("compare {design}"),
      "Design D2 bought out D2 916.40 1,529.60 1,584.00 design",
    )
  })
}

test "needs get the same machines in either order" with scenarios {
  (analysts, design) = ("analysts,1,2027-12-31,,16,,", "design,2,,i7,32,,")
  rest = "S3>S3 OLD1>S4 | S1 S2 D1 D2 | 3540.20 181.00 260.00"
  with_demo(() => {
    expect settlement_outline(needs_option("{analysts}\n{design}"))
      == "analysts:S2 design:D1 design:D2 | {rest}"
    expect settlement_outline(needs_option("{design}\n{analysts}"))
      == "design:D1 design:D2 analysts:S2 | {rest}"
  })
}

test "an owned machine is kept for a long need sooner than sent as a substitute" with scenarios {
  with_demo(() => {
    office = if each(true, false) {
      needs_option("office,2,2029-01-01,,,,US")
    } else {
      needs_option("office,2,2029-01-01,us", header: "need,count,until,keyboard")
    }

    expect settlement_outline(office)
      == "office:S1 office:OLD1 | S2>S2 S3>S3 D1>D1 D2>D2 | S1 S4 | 5073.00 65.00 260.00"

    encoded = handback("settle --json {office}").stdout
    s1 = `{"need":"office","machine":"S1","buy_on":"2027-10-01","residual":260.00}`
    old1 = `{"need":"office","machine":"OLD1","buy_on":null,"residual":null}`
    expect encoded.contains("\"kept\":[{s1},{old1}]") and encoded.contains(`"due_at_ends":260.00`)
  })
}

test "needs that can't all be met are bad input" with scenarios {
  rows: List<Text> = ["analysts,2,,,16,,", "design,2,,i7,32,,", "london,1,,,,,uk"]
  command = each("settle", "compare", "stand-ins S4")
  with_demo(() => {
    for row in rows {
      expect handback("{command} {needs_option(row)}").exit_code == 0
    }

    expect handback("{command} {needs_option(rows.join("\n"))}")
      == refused("analysts and design take 4 machines and only 3 suit")

    write_file("machines", edited(demo.machines, "in_use,,,i5,8,1.5", "in_use,,,i5,8,"))
    expect handback("{command} {needs_option("travel,3,,,,1.5,")}")
      == refused("travel takes 3 machines and only 2 suit")
  })
}

test "a bad need is bad input" with scenarios {
  (rows, reason) = each(
    ("design,1,,,,,\nDesign,1,,,,,", "Design is listed more than once among the needs"),
    ("design,-1,,,,,", "count"),
    ("design,1.5,,,,,", "count"),
    ("design,,,,,,", "count"),
    ("design,1,2027-01-14,,,,", "design: its until can't be before the day of the settlement"),
    ("design,1,,i9,,,", "design: its cpu isn't a value that the terms can compare"),
    ("design,1,,,-1,,", "design: its ram_gb can't be negative"),
  )
  with_demo(() => {
    printed = handback("settle {needs_option(rows)}")
    expect printed.exit_code == 1 and printed.stdout == "" and printed.stderr.contains(reason)
    expect handback("settle {needs_option("design,1,,red", header: "need,count,until,colour")}")
      == refused("needs: the terms don't say how to compare colour")
  })
}

test "a need for no machines changes nothing" with scenarios {
  with_demo(() => {
    expect settlement_outline("{needs_option("design,0,2027-01-15,i7,64,,")} --keep 4")
      == " | OLD1>S4 D1>D1 D2>D2 | S1 S2 S3 | 4862.50 97.50 0.00"
  })
}

test "a retired lease is closed in full" with scenarios {
  with_demo(() => {
    expect settlement_outline("--retire Sales") == demo.retired_outline
    papers = handback("settle --retire Sales")
    expect papers == CommandResult { stdout: demo.retired_settlement }
    expect_line(papers, "Sales S1 bought out 263.25 260.00 0.00 50.00 573.25")
    expect_line(papers, "Working machines left: 2")
    expect handback("settle --retire Sales --retire Sales") == papers
    expect handback("settle --retire Sales --retire Design") == papers
    expect handback("settle --retire Design --retire Sales") == papers
    expect settlement_outline("--retire Design")
      == "S2>S2 S3>S3 OLD1>S4 D1>D1 D2>D2 | S1 | 5308.50 32.50"
  })
}

test "a retired line has no price for renting, and stand-ins don't change" with scenarios {
  with_demo(() => {
    compared = handback("compare --retire Sales")
    expect_line(compared, "Sales S1 bought out S1 (it's in use) - 573.25 -")
    expect_line(compared, "Sales S2 returned S2 200.50 573.25 -")
    expect_line(compared, "Sales S3 returned S3 245.50 573.25 -")
    expect_line(compared, "Sales S4 (lost) returned OLD1 325.50 573.25 -")
    expect_line(compared, "Design D1 returned D1 651.40 1,529.60 1,044.00")
    expect handback("stand-ins S4 --retire Sales") == CommandResult { stdout: demo.stand_ins }
  })
}

test "a retired machine goes back at a loss, unless the lessor won't take it" with scenarios {
  s3 = "S3,leased,spare,dent,,i5,8,1.5,us"
  with_demo(() => {
    write_file("machines", edited(demo.machines, s3, "S3,leased,broken,dead_board,,i5,8,1.5,us"))
    expect settlement_outline("--retire Sales")
      == "S2>S2 S3>S3 OLD1>S4 D1>D1 D2>D2 |  | 6316.75 0.00"
    expect_line(handback("compare --retire Sales"), "Sales S3 returned S3 680.50 573.25 -")

    write_file("machines", edited(demo.machines, s3, "S3,leased,spare,dent,,i5,8,1.5,uk"))
    expect settlement_outline("--retire Sales") == "S2>S2 OLD1>S4 D1>D1 D2>D2 |  | 6209.50 0.00"
  })
}

test "a retired machine goes back on its own line sooner than on a dearer one" with scenarios {
  with_demo(() => {
    write_file("machines", edited(demo.machines, "scratches,,i5,16", "scratches,,i7,32"))
    expect settlement_outline("--retire Sales") == demo.retired_outline
    papers = handback("settle")
    expect_line(papers, "S2 Design D4 substitute scratches")
    expect_line(papers, "Sales S2 bought out 263.25 260.00 0.00 50.00 573.25")
  })
}

test "a retired line that's lost is bought out if no substitute can go" with scenarios {
  expected = "S2>S2 S3>S3 D1>D1 D2>D2 |  | 6219.50 0.00"
  with_demo(() => {
    expect settlement_outline("--retire Sales --keep 3") == expected
    write_file("terms", edited(demo.terms, "owned_or_leased", "nothing"))
    expect settlement_outline("--retire Sales") == expected
  })
}

test "another lease's machines stay rented for a need" with scenarios {
  with_demo(() => {
    expect settlement_outline("--retire Sales {needs_option("design,2,,i7,32,,")}")
      == "design:D1 design:D2 | S2>S2 S3>S3 OLD1>S4 | D1 D2 | 4313.95 116.00 0.00"
  })
}

test "a retired machine that --keep or a need can't do without is bought out" with scenarios {
  with_demo(() => {
    expect settlement_outline("--retire Sales --keep 5") == "S2>S2 S3>S3 | D1 D2 | 4651.70 116.00"
    expect settlement_outline("--retire Sales --keep 6") == "S2>S2 | D1 D2 | 4979.45 116.00"
    expect settlement_outline("--retire Sales --keep 7") == " | D1 D2 | 5352.20 116.00"
    expect settlement_outline("--retire Sales --needs needs")
      == "analysts:S2 design:D1 design:D2 | S3>S3 OLD1>S4 | D1 D2 | 4686.70 116.00 0.00"
  })
}

test "a lease that's on no line is bad input" with scenarios {
  (command, lease) = (each("settle", "compare", "stand-ins S4"), each("Marketing", "sales"))
  with_demo(() => {
    refusal = refused("can't retire the lease \"{lease}\", which is on no line")
    expect handback("{command} --retire {lease}") == refusal
    expect handback("{command} --retire Sales --retire {lease}") == refusal
  })
}

fn expect_repeat_refused(printed: CommandResult, option: Str) {
  expect printed.exit_code == 2 and printed.stdout == ""
  expect printed.stderr.contains("{option} was given twice")
}

test "a second --needs, --keep or --machines doesn't replace the first" with scenarios {
  (command, second) = (each("settle", "compare", "stand-ins S4"), each("office", "needs"))
  with_demo(() => {
    write_file("office", "need,count,until\noffice,1,\n")
    expect_repeat_refused(handback("{command} --needs needs --needs {second}"), "--needs")
    expect_repeat_refused(handback("{command} --keep 6 --keep 1"), "--keep")
    expect_repeat_refused(handback("{command} --machines machines"), "--machines")
  })
}

test "no option that holds one value may be repeated, before or after the command" with scenarios {
  given = [
    ("--terms", "terms"),
    ("--schedule", "schedule"),
    ("--machines", "machines"),
    ("--on", "2027-01-15"),
    ("--keep", "0"),
    ("--needs", "needs"),
  ]
  command = each("settle", "compare", "stand-ins S4")
  once = "{command} {given.map(((option, value)) => "{option} {value}").join(" ")}"
  with_demo(() => {
    expect run_command(once).exit_code == 0
    for (option, value) in given {
      expect_repeat_refused(run_command("{once} {option} {value}"), option)
      expect_repeat_refused(run_command("{option}={value} {once}"), option)
    }
  })
}

test "--retire and --json may be repeated" with scenarios {
  with_demo(() => {
    expect settlement_outline("--retire Sales --retire Design") == demo.retired_outline
    expect handback("settle --json --json") == handback("settle --json")
  })
}

// The demo's schedule, with Sales named one way on S1's row and another on the rest.
fn write_sales_as(on_s1: Str, on_others: Str = "Sales") {
  renamed = edited(demo.schedule, "Sales,", "{on_others},")
  write_file("schedule", edited(renamed, "{on_others},S1,", "{on_s1},S1,"))
}

test "a lease that's spelled in two ways is bad input, retired or not" with scenarios {
  (on_s1, on_others) = each(
    ("Sales\u{a0}", "Sales"),
    ("Sales\u{200b}", "Sales"),
    ("sales", "Sales"),
    ("Cafe\u{301}", "Caf\u{e9}"),
  )
  with_demo(() => {
    write_sales_as(on_s1, on_others)
    for command in ["settle --retire {on_others}", "settle", "compare", "stand-ins S4"] {
      printed = handback(command)
      expect printed.exit_code == 1 and printed.stdout == ""
      expect printed.stderr.starts_with("handback: S1 and S2 spell one lease in two ways")
    }
  })
}

test "a lease with another name isn't retired with Sales" with scenarios {
  with_demo(() => {
    write_sales_as("Sales 2")
    expect settlement_outline("--retire Sales") == demo.usual_outline
  })
}

test "the packing list marks a broken machine, original or substitute" with scenarios {
  packing_list = """
    Packing list
    Machine        Lease   Closes  As          Damage
    S2             Sales   S2      original    scratches
    S3             Sales   S3      original    dent
    OLD1 (broken)  Sales   S4      substitute  scratches
    D1 (broken)    Design  D1      original
    D2             Design  D2      original    dent, screen

    """
  with_demo(() => {
    machines = machines_with_d1("D1,leased,broken,,,i7,32,1.8,us")
    write_file("machines", edited(machines, "OLD1,owned,spare", "OLD1,owned,broken"))
    papers = handback("settle")
    expect papers.stdout.starts_with(packing_list)
    expect_line(papers, "Due now: 5,308.50")

    flags = handback("settle --json").stdout.split_text(`"is_broken":`).list()[1..]
    expect flags.map(rest => Text(rest.cut('}').0)) == ["false", "false", "true", "true", "false"]
  })
}

test "the printed packing list marks just the machines that are broken" with scenarios {
  var marked = 0
  with_demo(() => {
    for seed in 0..100 {
      batch = model.random_world(u64(seed), most_lines: 8).fleet()
      write_fleet(batch)
      printed = handback("settle", date: "{batch.date}").stdout
      rows = printed.cut_text("\n\n").0.lines()
      for machine in batch.machines {
        row = rows.first_where(text => text.starts_with("{machine.serial} ")) else continue
        is_marked = row.starts_with("{machine.serial} (broken) ")
        expect is_marked == (machine.status is :broken)
        marked += Int(is_marked)
      }
    }
  })

  expect marked >= 10
}

test "papers that were saved without is_broken still open" with scenarios {
  with_demo(() => {
    encoded = handback("settle --json").stdout
    older = encoded.replace(`,"is_broken":false`, "")
    expect older != encoded and json.decode<Settlement>(older) == json.decode<Settlement>(encoded)
  })
}

// The demo's machines with an owned i7, and S2 as one too, at this value.
fn write_rivals(s2_value: Str = "") {
  machines = edited(demo.machines, "scratches,,i5,16", "scratches,{s2_value},i7,32")
  write_file("machines", machines + "OLD3,owned,spare,,100,i7,32,1.8,us\n")
}

const sales_end: Str = "2027-10-01"

// The machines that may stand in, with their prices, in the order that they're printed.
fn prices(command: Str, date: Str = sales_end) -> Text {
  rows = handback(command, date).stdout.lines().map(row => row.words().map(word => Text(word)))
  rows
    .filter(row => row[1].starts_with("yes"))
    .map(row => "{row[0]} {row[row.size - 1]}")
    .join(", ")
}

test "a substitute whose lease has ended is priced with its residual" with scenarios {
  with_demo(() => {
    write_rivals()
    expected = "OLD3 473.20, S2 633.20, D1 911.00, D2 911.00"
    expect prices("stand-ins D4") == expected
    expect prices("stand-ins D4 --retire Sales") == expected
    expect prices("stand-ins D4", date: "2027-09-30").starts_with("OLD3 508.00, S2 714.75,")

    papers = handback("settle", date: sales_end)
    expect_line(papers, "OLD3 Design D4 substitute")
    expect_line(papers, "Due now: 2,714.40")
  })
}

test "the residual adds nothing if the machine would be bought anyway" with scenarios {
  s2 = "S2,32.50,2027-10-01,260,i5,8,"
  with_demo(() => {
    write_rivals(s2_value: "300")
    expect prices("stand-ins D4").starts_with("OLD3 473.20, S2 673.20,")

    write_rivals()
    write_file("schedule", edited(demo.schedule, "{s2},us", "{s2},uk"))
    expect prices("stand-ins D4").starts_with("S2 373.20, OLD3 473.20,")
  })
}

test "compare prices a substitute whose lease has ended as stand-ins does" with scenarios {
  with_demo(() => {
    expect prices("stand-ins S4") == "OLD1 125.00, S2 295.00, S3 295.00, D1 572.80, D2 572.80"
    write_file("machines", edited(demo.machines, "OLD1,owned,spare", "OLD1,owned,in_use"))
    expect_line(
      handback("compare --keep 7", date: sales_end),
      "Sales S4 (lost) bought out S2 295.00 260.00 -",
    )
  })
}

// Where a broken machine may go, and how the packing list marks it.
import handback as library { Settlement }
import json
import server/scenarios { CommandResult, write_file }
import /src/demo { edited, machines_with_d1 }
import ../main { expect_line, handback, with_demo }

test "a broken machine with no damage listed closes only its own line" with scenarios {
  with_demo(() => {
    machines = machines_with_d1("D1,leased,broken,,,i7,32,1.8,us")
    write_file("machines", machines + "DEAD1,owned,broken,,0,i7,32,1.8,us\n")
    packing_list = """
      Packing list
      Machine      Lease   Closes  As          Damage
      OLD1         Sales   S4      substitute  scratches
      D1 (broken)  Design  D1      original
      D2           Design  D2      original    dent, screen
      """
    rest = demo.settlement.cut_text("\n\n").1 else panic("the charges follow")
    expect handback("settle --keep 4") == CommandResult { stdout: "{packing_list}\n\n{rest}" }

    stand_ins = handback("stand-ins D4")
    expect_line(stand_ins, "D1 no, it's broken and has no damage listed -")
    expect_line(stand_ins, "DEAD1 no, it's broken and has no damage listed -")
    expect_line(
      handback("compare --keep 4"),
      "Design D4 (lost) bought out no substitute is left - 1,529.60 1,584.00",
    )
  })
}

test "a dead machine changes nothing where the lessor takes no damaged substitutes" with scenarios {
  with_demo(() => {
    write_file("terms", edited(demo.terms, `"may_be_damaged": true`, `"may_be_damaged": false`))
    without_it = handback("settle --keep 4").stdout
    write_file("machines", demo.machines + "DEAD1,owned,broken,,0,i7,32,1.8,us\n")
    expect handback("settle --keep 4") == CommandResult { stdout: without_it }
  })
}

test "a broken machine stands in if its damage is shown and charged" with scenarios {
  with_demo(() => {
    write_file("machines", demo.machines + "DEAD1,owned,broken,dead_board,0,i7,32,1.8,us\n")
    papers = handback("settle --keep 4")
    expect_line(papers, "DEAD1 (broken) Design D4 substitute dead_board")
    expect_line(papers, "Due now: 4,499.30")
  })
}

test "the packing list marks a broken machine, original or substitute" with scenarios {
  packing_list = """
    Packing list
    Machine        Lease   Closes  As          Damage
    S2             Sales   S2      original    scratches
    S3             Sales   S3      original    dent
    OLD1 (broken)  Sales   S4      substitute  scratches
    D1 (broken)    Design  D1      original
    D2             Design  D2      original    dent, screen

    """
  with_demo(() => {
    machines = machines_with_d1("D1,leased,broken,,,i7,32,1.8,us")
    write_file("machines", edited(machines, "OLD1,owned,spare", "OLD1,owned,broken"))
    papers = handback("settle")
    expect papers.stdout.starts_with(packing_list)
    expect_line(papers, "Due now: 5,308.50")

    flags = handback("settle --json").stdout.split_text(`"is_broken":`).list()[1..]
    expect flags.map(rest => Text(rest.cut('}').0)) == ["false", "false", "true", "true", "false"]
  })
}

test "papers that were saved without is_broken still open" with scenarios {
  with_demo(() => {
    encoded = handback("settle --json").stdout
    older = encoded.replace(`,"is_broken":false`, "")
    expect older != encoded and json.decode<Settlement>(older) == json.decode<Settlement>(encoded)
  })
}

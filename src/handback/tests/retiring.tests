// Closing a whole lease, with --retire.
import server/scenarios { CommandResult, write_file }
import /src/demo { edited }
import ../main { expect_line, handback, needs_option, refused, settlement_outline, with_demo }

test "a retired lease is closed in full" with scenarios {
  with_demo(() => {
    expect settlement_outline("--retire Sales") == demo.retired_outline
    papers = handback("settle --retire Sales")
    expect papers == CommandResult { stdout: demo.retired_settlement }
    expect_line(papers, "Sales S1 bought out 263.25 260.00 0.00 50.00 573.25")
    expect_line(papers, "Working machines left: 2")
    expect handback("settle --retire Sales --retire Sales") == papers
    expect handback("settle --retire Sales --retire Design") == papers
    expect handback("settle --retire Design --retire Sales") == papers
    expect settlement_outline("--retire Design")
      == "S2>S2 S3>S3 OLD1>S4 D1>D1 D2>D2 | S1 | 5308.50 32.50"
  })
}

test "a retired line has no price for renting, and stand-ins don't change" with scenarios {
  with_demo(() => {
    compared = handback("compare --retire Sales")
    expect_line(compared, "Sales S1 bought out S1 (it's in use) - 573.25 -")
    expect_line(compared, "Sales S2 returned S2 200.50 573.25 -")
    expect_line(compared, "Sales S3 returned S3 245.50 573.25 -")
    expect_line(compared, "Sales S4 (lost) returned OLD1 325.50 573.25 -")
    expect_line(compared, "Design D1 returned D1 651.40 1,529.60 1,044.00")
    expect handback("stand-ins S4 --retire Sales") == CommandResult { stdout: demo.stand_ins }
  })
}

test "a retired machine goes back at a loss, unless the lessor won't take it" with scenarios {
  s3 = "S3,leased,spare,dent,,i5,8,1.5,us"
  with_demo(() => {
    write_file("machines", edited(demo.machines, s3, "S3,leased,broken,dead_board,,i5,8,1.5,us"))
    expect settlement_outline("--retire Sales")
      == "S2>S2 S3>S3 OLD1>S4 D1>D1 D2>D2 |  | 6316.75 0.00"
    expect_line(handback("compare --retire Sales"), "Sales S3 returned S3 680.50 573.25 -")

    write_file("machines", edited(demo.machines, s3, "S3,leased,spare,dent,,i5,8,1.5,uk"))
    expect settlement_outline("--retire Sales") == "S2>S2 OLD1>S4 D1>D1 D2>D2 |  | 6209.50 0.00"
  })
}

test "a retired machine goes back on its own line sooner than on a dearer one" with scenarios {
  with_demo(() => {
    write_file("machines", edited(demo.machines, "scratches,,i5,16", "scratches,,i7,32"))
    expect settlement_outline("--retire Sales") == demo.retired_outline
    papers = handback("settle")
    expect_line(papers, "S2 Design D4 substitute scratches")
    expect_line(papers, "Sales S2 bought out 263.25 260.00 0.00 50.00 573.25")
  })
}

test "a retired line that's lost is bought out if no substitute can go" with scenarios {
  expected = "S2>S2 S3>S3 D1>D1 D2>D2 |  | 6219.50 0.00"
  with_demo(() => {
    expect settlement_outline("--retire Sales --keep 3") == expected
    write_file("terms", edited(demo.terms, "owned_or_leased", "nothing"))
    expect settlement_outline("--retire Sales") == expected
  })
}

test "another lease's machines stay rented for a need" with scenarios {
  with_demo(() => {
    expect settlement_outline("--retire Sales {needs_option("design,2,,i7,32,,")}")
      == "design:D1 design:D2 | S2>S2 S3>S3 OLD1>S4 | D1 D2 | 4313.95 116.00 0.00"
  })
}

test "a retired machine that --keep or a need can't do without is bought out" with scenarios {
  with_demo(() => {
    expect settlement_outline("--retire Sales --keep 5") == "S2>S2 S3>S3 | D1 D2 | 4651.70 116.00"
    expect settlement_outline("--retire Sales --keep 6") == "S2>S2 | D1 D2 | 4979.45 116.00"
    expect settlement_outline("--retire Sales --keep 7") == " | D1 D2 | 5352.20 116.00"
    expect settlement_outline("--retire Sales --needs needs")
      == "analysts:S2 design:D1 design:D2 | S3>S3 OLD1>S4 | D1 D2 | 4686.70 116.00 0.00"
  })
}

test "a lease that's on no line is bad input" with scenarios {
  (command, lease) = (each("settle", "compare", "stand-ins S4"), each("Marketing", "sales"))
  with_demo(() => {
    refusal = refused("can't retire the lease \"{lease}\", which is on no line")
    expect handback("{command} --retire {lease}") == refusal
    expect handback("{command} --retire Sales --retire {lease}") == refusal
  })
}

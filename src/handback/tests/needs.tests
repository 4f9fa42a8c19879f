// Keeping machines for needs, with --needs.
import server/scenarios { CommandResult, write_file }
import /src/demo { edited, machines_with_d1 }
import ../main { expect_line, handback, needs_option, refused, settlement_outline, with_demo }

test "the demo is settled with its needs" with scenarios {
  with_demo(() => {
    expect handback("settle --needs needs") == CommandResult { stdout: demo.needs_settlement }
    expect handback("stand-ins S4 --needs needs") == CommandResult { stdout: demo.stand_ins }
  })
}

test "the papers mention needs just when a file is given, even one with no rows" with scenarios {
  with_demo(() => {
    without = handback("settle --json").stdout
    expect not without.contains("kept") and not without.contains("due_at_ends")

    empty = needs_option("")
    encoded = handback("settle --json {empty}").stdout
    expect encoded.contains(`"kept":[]`) and encoded.contains(`"due_at_ends":0.00`)
    expect handback("settle {empty}").stdout.contains("\n\nKept for needs\n(none)\n\n")
    expect_line(
      handback("compare {empty}"),
      "Lease Line Outcome Machine Return Buy Keep renting Kept for",
    )
  })
}

test "the best machines are kept for a need, and count toward --keep" with scenarios {
  with_demo(() => {
    design = needs_option("design,2,,i7,32,,")
    expected = "design:D1 design:D2 | S2>S2 S3>S3 OLD1>S4 | S1 D1 D2 | 3740.70 148.50 0.00"
    expect settlement_outline(design) == expected
    expect settlement_outline("{design} --keep 4") == expected
    expect settlement_outline("{design} --keep 6")
      == "design:D1 design:D2 | OLD1>S4 | S1 S2 S3 D1 D2 | 3294.70 213.50 0.00"

    write_file("machines", machines_with_d1("D1,leased,spare,,,,,,"))
    expect settlement_outline(design) == expected
    expect_line(handback("stand-ins D4 {design}"), "D1 no, its cpu doesn't meet the lease -")
  })
}

test "a machine that's needed past its lease is to be bought at the end" with scenarios {
  with_demo(() => {
    travel = needs_option("travel,2,2027-10-02,,,1.5,")
    expect settlement_outline(travel)
      == "travel:S1 travel:S3 | S2>S2 OLD1>S4 D1>D1 D2>D2 | S1 S3 | 5063.00 65.00 520.00"
    papers = handback("settle {travel}")
    expect_line(papers, "travel S1 2027-10-01 260.00")
    expect_line(papers, "travel S3 2027-10-01 260.00")

    compared = handback("compare {travel}")
    expect_line(compared, "Sales S1 still rented S1 (it's in use) - 573.25 552.50 travel")
    expect_line(compared, "Sales S3 still rented S3 245.50 573.25 552.50 travel")
    expect_line(compared, "Sales S2 returned S2 200.50 573.25 292.50")

    expect settlement_outline(needs_option("travel,3,2027-10-01,,,1.5,"))
      == "travel:S1 travel:S2 travel:S3 | OLD1>S4 D1>D1 D2>D2 | S1 S2 S3 | 4862.50 97.50 0.00"
  })
}

test "a machine that's needed past its lease is bought now if that's cheaper" with scenarios {
  with_demo(() => {
    design = needs_option("design,1,2028-07-02,i7,32,,")
    expect settlement_outline(design)
      == "design:D2 | S2>S2 S3>S3 OLD1>S4 D1>D1 | S1 | 5921.70 32.50 0.00"
    expect_line(
      handback("compare {design}"),
      "Design D2 bought out D2 916.40 1,529.60 1,584.00 design",
    )
  })
}

test "what's to buy at lease ends leaves out lost and refused machines" with scenarios {
  with_demo(() => {
    write_file("terms", edited(demo.terms, `"rent_percent": 90`, `"rent_percent": 100`))
    expect settlement_outline("--needs needs")
      == "analysts:S2 design:D1 design:D2 | S3>S3 OLD1>S4 | S1 S2 D1 D2 D3 D4 | 481.00 297.00 260.00"
    expect_line(handback("settle --needs needs"), "To buy at lease ends: 260.00")
  })
}

test "needs get the same machines in either order" with scenarios {
  (analysts, design) = ("analysts,1,2027-12-31,,16,,", "design,2,,i7,32,,")
  rest = "S3>S3 OLD1>S4 | S1 S2 D1 D2 | 3540.20 181.00 260.00"
  with_demo(() => {
    expect settlement_outline(needs_option("{analysts}\n{design}"))
      == "analysts:S2 design:D1 design:D2 | {rest}"
    expect settlement_outline(needs_option("{design}\n{analysts}"))
      == "design:D1 design:D2 analysts:S2 | {rest}"
  })
}

test "an owned machine is kept for a long need sooner than sent as a substitute" with scenarios {
  with_demo(() => {
    office = if each(true, false) {
      needs_option("office,2,2029-01-01,,,,US")
    } else {
      needs_option("office,2,2029-01-01,us", header: "need,count,until,keyboard")
    }

    expect settlement_outline(office)
      == "office:S1 office:OLD1 | S2>S2 S3>S3 D1>D1 D2>D2 | S1 S4 | 5073.00 65.00 260.00"

    encoded = handback("settle --json {office}").stdout
    s1 = `{"need":"office","machine":"S1","buy_on":"2027-10-01","residual":260.00}`
    old1 = `{"need":"office","machine":"OLD1","buy_on":null,"residual":null}`
    expect encoded.contains("\"kept\":[{s1},{old1}]") and encoded.contains(`"due_at_ends":260.00`)
  })
}

test "a need for no machines changes nothing" with scenarios {
  with_demo(() => {
    expect settlement_outline("{needs_option("design,0,2027-01-15,i7,64,,")} --keep 4")
      == " | OLD1>S4 D1>D1 D2>D2 | S1 S2 S3 | 4862.50 97.50 0.00"
  })
}

test "needs that can't all be met are bad input" with scenarios {
  rows: List<Text> = ["analysts,2,,,16,,", "design,2,,i7,32,,", "london,1,,,,,uk"]
  command = each("settle", "compare", "stand-ins S4")
  with_demo(() => {
    for row in rows {
      expect handback("{command} {needs_option(row)}").exit_code == 0
    }

    expect handback("{command} {needs_option(rows.join("\n"))}")
      == refused("analysts and design take 4 machines and only 3 suit")

    write_file("machines", edited(demo.machines, "in_use,,,i5,8,1.5", "in_use,,,i5,8,"))
    expect handback("{command} {needs_option("travel,3,,,,1.5,")}")
      == refused("travel takes 3 machines and only 2 suit")
  })
}

test "a bad need is bad input" with scenarios {
  (rows, reason) = each(
    ("design,1,,,,,\nDesign,1,,,,,", "Design is listed more than once among the needs"),
    ("design,-1,,,,,", "count"),
    ("design,1.5,,,,,", "count"),
    ("design,,,,,,", "count"),
    ("design,1,2027-01-14,,,,", "design: its until can't be before the day of the settlement"),
    ("design,1,,i9,,,", "design: its cpu isn't a value that the terms can compare"),
    ("design,1,,,-1,,", "design: its ram_gb can't be negative"),
  )
  with_demo(() => {
    printed = handback("settle {needs_option(rows)}")
    expect printed.exit_code == 1 and printed.stdout == "" and printed.stderr.contains(reason)
    expect handback("settle {needs_option("design,1,,red", header: "need,count,until,colour")}")
      == refused("needs: the terms don't say how to compare colour")
  })
}

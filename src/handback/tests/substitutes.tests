// Which substitute is sent, and the price that's quoted for it.
import server/scenarios { write_file }
import /src/demo { edited, machines_with_d1 }
import ../main { expect_line, handback, needs_option, settlement_outline, with_demo }

const sales_end: Str = "2027-10-01"

// The demo's machines with an owned i7, and S2 as one too, at this value.
fn write_rivals(s2_value: Str = "") {
  machines = edited(demo.machines, "scratches,,i5,16", "scratches,{s2_value},i7,32")
  write_file("machines", machines + "OLD3,owned,spare,,100,i7,32,1.8,us\n")
}

// The machines that may stand in, with their prices, in the order that they're printed.
fn prices(command: Str, date: Str = sales_end) -> Text {
  rows = handback(command, date).stdout.lines().map(row => row.words().map(word => Text(word)))
  rows
    .filter(row => row[1].starts_with("yes"))
    .map(row => "{row[0]} {row[row.size - 1]}")
    .join(", ")
}

test "a substitute whose lease has ended is priced with its residual" with scenarios {
  with_demo(() => {
    write_rivals()
    expected = "OLD3 473.20, S2 633.20, D1 911.00, D2 911.00"
    expect prices("stand-ins D4") == expected
    expect prices("stand-ins D4 --retire Sales") == expected
    expect prices("stand-ins D4", date: "2027-09-30").starts_with("OLD3 508.00, S2 714.75,")

    papers = handback("settle", date: sales_end)
    expect_line(papers, "OLD3 Design D4 substitute")
    expect_line(papers, "Due now: 2,714.40")
  })
}

test "the residual adds nothing if the machine would be bought anyway" with scenarios {
  s2 = "S2,32.50,2027-10-01,260,i5,8,"
  with_demo(() => {
    write_rivals(s2_value: "300")
    expect prices("stand-ins D4").starts_with("OLD3 473.20, S2 673.20,")

    write_rivals()
    write_file("schedule", edited(demo.schedule, "{s2},us", "{s2},uk"))
    expect prices("stand-ins D4").starts_with("S2 373.20, OLD3 473.20,")
  })
}

test "compare prices a substitute whose lease has ended as stand-ins does" with scenarios {
  with_demo(() => {
    expect prices("stand-ins S4") == "OLD1 125.00, S2 295.00, S3 295.00, D1 572.80, D2 572.80"
    write_file("machines", edited(demo.machines, "OLD1,owned,spare", "OLD1,owned,in_use"))
    expect_line(
      handback("compare --keep 7", date: sales_end),
      "Sales S4 (lost) bought out S2 295.00 260.00 -",
    )
  })
}

test "the plan counts a retired substitute as bought anyway, and the quotes don't" with scenarios {
  with_demo(() => {
    write_file("terms", edited(demo.terms, `90, "fee": 50`, `100, "fee": 400`))
    machines = machines_with_d1("D1,leased,spare,,,i7,16,1.8,us")
    write_file("machines", edited(machines, "OLD1,owned,spare", "OLD1,owned,in_use"))
    expect settlement_outline() == "S2>S2 S3>S3 D2>D2 | S1 S4 D1 D3 D4 | 1362.40 239.00"
    expect settlement_outline("--retire Design") == "S2>S2 S3>S3 D1>S4 D2>D2 | S1 | 7549.90 32.50"
    expect_line(
      handback("compare --retire Design"),
      "Sales S4 (lost) returned D1 635.50 952.50 552.50",
    )
    expect_line(
      handback("stand-ins S4 --retire Design"),
      "D1 yes, if its own line is bought out 635.50",
    )
  })
}

test "of two like substitutes the first is sent, with a need or without" with scenarios {
  row = "owned,spare,,100,i7,32,1.8,us"
  expected = "S2>S2 S3>S3 OLD1>S4 D1>D1 D2>D2 OLD3>D4 | S1 | 4465.30 32.50"
  with_demo(() => {
    write_file("machines", demo.machines + "OLD3,{row}\nOLD4,{row}\n")
    expect settlement_outline() == expected
    expect settlement_outline(needs_option("any,1,", header: "need,count,until"))
      == "any:S1 | {expected} 0.00"
  })
}

// Serials, words and names that are spelled in more than one way, and cells that look blank.
import server/scenarios { write_file }
import /src/demo { edited, machines_with_d1 }
import ../main { expect_line, handback, needs_option, refused, settlement_outline, with_demo }

// The demo's schedule, with Sales named one way on S1's row and another on the rest.
fn write_sales_as(on_s1: Str, on_others: Str = "Sales") {
  renamed = edited(demo.schedule, "Sales,", "{on_others},")
  write_file("schedule", edited(renamed, "{on_others},S1,", "{on_s1},S1,"))
}

test "a machine that's listed in two spellings doesn't close two lines" with scenarios {
  (serial, again) = each(("X1", "X1\u{200b}"), ("X 1", "X\u{a0}1"), ("BÜRO1", "büro1"))
  row = "owned,spare,,1,i7,32,1.8,us"
  with_demo(() => {
    write_file("machines", demo.machines + "{serial},{row}\n{again},{row}\n")
    expect handback("settle") == refused("{serial} is listed more than once among the machines")
  })
}

test "a mark that can't be seen doesn't make a leased machine ours to give away" with scenarios {
  with_demo(() => {
    write_file("machines", demo.machines + "\u{200e}S4,owned,spare,,1,i7,32,1.8,us\n")
    expect handback("settle") == refused("S4 is marked as owned, but is on a lease line")
  })
}

test "an i3 isn't shipped for an I7 because the terms spell the i7 in two ways" with scenarios {
  with_demo(() => {
    write_file("terms", edited(demo.terms, `["i3",`, `["I7", "i3",`))
    write_file("schedule", edited(demo.schedule, ",i7,", ",I7,"))
    write_file("machines", demo.machines + "SLOW,owned,spare,,1,i3,32,1.8,us\n")
    expect handback(each("settle --keep 4", "compare --keep 4", "stand-ins D4"))
      == refused(`terms: "specs.*.ranked, line 3": can't rank a word twice`)
  })
}

test "refused damage isn't shipped because it's priced under another spelling" with scenarios {
  with_demo(() => {
    priced = edited(demo.terms, `"dent"`, `"liquid": 1, "dent"`)
    write_file("terms", edited(priced, `["liquid"]`, each(`["Liquid"]`, `["liquid "]`)))
    expect handback("settle") == refused(`terms: "damage": can't spell one kind in two ways`)
  })
}

test "a lease that's spelled in two ways is bad input, retired or not" with scenarios {
  (on_s1, on_others) = each(
    ("Sales\u{a0}", "Sales"),
    ("Sales\u{200b}", "Sales"),
    ("sales", "Sales"),
    ("Cafe\u{301}", "Caf\u{e9}"),
  )
  with_demo(() => {
    write_sales_as(on_s1, on_others)
    for command in ["settle --retire {on_others}", "settle", "compare", "stand-ins S4"] {
      printed = handback(command)
      expect printed.exit_code == 1 and printed.stdout == ""
      expect printed.stderr.starts_with("handback: S1 and S2 spell one lease in two ways")
    }
  })
}

test "a lease with another name isn't retired with Sales" with scenarios {
  with_demo(() => {
    write_sales_as("Sales 2")
    expect settlement_outline("--retire Sales") == demo.usual_outline
  })
}

test "a plain space after a lease's name is dropped, and an empty name is refused" with scenarios {
  with_demo(() => {
    write_sales_as("Sales ")
    expect settlement_outline("--retire Sales") == demo.retired_outline
    write_sales_as("")
    expect handback("settle") == refused("schedule: lease: can't be blank, on line 2")
  })
}

test "a dotless i is an i in the name of a lease or a need" with scenarios {
  with_demo(() => {
    expect handback("settle {needs_option("K\u{131}ra,1,,,,,\nKira,1,,,,,")}")
      == refused("Kira is listed more than once among the needs")
    write_sales_as("K\u{131}ra", on_others: "Kira")
    expect handback("settle")
      == refused("S1 and S2 spell one lease in two ways, which may look alike")
  })
}

test "a dotless i isn't an i in a word" with scenarios {
  s4 = "S4,32.50,2027-10-01,260,i5,8,"
  with_demo(() => {
    write_file("schedule", edited(demo.schedule, "{s4},us", "{s4},fi"))
    write_file("machines", edited(demo.machines, ",uk", ",f\u{131}"))
    expect_line(handback("stand-ins S4"), "OLD2 no, its keyboard doesn't meet the lease -")
    write_file("machines", edited(demo.machines, ",uk", ",FI"))
    expect_line(handback("stand-ins S4"), "OLD2 yes 295.50")
  })
}

test "a no-break space is no damage, and a direction mark is no specification" with scenarios {
  row = each("D1,leased,spare,\u{a0},,i7,32,1.8,us", "D1,leased,spare,,,i7,\u{200e},1.8,us")
  with_demo(() => {
    write_file("machines", machines_with_d1(row))
    expect settlement_outline() == demo.usual_outline
  })
}

test "a no-break space is refused as a value, and a direction mark as damage" with scenarios {
  with_demo(() => {
    write_file("machines", machines_with_d1("D1,leased,spare,,\u{a0},i7,32,1.8,us"))
    expect handback("settle")
      == refused("machines: value: must be a number with at most 2 decimal places, on line 5")
    write_file("machines", machines_with_d1("D1,leased,spare,\u{200e},,i7,32,1.8,us"))
    expect handback("settle") == refused(`D1: the terms don't list the damage \xe2\x80\x8e`)
  })
}

// Comparing specifications that are ranked, blank or negative.
import server/scenarios { CommandResult, write_file }
import /src/demo { edited, machines_with_d1 }
import ../main { expect_line, handback, refused, with_demo }

test "an i3 isn't shipped for an i7 because the terms rank the i7 twice" with scenarios {
  with_demo(() => {
    write_file("terms", edited(demo.terms, `["i3",`, `["i7", "i3",`))
    write_file("machines", demo.machines + "SLOW,owned,spare,,1,i3,32,1.8,us\n")
    expect handback(each("settle", "compare", "stand-ins D4"))
      == refused(`terms: "specs.*.ranked, line 3": can't rank a word twice`)
  })
}

test "chips with different names are ranked, and spelled as the terms spell them" with scenarios {
  cpus = `["Core m3", "i3", "i5", "i7", "Apple M3"]`
  with_demo(() => {
    write_file("terms", edited(demo.terms, `["i3", "i5", "i7"]`, cpus))
    expect handback("settle --keep 4") == CommandResult { stdout: demo.settlement }
    write_file("machines", machines_with_d1("D1,leased,spare,,,Apple M3,32,1.8,us"))
    expect handback("settle --keep 4") == CommandResult { stdout: demo.settlement }
    write_file("machines", machines_with_d1("D1,leased,spare,,,I7,32,1.8,us"))
    expect handback("settle") == refused("D1: its cpu isn't a value that the terms can compare")
  })
}

test "machines whose specifications are all blank go back on their own lines" with scenarios {
  patchy = """
    serial,ownership,status,damage,value,cpu,ram_gb,weight_kg,keyboard
    S1,leased,in_use,,,,,,
    S2,leased,spare,scratches,,,,,
    S3,leased,spare,dent,,,,,
    D1,leased,spare,,,,,,
    D2,leased,spare,dent;screen,,,,,
    D3,leased,broken,liquid,,,,,
    OLD1,owned,spare,scratches,90,i7,8,2.1,us
    OLD2,owned,spare,,60,i5,8,1.9,uk
    """
  with_demo(() => {
    write_file("machines", patchy)
    expect handback("settle --keep 4") == CommandResult { stdout: demo.settlement }
    expect handback("compare --keep 4") == CommandResult { stdout: demo.comparison }
  })
}

test "a blank is as leased on a machine's own line, and unknown on another" with scenarios {
  with_demo(() => {
    write_file("machines", machines_with_d1("D1,leased,spare,,,i7,32,,us"))
    expect handback("settle --keep 4") == CommandResult { stdout: demo.settlement }
    expect_line(handback("stand-ins D4"), "D1 no, its weight_kg doesn't meet the lease -")
    expect_line(handback("stand-ins S4"), "D1 yes, if its own line is bought out 721.10")
  })
}

test "a value that falls short stops a return, whatever else is blank" with scenarios {
  with_demo(() => {
    write_file("machines", machines_with_d1("D1,leased,spare,,,{each("i7", "")},16,,us"))
    expect_line(
      handback("compare --keep 4"),
      "Design D1 bought out D1 (its ram_gb doesn't meet the lease) - 1,529.60 1,584.00",
    )
  })
}

test "a negative specification is bad input, and zero is a real one" with scenarios {
  with_demo(() => {
    write_file("machines", demo.machines + "OLD3,owned,spare,,100,i7,32,0,us\n")
    papers = handback("settle --keep 4")
    expect_line(papers, "OLD3 Design D4 substitute")
    expect_line(papers, "Due now: 4,019.30")

    write_file("machines", demo.machines + "OLD3,owned,spare,,100,i7,32,-1,us\n")
    expect handback("settle --keep 4") == refused("OLD3: its weight_kg can't be negative")

    d4 = "D4,58.00,2028-07-01,540,i7"
    write_file("machines", demo.machines)
    write_file("schedule", edited(demo.schedule, "{d4},32", "{d4},-0.0001"))
    expect handback("settle --keep 4") == refused("D4: its ram_gb can't be negative")
  })
}

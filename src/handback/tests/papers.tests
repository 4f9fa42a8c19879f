// What each command prints for the demo.
import handback as library { Settlement }
import json
import server/scenarios { CommandResult, write_file }
import /src/demo
import ../main { handback, refused, with_demo }

test "the demo is settled" with scenarios {
  with_demo(() => {
    expect handback("settle --keep 4") == CommandResult { stdout: demo.settlement }
  })
}

test "a settlement can be read back from JSON" with scenarios {
  with_demo(() => {
    papers = json.decode<Settlement>(handback("settle --keep 4 --json").stdout)
    expect papers.packing_list.map(parcel => parcel.machine) == ["OLD1", "D1", "D2"]
    expect papers.due_now == 4862.50 and papers.rent_after == 97.50
  })
}

test "the demo's choices are compared" with scenarios {
  with_demo(() => {
    expect handback("compare --keep 4") == CommandResult { stdout: demo.comparison }
  })
}

test "stand-ins are listed for a lost line alone" with scenarios {
  with_demo(() => {
    expect handback("stand-ins s4") == CommandResult { stdout: demo.stand_ins }
    expect handback("stand-ins S1") == refused("S1 isn't lost")
    expect handback("stand-ins S9") == refused("S9 is on no lease line")
  })
}

test "files with no rows have empty papers" with scenarios {
  papers = """
    Packing list
    (none)

    Settlement on 2027-01-15
    (none)

    Leases
    (none)

    Due now: 0.00
    Monthly rent: 0.00 (was 0.00)
    Working machines left: 0

    """
  with_demo(() => {
    write_file("schedule", "{demo.schedule.lines()[0]}\n")
    write_file("machines", "{demo.machines.lines()[0]}\n")
    expect handback("settle") == CommandResult { stdout: papers }
    expect handback("compare") == CommandResult { stdout: "(none)\n" }
  })
}

// Tests the command line, and has the helpers that the files in tests/ share. Each of those runs
// the command to test one subject.
import handback { Settlement }
import json
import server/scenarios { CommandResult, run_command, write_file }
import ../demo { edited }

// Runs the real main on a simulated machine that starts with the files in demo/.
pub fn with_demo(scene: fn()) {
  files: List<(Str, [u8])> = [
    ("terms", demo.terms),
    ("schedule", demo.schedule),
    ("machines", demo.machines),
    ("needs", demo.needs),
  ]
  scenarios.run(main, autostart: false, files: files, scene)
}

pub fn handback(command: Str, date: Str = "2027-01-15") -> CommandResult {
  run_command("{command} --terms terms --schedule schedule --machines machines --on {date}")
}

// Runs `settle` with these options, and outlines its papers.
pub fn settlement_outline(options: Str = "") -> Text {
  demo.outline(json.decode<Settlement>(handback("settle --json {options}").stdout))
}

// Writes a file of needs, and returns the option that names it.
pub fn needs_option(
  rows: Str,
  header: Str = "need,count,until,cpu,ram_gb,weight_kg,keyboard",
) -> Text {
  write_file("needs", "{header}\n{rows}\n")
  "--needs needs"
}

pub fn refused(message: Str) -> CommandResult {
  CommandResult { exit_code: 1, stderr: "handback: {message}\n" }
}

// Expects a line with these words, however its columns are spaced.
pub fn expect_line(printed: CommandResult, words: Str) {
  expect printed.exit_code == 0
  expect printed.stdout.lines().map(line => line.words().list().join(" ")).has(words)
}

fn expect_repeat_refused(printed: CommandResult, option: Str) {
  expect printed.exit_code == 2 and printed.stdout == ""
  expect printed.stderr.contains("{option} was given twice")
}

test "bad input is named, and nothing is printed" with scenarios {
  with_demo(() => {
    expect handback("settle --keep 8")
      == refused("can't keep 8 working machines, with only 7 on hand")
    write_file("machines", edited(demo.machines, "S2,", "SZ,"))
    expect handback("settle") == refused("SZ is marked as leased, but is on no lease line")
    write_file("machines", edited(demo.machines, ",90,", ",,"))
    expect handback("settle")
      == refused("machines: OLD1 is owned and could be shipped, so it needs a value")
  })
}

test "of several faults in the input, the same one is always named first" with scenarios {
  with_demo(() => {
    all = needs_option("all,9,", header: "need,count,until")
    write_file("schedule", edited(demo.schedule, "Sales,S1", "sales,S1"))
    write_file("machines", edited(demo.machines, "dent;screen", "fire"))
    expect handback("settle --keep 8 --retire Marketing {all}")
      == refused("D2: the terms don't list the damage fire")

    write_file("machines", demo.machines)
    expect handback("settle --keep 8 --retire Marketing {all}")
      == refused("can't keep 8 working machines, with only 7 on hand")
    expect handback("settle --retire Marketing {all}")
      == refused("S1 and S2 spell one lease in two ways, which may look alike")

    write_file("schedule", demo.schedule)
    expect handback("settle --retire Marketing {all}")
      == refused(`can't retire the lease "Marketing", which is on no line`)
    expect handback("settle {all}") == refused("all takes 9 machines and only 7 suit")
  })
}

test "a wrong command line exits with 2" with scenarios {
  with_demo(() => {
    expect run_command("settle").exit_code == 2
    expect handback("settle --keep -1").exit_code == 2
  })
}

test "a second --needs, --keep or --machines doesn't replace the first" with scenarios {
  (command, second) = (each("settle", "compare", "stand-ins S4"), each("office", "needs"))
  with_demo(() => {
    write_file("office", "need,count,until\noffice,1,\n")
    expect_repeat_refused(handback("{command} --needs needs --needs {second}"), "--needs")
    expect_repeat_refused(handback("{command} --keep 6 --keep 1"), "--keep")
    expect_repeat_refused(handback("{command} --machines machines"), "--machines")
  })
}

test "no option that holds one value may be repeated, before or after the command" with scenarios {
  given = [
    ("--terms", "terms"),
    ("--schedule", "schedule"),
    ("--machines", "machines"),
    ("--on", "2027-01-15"),
    ("--keep", "0"),
    ("--needs", "needs"),
  ]
  command = each("settle", "compare", "stand-ins S4")
  once = "{command} {given.map(((option, value)) => "{option} {value}").join(" ")}"
  with_demo(() => {
    expect run_command(once).exit_code == 0
    for (option, value) in given {
      expect_repeat_refused(run_command("{once} {option} {value}"), option)
      expect_repeat_refused(run_command("{option}={value} {once}"), option)
    }
  })
}

test "--retire and --json may be repeated" with scenarios {
  with_demo(() => {
    expect settlement_outline("--retire Sales --retire Design") == demo.retired_outline
    expect handback("settle --json --json") == handback("settle --json")
  })
}

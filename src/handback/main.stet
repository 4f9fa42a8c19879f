// The handback command, which reads its files and drives the library.
import cli
import handback { Fleet, Serial }
import io
import json
import system
import time { Date }
import ./report

// Settles the early return of leased computers.
data Options {
  command: Command,
  terms: cli.File,     // the lessor's terms, in JSON
  schedule: cli.File,  // the lease lines, in CSV
  machines: cli.File,  // the machines on hand, in CSV
  date: Date,          // the day of the settlement, as YYYY-MM-DD
  keep: u32 = 0,       // how many working machines have to stay
  needs: cli.File?,    // which machines have to stay, and until when, in CSV
  retire: List<Text>,  // a lease to close in full, even if that costs more
}

type Command =
  | settle(Settle)             // print the cheapest plan's packing list, settlement and new rent
  | compare                    // price returning, buying and renting each line
  | stand_ins(serial: Serial)  // list the machines that may stand in for a lost one

data Settle {
  json: Bool,  // print JSON
}

Options is cli.Cli {
  command as "COMMAND", date as "--on DATE", retire as "--retire LEASE"
}

Settle is cli.Cli

data BadInput { message: Text }

BadInput is Shown {
  fn text(self) -> Text { @message }
}

fn read_file<T: Owned, E: Shown>(file: cli.File, parse: fn(Str) -> T fails E) -> T {
  text = io.read_text(file.path()) catch e { fail BadInput { message: e.unquoted() } }
  parse(text) catch e { fail BadInput { message: "{file}: {e}" } }
}

fn read_fleet(options: Options) -> Fleet {
  lessor = read_file(options.terms, text => handback.read_terms(text))
  lines = read_file(options.schedule, text => handback.read_schedule(text, lessor.specs))
  machines = read_file(options.machines, text => handback.read_machines(text, lessor.specs))
  fleet =
    Fleet.new(lessor, lines, machines, options.date, options.keep).with_retired(options.retire)
  needs_file = options.needs else return fleet
  fleet.with_needs(read_file(needs_file, text => handback.read_needs(text, lessor.specs)))
}

fn find_lost_line(fleet: Fleet, serial: Serial) -> Size {
  line = fleet.find_line(serial) else fail BadInput { message: "{serial} is on no lease line" }
  if fleet.original_of(line) is not none { fail BadInput { message: "{serial} isn't lost" } }
  line
}

fn run(options: Options) -> Text {
  fleet = read_fleet(options)
  match options.command {
    :settle(how) => {
      papers = handback.settle_cheapest(fleet)
      if how.json { json.encode(papers) + "\n" } else { report.settlement_text(papers) }
    }
    :compare => {
      chosen = handback.cheapest_plan(fleet)
      quotes = handback.quote_lines(fleet, chosen) catch _ { panic("the plan was verified") }
      report.comparison_text(fleet, chosen, quotes)
    }
    :stand_ins(serial) => {
      line = find_lost_line(fleet, serial)
      report.stand_ins_text(fleet, handback.quote_machines(fleet, line))
    }
  }
}

fn main() -> u8 {
  options = cli.read<Options>("handback", reject_repeats: true) catch e { return cli.report(e) }
  output = run(options) catch e {
    return io.report(1, "handback: {system.unquoted_line("{e}")}")
  }

  io.with_stdout(add => add(output)) catch e {
    return io.report(3, "handback: the output is incomplete: {e}")
  }

  0
}

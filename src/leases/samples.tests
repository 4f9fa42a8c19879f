// Small terms, lines and machines for the library's tests to vary.
import time { Date }
import ./fleet { Fleet }
import ./money { Amount }
import ./records { Line, Machine }
import ./specs { Measure, Scale, Specs, Value }
import ./spelling { Serial }
import ./terms { Closing, Damage, Substitutes, Terms }

pub fn day(text: Str) -> Date { Date.read(text) else panic("that's a date") }

pub fn today() -> Date { day("2027-01-15") }

pub fn ram(gigabytes: u8) -> Specs { Map.of_pairs([("ram", Value.number(Measure(gigabytes)))]) }

pub fn usual_terms() -> Terms {
  Terms {
    specs: Map.of_pairs([("ram", Scale.at_least), ("weight", Scale.at_most)]),
    early_return: Closing { rent_percent: 50, fee: 20 },
    buyout: Closing { rent_percent: 90, fee: 10 },
    substitutes: Substitutes { accepted: :owned_or_leased, fee: 15 },
    damage: Damage {
      charges: Map.of_pairs([("dent", Amount(40)), ("screen", Amount(250))]),
      refused: ["liquid"],
    },
  }
}

// It has ten payments of 30 left.
pub fn line(serial: Serial) -> Line {
  Line { lease: "L", serial, rent: 30, ends: day("2027-11-15"), residual: 200, specs: ram(16) }
}

pub fn leased(serial: Serial) -> Machine {
  Machine { serial, ownership: :leased, status: :spare, specs: ram(16) }
}

pub fn owned(serial: Serial) -> Machine { Machine { ..leased(serial), ownership: :owned } }

pub fn fleet_of(take lines: List<Line>, take machines: List<Machine>, needed: Size = 0) -> Fleet {
  Fleet.new(usual_terms(), lines, machines, today(), needed)
}

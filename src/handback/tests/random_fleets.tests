// The model's random fleets, from their files to the printed papers.
import handback as library { Entry, Fleet, Outcome, Settlement, Specs }
import json
import server/scenarios { write_file }
import /src/leases/model
import ../main { handback, with_demo }

fn spec_cells(names: [Text], values: Specs) -> Text {
  cells = names.map(name => match values.get(name) {
    some(:number(number)) => "{number}"
    some(:word(word)) => "{word}"
    none => ""
  })

  cells.join(",")
}

// The two sheets have their specifications in opposite orders.
fn write_fleet(batch: Fleet) {
  names = batch.terms.specs.keys()
  var schedule = "lease,serial,rent,ends,residual,{names.join(",")}\n"
  for line in batch.lines {
    schedule.add("{line.lease},{line.serial},{line.rent},{line.ends},{line.residual},")
    schedule.add("{spec_cells(names, line.specs)}\n")
  }

  var machines = "serial,ownership,status,damage,value,{names.reversed().join(",")}\n"
  for machine in batch.machines {
    machines.add("{machine.serial},{machine.ownership.name},{machine.status.name},")
    machines.add("{machine.damage.join(";")},{machine.value},")
    machines.add("{spec_cells(names.reversed(), machine.specs)}\n")
  }

  write_file("terms", json.encode(batch.terms))
  write_file("schedule", schedule)
  write_file("machines", machines)
}

fn printed_outcome(batch: Fleet, papers: Settlement, entry: Entry) -> Outcome? {
  match entry.state {
    :rented => :rented
    :bought_out => :bought_out
    :returned => {
      parcel = try papers.packing_list.first_where(packed => packed.closes == entry.serial)
      :returned(try batch.machines.find_where(machine => machine.serial == parcel.machine))
    }
  }
}

test "from the files to the printed papers, the plan costs the model's least" with scenarios {
  with_demo(() => {
    for seed in 0..100 {
      world = model.random_world(u64(seed), most_lines: 8)
      batch = world.fleet()
      write_fleet(batch)
      printed = handback("settle --json --keep {batch.needed}", date: "{batch.date}")
      papers = json.decode<Settlement>(printed.stdout)
      expect papers == library.settle_cheapest(batch)

      outcomes = papers.lines.filter_map(entry => printed_outcome(batch, papers, entry))
      expect outcomes.size == batch.lines.size
      expect world.cost(outcomes) is some(cost) and world.least_cost_by_merging() == cost
    }
  })
}

test "the printed packing list marks just the machines that are broken" with scenarios {
  var marked = 0
  with_demo(() => {
    for seed in 0..100 {
      batch = model.random_world(u64(seed), most_lines: 8).fleet()
      write_fleet(batch)
      printed = handback("settle", date: "{batch.date}").stdout
      rows = printed.cut_text("\n\n").0.lines()
      for machine in batch.machines {
        row = rows.first_where(text => text.starts_with("{machine.serial} ")) else continue
        is_marked = row.starts_with("{machine.serial} (broken) ")
        expect is_marked == (machine.status is :broken)
        marked += Int(is_marked)
      }
    }
  })

  expect marked >= 10
}

// Lays out the library's answers as plain text.
import handback {
  Entry, Fleet, Kept, Money, Parcel, Plan, Quote, ReturnQuote, Serial, Settlement, State,
}
import unicode { Align }

type Row = List<Text>

pub fn settlement_text(papers: Settlement) -> Text {
  kept = papers.kept.map(rows => "\nKept for needs\n{kept_machines(rows)}") else ""
  to_buy = papers.due_at_ends.map(sum => "\nTo buy at lease ends: {amount(sum)}") else ""
  """
    Packing list
    {packing_list(papers.packing_list)}{kept}
    Settlement on {papers.date}
    {charges(papers.lines)}
    Leases
    {leases(papers.lines)}
    Due now: {amount(papers.due_now)}{to_buy}
    Monthly rent: {amount(papers.rent_after)} (was {amount(papers.rent_before)})
    Working machines left: {papers.working_machines_left}

    """
}

fn packing_list(parcels: [Parcel]) -> Text {
  var rows = List<Row>()
  for parcel in parcels {
    sent_as = if parcel.machine == parcel.closes { "original" } else { "substitute" }
    rows.push([
      if parcel.is_broken { "{parcel.machine} (broken)" } else { "{parcel.machine}" },
      parcel.lease,
      "{parcel.closes}",
      sent_as,
      parcel.damage.join(", "),
    ])
  }

  tabulate(["Machine", "Lease", "Closes", "As", "Damage"], [], rows)
}

fn kept_machines(machines: [Kept]) -> Text {
  var rows = List<Row>()
  for kept in machines {
    rows.push([
      kept.need,
      "{kept.machine}",
      kept.buy_on.map(day => "{day}") else "",
      kept.residual.map(residual => amount(residual)) else "",
    ])
  }

  tabulate(["Need", "Machine", "Buy on"], ["Residual"], rows)
}

fn charges(entries: [Entry]) -> Text {
  var rows = List<Row>()
  for entry in entries {
    rows.push([
      entry.lease,
      line_name(entry.serial, entry.is_lost),
      state_name(entry.state),
      amount(entry.charges.rent),
      amount(entry.charges.residual),
      amount(entry.charges.damage),
      amount(entry.charges.fees),
      amount(entry.due_now),
    ])
  }

  tabulate(["Lease", "Line", "Outcome"], ["Rent", "Residual", "Damage", "Fees", "Due now"], rows)
}

fn leases(entries: [Entry]) -> Text {
  var rows = List<Row>()
  for lease, lines in entries.group_by(entry => entry.lease) {
    rows.push([
      lease,
      "{lines.count(line => line.state is :returned)}",
      "{lines.count(line => line.state is :bought_out)}",
      "{lines.count(line => line.state is :rented)}",
      amount(lines.sum(line => line.due_now)),
      amount(lines.sum(line => line.rent_after)),
    ])
  }

  tabulate(["Lease"], ["Returned", "Bought out", "Still rented", "Due now", "Monthly rent"], rows)
}

pub fn comparison_text(fleet: Fleet, chosen: Plan, line_quotes: [Quote]) -> Text {
  proved require handback.keeps_rules(fleet, chosen)

  var rows = List<Row>()
  for quote in line_quotes {
    line = fleet.lines[quote.line]
    var row: Row = [
      line.lease,
      line_name(line.serial, fleet.original_of(quote.line) is none),
      state_name(handback.state_of(chosen.outcomes[quote.line])),
      returned_with(fleet, quote.returning),
      amount_or_dash(quote.returning?.cost()),
      amount(quote.buying),
      amount_or_dash(quote.renting),
    ]
    if quote.kept_for is some(need) { row.push(fleet.needs[need].name) }
    rows.push(row)
  }

  last: Row = if fleet.are_needs_given { ["Kept for"] } else { [] }
  tabulate(["Lease", "Line", "Outcome", "Machine"], ["Return", "Buy", "Keep renting"], rows, last)
}

fn returned_with(fleet: Fleet, returning: ReturnQuote?) -> Text {
  quote = returning else return "no substitute is left"
  serial = fleet.machines[quote.machine].serial
  if quote.answer is :refused(reason) { "{serial} ({reason})" } else { "{serial}" }
}

pub fn stand_ins_text(fleet: Fleet, machine_quotes: [ReturnQuote]) -> Text {
  var rows = List<Row>()
  for quote in machine_quotes {
    verdict: Text = match quote.answer {
      :refused(reason) => "no, {reason}"
      :costs(_) if fleet.line_of(quote.machine) is none => "yes"
      :costs(_) => "yes, if its own line is bought out"
    }

    rows.push(["{fleet.machines[quote.machine].serial}", verdict, amount_or_dash(quote.cost())])
  }

  tabulate(["Machine", "May stand in"], ["Cost"], rows)
}

table state_name(state: State) -> Str {
  :returned   => "returned"
  :bought_out => "bought out"
  :rented     => "still rented"
}

fn line_name(serial: Serial, is_lost: Bool) -> Text {
  if is_lost { "{serial} (lost)" } else { "{serial}" }
}

fn amount(money: Money) -> Text { money.text().with_commas() }

fn amount_or_dash(money: Money?) -> Text { amount(money else return "-") }

// The columns of numbers are aligned to the right, and come between those of words.
fn tabulate(words: Row, numbers: Row, take rows: List<Row>, last_words: Row = []) -> Text {
  if rows.is_empty() { return "(none)\n" }
  rows.insert(0, words + numbers + last_words)
  unicode.format_table(rows, words.map(_ => Align.left) + numbers.map(_ => Align.right))
}

// The files in demo/, which the tests of the library and of the command both start from.
import handback { Settlement }

pub const terms: Str = embed "../demo/terms.json"
pub const schedule: Str = embed "../demo/schedule.csv"
pub const machines: Str = embed "../demo/machines.csv"
pub const needs: Str = embed "../demo/needs.csv"

// What the command prints for them. The first two are with --keep 4.
pub const settlement: Str = embed "../demo/settle.txt"
pub const comparison: Str = embed "../demo/compare.txt"
pub const stand_ins: Str = embed "../demo/stand-ins.txt"
pub const needs_settlement: Str = embed "../demo/settle-needs.txt"
pub const retired_settlement: Str = embed "../demo/settle-retire.txt"

// The outlines of its settlements with no options, and with --retire Sales.
pub const usual_outline: Str = "S2>S2 S3>S3 OLD1>S4 D1>D1 D2>D2 | S1 | 5308.50 32.50"
pub const retired_outline: Str = "S2>S2 S3>S3 OLD1>S4 D1>D1 D2>D2 |  | 5881.75 0.00"

// Replaces `part` wherever it is. If it were nowhere, a test could pass on the plain demo.
pub fn edited(text: Str, part: Str, by: Str) -> Text {
  expect text.contains(part)
  text.replace(part, by)
}

// The demo's machines, with another row in place of D1's.
pub fn machines_with_d1(row: Str) -> Text {
  edited(machines, "D1,leased,spare,,,i7,32,1.8,us", row)
}

// The papers on one line, where any lease line that isn't named is bought out:
//
//   MACHINE>LINE for each parcel | the lines still rented | the amount due and the rent
//
// If needs were given, NEED:MACHINE for each kept machine comes first, and what's to buy last.
pub fn outline(papers: Settlement) -> Text {
  kept = papers.kept.map(rows => rows.map(row => "{row.need}:{row.machine}").join(" ") + " | ")
  shipped = papers.packing_list.map(parcel => "{parcel.machine}>{parcel.closes}").join(" ")
  rented = papers.lines.filter(entry => entry.state is :rented).map(entry => "{entry.serial}")
  to_buy = papers.due_at_ends.map(sum => " {sum}")
  amounts = "{papers.due_now} {papers.rent_after}{to_buy else ""}"
  "{kept else ""}{shipped} | {rented.join(" ")} | {amounts}"
}

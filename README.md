# handback

A library that settles early returns of leased computers, and a small command that drives it. Give it the lease schedules, the machines on hand and the lessor's terms. It decides which lines to return, buy out or keep renting at the least total cost, and which machines stand in for lost ones. It produces a packing list, a settlement and the reduced monthly rent.

## Try it

```sh
stet build src/handback/main.stet -o tmp/handback
files="--terms demo/terms.json --schedule demo/schedule.csv --machines demo/machines.csv"
tmp/handback settle $files --on 2027-01-15 --keep 4
tmp/handback compare $files --on 2027-01-15 --keep 4
tmp/handback stand-ins S4 $files --on 2027-01-15
```

| Command | Prints |
|-|-|
| `settle` | [The packing list, the settlement and the new rent](demo/settle.txt), or with `--json` the same for a program |
| `compare` | [What each line costs to return, buy or keep renting](demo/compare.txt), with the cheapest to close first |
| `stand-ins SERIAL` | [Which machines may stand in for a lost one](demo/stand-ins.txt), and why the others may not |

`--on` is the day of the settlement, and `--keep` is how many working machines you still need, counting those in use. The command exits with 1 for bad input, 2 for a wrong command line and 3 if output was lost.

## The three files

**[The schedule](demo/schedule.csv)** has a row for each leased machine: its `lease`, `serial`, monthly `rent`, the date that the lease `ends`, and its `residual`, which is the price of keeping it at the end. Every other column is a specification, left blank where the lease doesn't name it.

**[The machines](demo/machines.csv)** are those on hand. A lease line whose serial isn't among them is lost.

| Column | Holds |
|-|-|
| `serial` | The machine's serial |
| `ownership` | `leased` or `owned` |
| `status` | `in_use`, which is never shipped, `spare`, or `broken`, which doesn't count toward `--keep` |
| `damage` | Names from the terms, with `;` between them |
| `value` | What owning it is worth to you. An owned machine needs one unless it's in use, and otherwise a blank is 0 |
| each specification in the terms | The machine's own, or a blank if it isn't known |

Only a blank means unknown. Zero is a real number, and a negative specification is refused, on a line or a machine.

On a machine's own line, a blank specification means "as leased", both for returning it now and for handing it back at the end. A value that's given and falls short stops either. For standing in on another line, a blank meets nothing.

Only listed damage is charged or shown to the lessor. So a broken machine with no damage listed never stands in, under any terms, though it may close its own line.

**[The terms](demo/terms.json)** have these members. A `fee` that's left out is 0, and the two flags are true unless you say.

| Member | Says |
|-|-|
| `specs` | How each specification compares: `"at_least"`, `"at_most"`, `"same"`, or `{"ranked": […]}` from worst to best, with no word twice, even in two spellings such as `i7` and `I7`. Give different chips different names, such as `Apple M3` and `Core m3` |
| `early_return`, `buyout` | The `rent_percent` of the remaining rent that's billed, and a `fee` for each line |
| `substitutes` | Which are `accepted` (`"nothing"`, `"owned"` or `"owned_or_leased"`), their `fee`, and whether one `may_be_damaged` |
| `damage` | The `charges` for each kind, and the kinds that are `refused` |
| `lost_may_stay_rented` | Whether a lost machine's line may stay open |

## How choices are priced

| Choice | Due now | Also counted when choosing |
|-|-|-|
| Return | A share of the remaining rent, the fees and the shipped machine's damage | That machine's value |
| Buy out | A share of the remaining rent, the fee and the residual | |
| Keep renting | Nothing | The remaining rent, and the cheaper ending: the residual, or handing the machine back as it is today |

A leased machine that stands in has its own line bought out, and what that adds is counted in the cost of standing in.

## The library

[handback.stet](handback.stet) has all that a caller sees, and uses no files or clock. Add it to your project with `stet add THIS_FOLDER acme/handback`, under any scope. Build the records yourself, with `Serial.read` for their serials, or read them as this does:

```stet
import acme/handback { Fleet, Settlement }
import time { Date }

pub fn downsize(terms_json: Str, schedule_csv: Str, machines_csv: Str, day: Date) -> Settlement {
  lessor = handback.read_terms(terms_json)
  lines = handback.read_schedule(schedule_csv, lessor.specs)
  machines = handback.read_machines(machines_csv, lessor.specs)
  handback.settle_cheapest(Fleet.new(lessor, lines, machines, day, needed: 4))
}
```

To overrule a choice, change the `Plan` that `handback.cheapest_plan` returns and pass it to `handback.settle`, which refuses a plan that breaks a rule. `quote_lines` and `quote_machines` give the prices behind `compare` and `stand-ins`. `quote_lines` refuses such a plan too, and fails with the same `Breach` as `settle`.

100,000 lines in 100 batches of like machines take about a second, with a tenth of them lost. Variety costs far more than size. With four specifications, the same fleet takes about 8 seconds in 1,000 batches, and 20 if each machine differs from its batch. If no two lines are alike, 10,000 take about 4 seconds and 20,000 take 30.

## What's proved, and what's tested

These are proved of every settlement that the library returns:
- No machine closes more than one line.
- A substitute is known to meet or exceed each specification that its line names. No machine goes back on a line that it's known to fall short of.
- Each line appears once, as returned, bought out or still rented. It's returned just when a machine on the packing list closes it.
- No line stays rented if its own machine is shipped. A leased machine that stands in has its own line bought out.
- No machine in use is shipped, and at least as many working machines stay as you need.
- No shipped machine has damage that the lessor refuses. A substitute closes only a lost line, and only if the terms accept it.
- A broken machine stands in only with damage on the packing list.
- No line stays rented after its lease has ended, or if it's lost and the terms forbid that.
- Each line has the state and the machine that the plan chose, and each parcel lists its machine's damage.
- Each line is billed what the table above says is due now, to the cent. That covers the count of payments left, and the rounding.
- The amount due is the sum of the lines' charges, and the new rent is that of the lines still rented.

These are proved too:
- `Fleet.new` keeps the records that it's given unchanged. It refuses them just when a serial is repeated, a machine's ownership disagrees with the schedule, a specification is negative, the terms can't compare a specification or price a machine's damage, or too few machines work.
- `settle` refuses a plan only if it breaks a rule, or if the rent or the amount due is too large to hold. `settle_cheapest` fails only for the latter.
- `quote_lines` refuses just the plans that break a rule, with the reason that `settle` gives.
- In the quotes behind `compare` and `stand-ins`, a machine has a price just when it may close that line. `stand-ins` quotes each machine once. `compare` quotes each line once, and prices renting it just when it may stay rented.

These are checked at run time:
- The search for the cheapest plan isn't proved. `handback.cheapest_plan` checks its plan against the rules on every call, for `settle` and `compare` alike, and would panic sooner than return a bad one. That check is proved to refuse just the plans that break a rule.
- A ranked list is checked for a repeated word, in any spelling, whenever one is made. Terms that have one are refused. Building one in code panics, unless you use `Ranking.of`.
- So are the terms for damage, for a kind that's spelled in two ways, and each `Serial`, for having the spelling that `Serial.read` gives.

The proofs begin at the records that are given to `Fleet.new`, and stop at the values that the library returns. They're about calls that return, so they don't rule out a panic. These are only tested:
- That the plan is the cheapest, and how ties are broken. Its cost is compared with a separate model's search of every plan, for fleets of up to 12 lines with all four kinds of specification, blanks, and leases that end on any day. The matching is also compared with a plain min-cost flow, for up to 39 machines, on what it saves and how few it ships.
- The costs that are only counted when choosing, the amounts and order of the quotes, and which machine `compare` names for a line. They're compared with worked examples and the same model.
- That `quote_lines` doesn't panic on a bad plan. It's tried on each single change to the model's cheapest plans, including a wrong length and a machine that doesn't exist.
- Which reason is given for a machine that may not close a line.
- That two spellings of one serial are read as one machine, and which ranked words count as two spellings of one. The proofs take different serials to be different machines.
- Reading the files, and printing the results. The model's fleets are run from the files to the JSON, and the text is compared with the demo's.

# handback

handback is for system administrators who lease laptops in batches, and then find that they need fewer and can't locate some. You give it the lease schedule, the machines on hand and the lessor's terms. It decides which leased machines to return, buy out or keep renting at the least total cost, and which machines stand in for lost ones. Then it writes a packing list, a settlement and the new monthly rent. It's a library, with a small command that drives it.

Its papers are proved to keep the lessor's terms and to add up, but that its plan is the cheapest is only tested. [The last section](#whats-proved-and-whats-tested) has the details. Read [the limits](#limits) before you rely on its figures.

## Settle the demo

The demo has two leases of four laptops each. Two of those laptops, S4 and D4, are lost, and the company owns two old ones. From the top of this project, build the command and settle the demo on 15 January 2027, keeping at least four working machines:

```sh
stet build src/handback/main.stet -o tmp/handback
files="--terms demo/terms.json --schedule demo/schedule.csv --machines demo/machines.csv"
tmp/handback settle $files --on 2027-01-15 --keep 4
```

The last command prints this:

```text
Packing list
Machine  Lease   Closes  As          Damage
OLD1     Sales   S4      substitute  scratches
D1       Design  D1      original
D2       Design  D2      original    dent, screen

Settlement on 2027-01-15
Lease   Line       Outcome         Rent  Residual  Damage   Fees   Due now
Sales   S1         still rented    0.00      0.00    0.00   0.00      0.00
Sales   S2         still rented    0.00      0.00    0.00   0.00      0.00
Sales   S3         still rented    0.00      0.00    0.00   0.00      0.00
Sales   S4 (lost)  returned      175.50      0.00    0.00  60.00    235.50
Design  D1         returned      626.40      0.00    0.00  25.00    651.40
Design  D2         returned      626.40      0.00  265.00  25.00    916.40
Design  D3         bought out    939.60    540.00    0.00  50.00  1,529.60
Design  D4 (lost)  bought out    939.60    540.00    0.00  50.00  1,529.60

Leases
Lease   Returned  Bought out  Still rented   Due now  Monthly rent
Sales          1           0             3    235.50         97.50
Design         2           2             0  4,627.00          0.00

Due now: 4,862.50
Monthly rent: 97.50 (was 362.00)
Working machines left: 4
```

So three machines go back, and the old laptop OLD1 stands in for the lost S4. D3 is bought out because the lessor refuses its liquid damage, and D4 because no machine is left to stand in for it. The company pays 4,862.50 now, and its rent falls from 362.00 to 97.50 a month.

Two more commands show why the plan chose as it did:

```sh
tmp/handback compare $files --on 2027-01-15 --keep 4
tmp/handback stand-ins S4 $files --on 2027-01-15
```

`compare` prints [what each line costs to return, buy or keep renting](demo/compare.txt), with the cheapest to close first. `stand-ins` prints [which machines may stand in for a lost one](demo/stand-ins.txt), and why the others may not.

## The three files

**[The schedule](demo/schedule.csv)** has a row for each leased machine, which is called a line. It gives the machine's `lease`, `serial`, monthly `rent`, the date that the lease `ends`, and its `residual`, which is the price of keeping it at the end. Every other column is a specification, left blank where the lease doesn't name it.

A lease has to be spelled the same on all its lines, whether they're read or built in code. Two names that differ only as two spellings of one serial do, such as in case, spaces or invisible characters, are bad input. The message gives the serial of a line with each.

**[The machines](demo/machines.csv)** are those on hand. A lease line whose serial isn't among them is lost.

| Column | Holds |
|-|-|
| `serial` | The machine's serial |
| `ownership` | `leased` or `owned` |
| `status` | `in_use`, which is never shipped, `spare`, or `broken`, which doesn't count toward `--keep` |
| `damage` | Names from the terms, with `;` between them |
| `value` | What owning it is worth to you. An owned machine needs one unless it's in use, and otherwise a blank is 0 |
| each specification in the terms | The machine's own, or a blank if it isn't known |

Only a blank means unknown. Zero is a real number, and a negative specification is refused, on a line or a machine.

On a machine's own line, a blank specification means "as leased", both for returning it now and for handing it back at the end. A value that's given and falls short stops either. For standing in on another line, a blank meets nothing.

The packing list marks every broken machine, original or substitute, as in `OLD1 (broken)`. In the JSON and the library, each parcel has `is_broken`. The mark isn't priced: only listed damage is charged, so the lessor may bill more. A broken machine with no damage listed never stands in, under any terms, though it may close its own line.

**[The terms](demo/terms.json)** have these members. A `fee` that's left out is 0, and the two flags are true unless you say.

| Member | Says |
|-|-|
| `specs` | How each specification compares: `"at_least"`, `"at_most"`, `"same"`, or `{"ranked": […]}` from worst to best, with no word twice, even in two spellings such as `i7` and `I7`. Give different chips different names, such as `Apple M3` and `Core m3` |
| `early_return`, `buyout` | The `rent_percent` of the remaining rent that's billed, and a `fee` for each line |
| `substitutes` | Which are `accepted` (`"nothing"`, `"owned"` or `"owned_or_leased"`), their `fee`, and whether one `may_be_damaged` |
| `damage` | The `charges` for each kind, and the kinds that are `refused` |
| `lost_may_stay_rented` | Whether a lost machine's line may stay open |

## The command line

| Option | Gives |
|-|-|
| `--terms`, `--schedule`, `--machines` | [The three files](#the-three-files), which every command needs |
| `--on DATE` | The day of the settlement, which every command needs too |
| `--keep N` | How many working machines you still need, counting those in use. It's 0 if you leave it out |
| `--needs FILE` | [Which kinds of machine you need, and for how long](#needs) |
| `--retire LEASE` | [A lease to close in full](#retiring-a-lease) |
| `--json` | The papers of `settle` as JSON, for a program to read |

Only `--retire` and `--json` may be repeated. Giving any other option twice is a wrong command line, even with the same value. The command exits with 1 for bad input, 2 for a wrong command line and 3 if its output was lost.

## Needs

Every command takes an optional `--needs` file, which says what the machines that stay have to be good for. This is [the demo's](demo/needs.csv):

```csv
need,count,until,cpu,ram_gb,weight_kg,keyboard
analysts,1,2027-12-31,,16,,
design,2,,i7,32,,
```

| Column | Holds |
|-|-|
| `need` | Its name, which is matched as a serial is, and can't be repeated |
| `count` | How many machines it takes, from 0 |
| `until` | The last day that they're needed, which can't be before the settlement. A blank is the day of the settlement |
| any specification in the terms | What each machine has to meet, as on the schedule. A blank, or no column, asks nothing |

The plan keeps exactly `count` machines for each need, and a machine serves one need at most. It has to be in use or spare, and to meet all that the need names. Here a leased machine's blank counts as what its own line names, and any other blank meets nothing. `--keep` counts these machines too.

A leased machine that's needed after its lease's last day is bought out now, or stays rented and is bought at the end. So `tmp/handback settle $files --on 2027-01-15 --needs demo/needs.csv` adds this to [the papers](demo/settle-needs.txt):

```text
Kept for needs
Need      Machine  Buy on      Residual
analysts  S2       2027-10-01    260.00
design    D1
design    D2
…
Due now: 3,540.20
To buy at lease ends: 260.00
```

The JSON has those as `kept` and `due_at_ends`. `compare` gains a "Kept for" column, and prices renting for that need. Its other prices, and `stand-ins`, take no account of needs.

Needs that can't all be met at once are bad input, with a message such as "analysts and design take 4 machines and only 3 suit".

## Retiring a lease

Every command takes an optional `--retire LEASE`, once for each lease that has to close in full, even if that costs more. Spell the name as the schedule does. One that's on no line is bad input.

| A retired line whose machine is | Is |
|-|-|
| Spare or broken, and the lessor takes it on that line | Returned with that machine, even if buying it or sending it as a substitute would be cheaper |
| Lost | Returned with a substitute or bought out, whichever makes the plan cheaper |
| In use, or refused by the lessor | Bought out |

The rest of the plan is the cheapest that this allows. In the demo, S1 is in use and cheaper to rent, but `tmp/handback settle $files --on 2027-01-15 --retire Sales` buys it out in [the papers](demo/settle-retire.txt):

```text
Lease   Line       Outcome       Rent  Residual  Damage   Fees   Due now
Sales   S1         bought out  263.25    260.00    0.00  50.00    573.25
Sales   S2         returned    175.50      0.00    0.00  25.00    200.50
Sales   S3         returned    175.50      0.00   45.00  25.00    245.50
Sales   S4 (lost)  returned    175.50      0.00    0.00  60.00    235.50
…
Due now: 5,881.75
Monthly rent: 0.00 (was 362.00)
```

`--keep` and the needs come first. If they can't be met without some of a retired lease's spares, as few as possible stay and are bought out, and the cheapest plan decides which. With `--keep 6` that's S3, and with the demo's needs it's S2.

`compare` shows `-` for renting a retired line. Its other prices, and `stand-ins`, take no account of retiring.

## How choices are priced

| Choice | Due now | Also counted when choosing |
|-|-|-|
| Return | A share of the remaining rent, the fees and the shipped machine's damage | That machine's value |
| Buy out | A share of the remaining rent, the fee and the residual | |
| Keep renting | Nothing | The remaining rent, and the cheaper ending: the residual, or handing the machine back as it is today. If it's kept for a need beyond its lease, the ending is the residual |

A leased machine that stands in has its own line bought out, and what that adds is counted in the cost of standing in. Where its lease has ended, its price adds its residual, less what handing it back on its own line would cost (its damage and its value). It adds nothing if that's below zero, or if the lessor wouldn't take it there. If its line is retired, the plan counts nothing for it, since the line can't be rented anyway.

## The library

[handback.stet](handback.stet) has all that a caller sees, and uses no files or clock. Add it to your project with `stet add THIS_FOLDER acme/handback`, under any scope. Build the records yourself, with `Serial.read` for their serials, or read them as this does:

```stet
import acme/handback { Fleet, Need, Settlement }
import time { Date }

pub fn downsize(terms_json: Str, schedule_csv: Str, machines_csv: Str, day: Date) -> Settlement {
  lessor = handback.read_terms(terms_json)
  lines = handback.read_schedule(schedule_csv, lessor.specs)
  machines = handback.read_machines(machines_csv, lessor.specs)
  handback.settle_cheapest(Fleet.new(lessor, lines, machines, day, needed: 4))
}

pub fn keep_two_until(fleet: Fleet, until: Date) -> Settlement {
  handback.settle_cheapest(fleet.with_needs([Need { name: "office", count: 2, until }]))
}

pub fn retire_sales(fleet: Fleet) -> Settlement {
  handback.settle_cheapest(fleet.with_retired(["Sales"]))
}
```

`with_needs` takes needs that are built in code, as here, or read by `handback.read_needs`. `with_retired` takes the list of leases to retire.

A `same` word matches as it does between two files, whether its line, machine or need was read or built in code. So the readers return it, and the Fleet holds it, in one spelling, such as `us` for `US`. One with nothing visible in it is refused: leave the specification out instead. Ranked words and kinds of damage have to be spelled as in the terms.

To overrule a choice, change the `Plan` that `handback.cheapest_plan` returns and pass it to `handback.settle`, which refuses a plan that breaks a rule. A plan has `outcomes`, one for each line, and `kept`, which pairs needs with machines by their positions. `quote_lines` and `quote_machines` give the prices behind `compare` and `stand-ins`. `quote_lines` refuses such a plan too, and fails with the same `Breach` as `settle`. Your plan may close a retired line in any way that the other rules allow, but one that leaves it rented is refused with `must_close`.

## Limits

**Some mistakes in the files pass without a warning,** so check them before you settle:
- A row that's missing from the machines passes as a lost machine.
- A year that's mistyped as an earlier one passes as a lease that has ended.
- A placeholder such as `?` or `n/a` passes as a known `same` word, and matches another like it. Leave the cell blank instead.

**"To buy at lease ends" isn't a full budget.** It counts only the machines that are kept for needs. A lost or refused machine whose line stays rented will cost its residual at the end too, and isn't in that figure.

**The library leaves two things to its caller.** `quote_machines` takes only the position of a line that exists, and panics on any other, so get it from `Fleet.find_line`. A `Breach` has no text to print for a user, so match on its cases and word the message yourself.

**A large, varied fleet can take minutes.** Variety costs far more than size. These times were measured with a tenth of the machines lost, and aren't promises:

| Fleet | Seconds to settle |
|-|-|
| 100,000 lines in 100 batches of like machines | 1 to 2 |
| 100,000 lines in 1,000 batches of like machines, with four specifications | 8 to 23 |
| The same, where each machine differs a little from its batch | 20 for one fleet, but 158 to 213 for another, which took 15 with one need |
| 100,000 lines in 1,000 batches, where the terms rank 1,000 words | About 200 |
| 10,000 lines, with no two alike | About 4 |
| 20,000 lines, with no two alike | About 30 |
| 10,000 lines in 100 batches, with ten needs | 0.1, or up to 0.7 if each machine and each lease's end differs from its batch |
| 100,000 lines in 100 batches, with ten needs | 1 to 2, or up to 17 if they differ in that way |

The ten needs took from half to nearly all of the working machines. Retiring anything from one to all 100 of the batches made little difference to the time for 100,000 lines, with needs or without.

## What's proved, and what's tested

A rule that's proved holds for every input, and `stet prove` checks it. One that's only tested has been tried on examples and on random fleets, which `stet test --scripts` runs.

These are proved of every settlement that the library returns:
- No machine closes more than one line.
- A substitute is known to meet or exceed each specification that its line names. No machine goes back on a line that it's known to fall short of.
- Each line appears once, as returned, bought out or still rented. It's returned just when a machine on the packing list closes it.
- No line stays rented if its own machine is shipped. A leased machine that stands in has its own line bought out.
- No machine in use is shipped, and at least as many working machines stay as you need on the day of the settlement.
- No shipped machine has damage that the lessor refuses. A substitute closes only a lost line, and only if the terms accept it.
- A broken machine stands in only with damage on the packing list.
- A parcel has `is_broken` set just when its machine is broken.
- No line stays rented after its lease has ended, or if it's lost and the terms forbid that.
- No line of a retired lease stays rented, however it spells the lease's name, and none has any rent left to pay.
- Each line has the state and the machine that the plan chose, and each parcel lists its machine's damage.
- Each line is billed what the table above says is due now, to the cent. That covers the count of payments left, and the rounding.
- The amount due is the sum of the lines' charges, and the new rent is that of the lines still rented.
- Every need has exactly its count of suitable, working machines, none shipped and none counted twice. They're the ones that the plan chose.
- A machine that's kept for a need beyond its lease is bought out, or else the papers say to buy it on its lease's last day, for its residual. They say that of no other machine, and what's to buy at lease ends is the sum of those residuals.

These are proved too:
- `Fleet.new` keeps the records that it's given unchanged, except that each `same` word gets its one spelling. It refuses them just when a serial is repeated, a lease is spelled in two ways, a machine's ownership disagrees with the schedule, a specification is negative, a `same` word has nothing visible, the terms can't compare a specification or price a machine's damage, or too few machines work.
- `Fleet.with_needs` keeps the needs in the same way, and changes nothing else. It refuses a blank or repeated name, an `until` before the settlement, and a specification that `Fleet.new` would refuse. The only other reason that it gives is that too few machines suit.
- `Fleet.with_retired` retires just the leases that it's given, and changes nothing else. It refuses them just when one is on no line, and names such a one.
- `settle` refuses a plan only if it breaks a rule, or if the rent, the amount due or the sum to buy is too large to hold. `settle_cheapest` fails only for the latter.
- `quote_lines` refuses just the plans that break a rule, with the reason that `settle` gives.
- In the quotes behind `compare` and `stand-ins`, each machine that's named has a price just when it may close that line. `stand-ins` quotes each machine once. `compare` quotes each line once, and prices renting it just when it may stay rented.

These are checked at run time:
- The search for the cheapest plan isn't proved. `handback.cheapest_plan` checks its plan against the rules on every call, for `settle` and `compare` alike, and would panic sooner than return a bad one. That check is proved to refuse just the plans that break a rule.
- A ranked list is checked for a repeated word, in any spelling, whenever one is made. Terms that have one are refused. Building one in code panics, unless you use `Ranking.of`.
- So are the terms for damage, for a kind that's spelled in two ways, and each `Serial`, for having the spelling that `Serial.read` gives.

The proofs begin at the records that are given to `Fleet.new`, `with_needs` and `with_retired`, and stop at the values that the library returns. They're about calls that return, so they don't rule out a panic.

These are only tested:
- That the plan is the cheapest, and how ties are broken. Its cost is compared with a separate model's search of every plan, for fleets of up to 12 lines with all four kinds of specification, blanks, and leases that end on any day. The matching is also compared with a plain min-cost flow, for up to 39 machines, on what it saves and how few it ships.
- That no other plan that meets the needs costs less. The model tries every way to keep machines for up to three needs and 9 lines, also with amounts that make many ties. The solver for needs is compared with a plain min-cost flow, and with the matching on 100,000 lines.
- That a retired lease's machines go back on their own lines, as many as `--keep` and the needs allow, and that the rest of the plan is the cheapest. These are compared with the model's search, for up to 12 lines, or 9 with needs, also with many ties.
- That retiring changes nothing in `stand-ins`, and that for the same plan it changes no price in `compare` but that of renting. If it changes the plan, a lost line may be quoted with another substitute, or with none.
- That needs are refused for too few machines just when they can't all be met, and the group and the numbers that are named. These are compared with the model too.
- The order of the kept machines, and which need `compare` names for a line.
- The costs that are only counted when choosing, the amounts and order of the quotes, and which machine `compare` names for a line. They're compared with worked examples and the same model. Once every lease has ended, each substitute's price is also compared with what it adds to a whole plan.
- That `quote_lines` doesn't panic on a bad plan. It's tried on each single change to the model's cheapest plans, including a wrong length and a machine that doesn't exist.
- Which reason is given for a machine that may not close a line.
- Which texts count as two spellings of one serial, lease or word, and which have nothing visible.
- Which two lines are named for a lease that's spelled in two ways.
- That a `same` word matches alike from a file and from code, on a line, a machine or a need.
- Reading the command line and the files, and printing the results. The model's fleets are run from the files to the JSON, and the text is compared with the demo's. The `(broken)` marks are read back from the text for the model's fleets. Needs are run from their file, and `--retire` from the command line, in worked examples.

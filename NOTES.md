# Notes

## Rules that must always hold
1. No machine closes more than one lease line. So a serial has just one spelling.
2. A substitute is known to meet or exceed every specification that its line names, and no machine goes back on a line that it's known to fall short of. So a ranked list has no word twice, in any spelling.
3. Each line ends up returned, bought out or still rented, and in only one of those states.
4. No line stays rented if we've shipped its machine, if the lessor's terms say that it has to close, or if its lease is retired, however its row spells the name. So a lease has just one spelling.
5. We never ship a machine that someone is using, or any damage or substitute that the lessor refuses.
6. We never end up with fewer working machines than we need. Every need has its full count of suitable, working machines, none shipped and none counted twice.
7. A machine that's needed beyond its lease is bought out, or the papers say to buy it.
8. A broken machine is never passed off as a sound one. The packing list says of just the broken machines that they're broken, and none stands in without listed damage.
9. The papers agree: the packing list has just the machines of the returned lines, with their damage, each line is billed as the terms say, the amount due is the sum of the lines' charges, and the new rent is that of the lines still rented.
10. No other plan that meets the needs, keeps the other rules and sends back as many retired machines on their own lines costs us less.
11. A plan that breaks a rule is refused, whether it's being quoted or settled.
12. Records that are read from files give the same answers as the same records built in code.

## Other rules

### Plans
- Lines close one by one, under one set of terms. There's no minimum or fee for a whole lease.
- An unneeded machine stays if it's cheaper to rent to the end, or to buy, unless its lease is retired.
- Renting a line wins a tie with buying it, and no machine is shipped for no saving: of the cheapest plans, one that ships the fewest is chosen.
- A retired lease's machine that the lessor won't take on its own line may still stand in for a lost one.
- `--keep` counts machines on the day of the settlement, however soon their leases end. Only a need looks further.
- Needs that can't be met are bad input even for `stand-ins`. If several separate groups of them fall short, one group is named.
- A file of needs with no rows still counts as given, so the papers have their parts for needs.

### Prices
- Rent is due each month on the day that the lease ends, or on the last day of a shorter month. What's due on the day of the settlement counts as paid, and nothing is prorated.
- A share of the rent is rounded to the cent for each line, with a half going up. There's no tax, and later payments aren't discounted.
- A line whose lease has ended has no closing fee.
- A line that stays rented is expected to cost its residual at the end if its machine is lost, or the lessor would refuse it. The plan doesn't count on sending a substitute then.
- Damage is charged each time that it's listed. A kind that's both priced and refused is refused.
- `compare` quotes a lost line that isn't returned with the cheapest substitute that the plan leaves, even if that machine is needed, or is quoted for another line.

### Input
- Serials and `same` words match whatever their case, the encoding or width of their letters, the kind or number of spaces in a gap, and any invisible characters. A dotless `ı` is an `i` in a serial or the name of a lease or a need, but not in a word.
- Terms that spell one kind of damage in two ways, such as `liquid` and `Liquid`, are refused.
- Reading a file drops the plain spaces and tabs around each cell, and refuses an empty lease name. A line that's built in code may have an empty lease name, and spaces around one make a second spelling.
- A serial, a specification or an `until` with nothing visible in its cell is blank. A `value` is blank only if it has nothing but plain spaces and tabs. A kind of `damage`, or a lease's name in a file, is blank if it has only spaces of any kind, even of zero width, but not if it has another invisible character, such as U+200E.
- The machines' columns that the terms don't name are ignored. Such a column of the needs is refused, even if all its cells are blank.
- An amount is from 0 to 10,000,000,000 with at most two decimal places, and a specification's number has at most four.

# Notes

## Open questions
- Should a line that's built in code be refused for an empty lease name, as a row of the schedule is? Rule 14 suggests so, but no ticket names that change, so it's still accepted.

## Rules that must always hold
1. No machine closes more than one lease line. So a serial has just one spelling.
2. A substitute is known to meet or exceed every specification that its line names, and no machine goes back on a line that it's known to fall short of. So a ranked list has no word twice, in any spelling.
3. Each line ends up returned, bought out or still rented, and in only one of those states.
4. We never go on paying rent for a machine that we've shipped.
5. We never ship a machine that someone is using, or end up with fewer working machines than we need.
6. The papers agree: the packing list has just the machines of the returned lines, with their damage, each line is billed as the terms say, the amount due is the sum of the lines' charges, and the new rent is that of the lines still rented.
7. No other plan that meets the needs, keeps the other rules and sends back as many retired machines on their own lines costs us less.
8. We keep the lessor's terms: we ship no damage or substitute that they refuse, and rent no line that has to close.
9. A broken machine is never passed off as an undamaged substitute.
10. A plan that breaks a rule is refused, whether it's being quoted or settled.
11. Every need has its full count of suitable, working machines, none shipped and none counted twice.
12. A machine that's needed beyond its lease is bought out, or the papers say to buy it.
13. No line of a retired lease stays rented, however its row spells the name. So a lease has just one spelling.
14. The same records give the same answers, whether they're read from files or built in code.
15. The packing list says of just the broken machines that they're broken.

## Other rules
- A substitute closes only a lost line. A line whose own machine is on hand, even ruined, is returned with that machine or not at all.
- A leased substitute has its own line bought out, since nobody can give away what they only rent.
- Lines close one by one, under one set of terms. There's no minimum or fee for a whole lease, even a retired one.
- An unneeded machine stays if it's cheaper to rent to the end, or to buy, unless its lease is retired.
- A retired lease's spare or broken machine goes back on its own line if the lessor takes it there, whatever that costs.
- `--keep` and the needs outrank sending a retired spare back. It stays only where no other machine could make them up, and its line is then bought out. If there's a choice of which stay, the cheapest plan decides.
- A retired lease's machine that the lessor won't take on its own line is bought out, and may still stand in for a lost one.
- A caller's plan may close a retired line in any way that the other rules allow.
- A lease to retire is named exactly as on the schedule, so `sales` doesn't retire `Sales`, and is refused.
- Plain spaces and tabs around a CSV cell aren't part of it, so they make no second spelling of a lease. In a name that's built in code, they do.
- The plan doesn't count on sending a substitute when a lease ends.
- Rent is due each month on the day that the lease ends, or on the last day of a shorter month. What's due on the day of the settlement counts as paid, and nothing is prorated.
- A share of the rent is rounded to the cent for each line, with a half going up. There's no tax, and later payments aren't discounted.
- A line whose lease has ended is returned or bought out, with no closing fee.
- `--keep` counts machines on the day of the settlement, however soon their leases end. Only a need looks further.
- Needs that can't be met are bad input for every command, even `stand-ins`. If several separate groups of them fall short, one group is named.
- A column of the needs that the terms don't list is refused, even if all its cells are blank.
- A file of needs with no rows still counts as given, so the papers have their parts for needs.
- A line that stays rented is expected to cost its residual at the end if its machine is lost, or the lessor would refuse it.
- Damage is charged each time that it's listed. A kind that's both priced and refused is refused. Terms that spell one kind in two ways, such as `liquid` and `Liquid`, aren't accepted.
- Renting a line wins a tie with buying it, and no machine is shipped for no saving: of the cheapest plans, one that ships the fewest is chosen.
- `compare` quotes a lost line that isn't returned with the cheapest substitute that the plan leaves, even if that machine is needed, or is quoted for another line.
- `compare` prices a retired line's machine as a substitute just as `stand-ins` does, which takes no account of retiring. The plan itself counts that line's buyout as paid anyway.
- Serials, and `same` specifications from files or from code, match whatever their case, the encoding or width of their letters, the kind or number of spaces in a gap, and any invisible characters. A cell with nothing visible is blank, but such a `same` word that's built in code is refused. Other words have to be as the terms spell them.
- A repeated serial is refused. So is a leased machine that's on no line, or an owned one that's on a line, since a mistyped serial would otherwise pass as a loss.
- A specification or a kind of damage that the terms don't list is refused. The machines' other columns are ignored.
- An amount is from 0 to 10,000,000,000 with at most two decimal places, and a specification's number has at most four.

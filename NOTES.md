# Notes

## Open questions
SPEC.md is a brief, so these were decided here. The owner may want them otherwise.

- **May a machine stand in for one that isn't lost?** Not here. A line whose own machine is on hand is returned with that machine or not at all.
- **May a leased machine stand in?** If the terms say so, and then its own line is bought out, since nobody can give away what they only rent.
- **Is a lease closed whole?** No, each line is closed by itself, and one set of terms covers every lease. A lessor's minimum or fee for a whole lease isn't modelled.
- **Must every unneeded machine go back?** No. One that's cheaper to rent to the end, or to buy, stays.

## Rules that must always hold
1. No machine closes more than one lease line.
2. A substitute meets or exceeds the original in every specification that the lease names.
3. Each line ends up returned, bought out or still rented, and in only one of those states.
4. We never go on paying rent for a machine that we've shipped.
5. We never ship a machine that someone is using, or end up with fewer working machines than we need.
6. The papers agree: the packing list has just the machines of the returned lines, the amount due is the sum of the lines' charges, and the new rent is that of the lines still rented.
7. No other plan that keeps these rules costs us less.

# Reviews

## 2027-01-08, at 16cad64
Two bugs were found. The program wasn't changed.

### What was tried
- 24,000 random fleets of up to 8 lines, run through the built command against an exact search that was written for this review. They mixed `--keep`, needs, `--retire`, ties, blanks, ended leases and month ends. All agreed on the retired machines sent back, the cost, the number shipped and whether the needs could be met.
- About 90 odd inputs: files that were empty, cut short, doubled, piped or linked, repeated columns and keys, stray quotes, extreme amounts and dates, and lease names with commas or control characters. None panicked.
- About 35 fleets of 2,000 to 100,000 lines, with up to 5,000 needs and 5,000 retired leases.
- The library from another project, mixing records that are read with records that are built in code.

### Bug 1: a word that's spelled the same in a file and in code doesn't match
**Input.** Take the demo, with its keyboards written `US` and `UK` in both CSV files. Read the terms and the schedule with the library. Give the machines in code, with the very same words, as a caller with an inventory database would:

```stet
var machines = handback.read_machines(on_hand, lessor.specs)
for edit machine in machines {
  machine.specs["keyboard"] = :word(if "{machine.serial}" == "OLD2" { "UK" } else { "US" })
}

papers = handback.settle_cheapest(Fleet.new(lessor, lines, machines, day))  // on 2027-01-15
```

**The right answer** is the demo's, which the command gives for those files: five machines go back, 5,308.50 is due and the rent is 32.50. A `US` keyboard equals a `US` keyboard. README.md offers both ways to give records, and asks for special care only with serials.

**The program** ships nothing, with 6,118.40 due and a rent of 130.00, and gives no warning. `quote_machines` says that S2's keyboard doesn't meet its own lease.

Needs do the same, and README.md's example does mix those. With both files read, a `Need` built in code for one machine with the keyboard `:word("US")` is refused with "office takes 1 machine and only 0 suit", though six working machines have `US`.

### Bug 2: a large, varied fleet takes minutes without needs, and seconds with one
**Input.** This makes 100,000 lines in 1,000 batches, with four specifications, a tenth lost, and machines that differ a little from their batches. Run it from the project's top:

```python
import json, random
r = random.Random(1)
terms = json.load(open("demo/terms.json"))
terms["specs"] = {"cpu": "at_least", "ram": "at_least", "disk": "at_least", "grams": "at_most"}
json.dump(terms, open("tmp/terms.json", "w"))
s, m = open("tmp/schedule.csv", "w"), open("tmp/machines.csv", "w")
s.write("lease,serial,rent,ends,residual,cpu,ram,disk,grams\n")
m.write("serial,ownership,status,damage,value,cpu,ram,disk,grams\n")
def model(): return r.randint(1, 30), r.choice([8, 16, 24, 32, 64]), 128 << r.randrange(4), r.randint(100, 250) * 10
for b in range(1000):
    cpu, ram, disk, g = model()
    price = f"{r.randint(20, 90)},{r.randint(2027, 2029)}-{r.randint(2, 12):02}-01,{r.randint(100, 900)}"
    for i in range(b * 100, b * 100 + 100):
        s.write(f"B{b},S{i},{price},{cpu},{ram},{disk},{g}\n")
        own = cpu + r.randint(0, 2), ram * r.choice([1, 1, 2]), disk * r.choice([1, 1, 2]), g - 10 * r.randint(0, 9)
        if i % 10: m.write(f"S{i},leased,{r.choice(['spare', 'spare', 'in_use'])},,{r.randint(0, 400)},%d,%d,%d,%d\n" % own)
        elif i % 20: m.write(f"O{i},owned,spare,,{r.randint(0, 400)},%d,%d,%d,%d\n" % model())
```

```sh
tmp/handback settle --json --terms tmp/terms.json --schedule tmp/schedule.csv --machines tmp/machines.csv --on 2027-01-15
```

**The right answer** comes in seconds. README.md gives 20 for a fleet of that description. With a `--needs` file whose only row is `any,1,`, the same command takes 15 seconds.

**The program** takes 157 seconds, for the same amount due (53,486,656.60), the same rent and the same number of machines shipped (62,063).

### For the owner to decide
These follow README.md or NOTES.md, but could hurt a user. Each was seen on the demo, on 2027-01-15.
1. **A lease name that only looks the same escapes `--retire`.** With a no-break or zero-width space after `Sales` on S1's row, `--retire Sales` exits with 0 and leaves S1 rented at 32.50. With the no-break space, the papers list two leases that both read "Sales". An accent that's encoded in two ways does it too. Serials and needs' names are protected from this. Should such a schedule be refused?
2. **A retired spare can stay without a word.** `--retire Sales --keep 6` buys out S3 for 573.25 and keeps it, so an unsupported laptop counts toward `--keep`. Nothing says that it should have gone back. This is NOTES.md's first question.
3. **`compare` can make the plan look wrong.** Put OLD1 in use, give D1 16 GB, make a buyout 100% with a fee of 400, and retire Design. S4 is rightly returned with D1, which adds 235.50, but `compare` shows 635.50 to return it and 552.50 to keep renting. This is NOTES.md's second question.
4. **A list of machines that's missing rows passes as a list of losses.** Cut off before D1's row, it's settled with 6,564.40 due. The lines are marked "(lost)", but no total of lost machines is shown, which would make the slip plain in a long settlement.
5. **A broken machine with no damage listed goes back as if it were sound.** With D1 `broken`, the packing list shows no damage and it's billed 651.40, as before. The lessor may well bill more, or refuse it.
6. **`--keep` can be met by machines that are about to leave.** On 2027-09-30, `--keep 7` is met with S1, S2 and S3 still rented, though their lease ends the next day. The papers don't say so.

## 2027-01-08, at 7d3f1e6
Three more bugs were found. The program wasn't changed, and is the one that the review above tried, so that review's bugs and points still stand.

### What was tried
- 6,000 random fleets of 20 to 120 lines, with up to 12 needs, `--keep`, `--retire` and ties, against a min-cost flow that was written for this review. All agreed on the cost, the number shipped and the shortage that's named. So did the text of `settle` with its JSON, and the prices of `compare` and `stand-ins` with the formulas that the tests use. Bug 3 is in one of those formulas.
- About 110 odd inputs, mostly as a spreadsheet saves them: byte order marks, line endings, encodings, blank rows and columns, and forms of numbers and dates. Also mistakes nested in the terms, specifications named like other columns, and repeated options. None panicked.
- About 25 fleets of 5,000 to 100,000 lines: with long ranked lists, half of the machines lost, every price tied, or no two lines alike under needs.
- The library from another project: 120 changes to a plan's `kept`, needs and retired leases given in either order and then replaced, an empty fleet, and the largest amounts over the longest lease. Nothing was wrong.

### Bug 3: `stand-ins` leaves out the buyout of a machine whose lease has ended, and so ranks it first
**Input.** In the demo's machines, make S2 an `i7` with 32 GB, and add the row `OLD3,owned,spare,,100,i7,32,1.8,us`. Run `stand-ins D4` on 2027-10-01, the day that S2's lease ends.

**The right answer** has OLD3 first, at 473.20, and then S2 at 633.20. S2 goes back on its own line for 0.00 that day, and sending it for D4 means buying it for 260.00. README.md says of a leased substitute's buyout that "what that adds is counted in the cost of standing in", and excepts only a retired line.

**The program** counts nothing for that buyout, though the row names it:

```text
Machine  May stand in                                 Cost
S2       yes, if its own line is bought out         373.20
OLD3     yes                                        473.20
```

So S2 looks 100.00 cheaper, and is 160.00 dearer. A caller's plan that sends S2 has 2,974.40 due, against 2,714.40 with OLD3, which is worth 100. One day earlier the order is right, with S2 at 714.75 and OLD3 at 508.00. `quote_machines` gives the same prices, and the tests' model expects them. `settle` rightly picks OLD3.

### Bug 4: a long ranked list turns seconds into minutes
**Input.** This makes 100,000 lines in 1,000 batches of like machines, with two specifications and a tenth lost. The terms rank 1,000 processors, as a lessor's table of benchmarks would. Run it from the project's top, and then run bug 2's command, without `--json`:

```python
import json, random
r = random.Random(1)
cpus = [f"Core i7-{1000 + i}U" for i in range(1000)]
terms = json.load(open("demo/terms.json"))
terms["specs"] = {"cpu": {"ranked": cpus}, "ram": "at_least"}
json.dump(terms, open("tmp/terms.json", "w"))
s, m = open("tmp/schedule.csv", "w"), open("tmp/machines.csv", "w")
s.write("lease,serial,rent,ends,residual,cpu,ram\n")
m.write("serial,ownership,status,damage,value,cpu,ram\n")
for b in range(1000):
    model = f"{r.choice(cpus)},{r.choice([8, 16, 32, 64])}"
    for i in range(b * 100, b * 100 + 100):
        s.write(f"B{b},S{i},50,2028-06-01,500,{model}\n")
        if i % 10: m.write(f"S{i},leased,spare,,,{model}\n")
```

**The right answer** comes in seconds. README.md gives 8 for that many batches, and names no cost for a list's length. With each processor written as its place in the list, and compared by `"at_least"`, the same papers come in 4 seconds.

**The program** takes 168 seconds, or 47 with 300 processors. In 100 batches, where README.md gives about a second, it takes 23 with 1,000 processors and 73 with 3,000.

### Bug 5: some cells with nothing visible are refused
**Input.** In the demo's machines, put just a no-break space (U+00A0) in D1's `value`, as a table that's pasted from a web page has. Or put just a left-to-right mark (U+200E) or a soft hyphen (U+00AD) in its `damage`. Run `settle` on 2027-01-15.

**The right answer** is the demo's, with 5,308.50 due. NOTES.md says "A cell with nothing visible is blank", and a no-break space is taken so under `damage` and `ram_gb`.

**The program** exits with 1. It says "value: must be a number with at most 2 decimal places, on line 5", or "D1: the terms don't list the damage" and then the character, of a cell that looks empty. This is minor, since no wrong papers are printed.

### For the owner to decide
Each could hurt a user, and was seen on the demo, on 2027-01-15. The numbers go on from the list above.

7. **A second `--needs` silently replaces the first.** With the demo's needs and then a file whose only row is `office,1,`, the command exits with 0 and ships D1 and D2, which design needs. Since `--retire` adds up, a user may expect one file for each team to add up too. Should it be refused?
8. **Any listed damage lets a broken machine stand in.** With OLD1 `broken` and only its `scratches` listed, it closes S4 with 0.00 charged for damage, and nothing on the packing list says that it doesn't work. Rule 9 holds, but the lessor is still sent a dead laptop that looks sound.
9. **"To buy at lease ends" isn't all that will have to be bought.** With the demo's needs and a buyout at 100%, D3, which the lessor refuses, and D4, which is lost, stay rented. The plan counts their residuals of 1,080.00, but the papers never show them, and say that 260.00 is to buy. Someone who budgets by that figure is short.
10. **A mistyped year passes as a lease that has ended.** With D1's `ends` as 2018-07-01, while the rest of Design ends in 2028, D1 is bought out with no rent or fee and is shipped for D4. 4,353.90 is due in place of 5,308.50, and the papers don't mark the line as ended. Should they, or should one lease's lines have to end together?
11. **A placeholder in a `same` column counts as a known word.** With `?` as the keyboard of both line S4 and OLD2, `stand-ins S4` says yes to OLD2. With `n/a` as D1's keyboard, D1 can't go back on its own line, and 6,186.70 is due. The other kinds of specification refuse a word that they don't know.

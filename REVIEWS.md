# Reviews

## 2027-01-08, at 16cad64
Two bugs were found. The program wasn't changed.

### What was tried
- 24,000 random fleets of up to 8 lines, run through the built command against an exact search that was written for this review. They mixed `--keep`, needs, `--retire`, ties, blanks, ended leases and month ends. All agreed on the retired machines sent back, the cost, the number shipped and whether the needs could be met.
- About 90 odd inputs: files that were empty, cut short, doubled, piped or linked, repeated columns and keys, stray quotes, extreme amounts and dates, and lease names with commas or control characters. None panicked.
- About 35 fleets of 2,000 to 100,000 lines, with up to 5,000 needs and 5,000 retired leases.
- The library from another project, mixing records that are read with records that are built in code.

### Bug 1: a word that's spelled the same in a file and in code doesn't match
**Input.** Take the demo, with its keyboards written `US` and `UK` in both CSV files. Read the terms and the schedule with the library. Give the machines in code, with the very same words, as a caller with an inventory database would:

```stet
var machines = handback.read_machines(on_hand, lessor.specs)
for edit machine in machines {
  machine.specs["keyboard"] = :word(if "{machine.serial}" == "OLD2" { "UK" } else { "US" })
}

papers = handback.settle_cheapest(Fleet.new(lessor, lines, machines, day))  // on 2027-01-15
```

**The right answer** is the demo's, which the command gives for those files: five machines go back, 5,308.50 is due and the rent is 32.50. A `US` keyboard equals a `US` keyboard. README.md offers both ways to give records, and asks for special care only with serials.

**The program** ships nothing, with 6,118.40 due and a rent of 130.00, and gives no warning. `quote_machines` says that S2's keyboard doesn't meet its own lease.

Needs do the same, and README.md's example does mix those. With both files read, a `Need` built in code for one machine with the keyboard `:word("US")` is refused with "office takes 1 machine and only 0 suit", though six working machines have `US`.

### Bug 2: a large, varied fleet takes minutes without needs, and seconds with one
**Input.** This makes 100,000 lines in 1,000 batches, with four specifications, a tenth lost, and machines that differ a little from their batches. Run it from the project's top:

```python
import json, random
r = random.Random(1)
terms = json.load(open("demo/terms.json"))
terms["specs"] = {"cpu": "at_least", "ram": "at_least", "disk": "at_least", "grams": "at_most"}
json.dump(terms, open("tmp/terms.json", "w"))
s, m = open("tmp/schedule.csv", "w"), open("tmp/machines.csv", "w")
s.write("lease,serial,rent,ends,residual,cpu,ram,disk,grams\n")
m.write("serial,ownership,status,damage,value,cpu,ram,disk,grams\n")
def model(): return r.randint(1, 30), r.choice([8, 16, 24, 32, 64]), 128 << r.randrange(4), r.randint(100, 250) * 10
for b in range(1000):
    cpu, ram, disk, g = model()
    price = f"{r.randint(20, 90)},{r.randint(2027, 2029)}-{r.randint(2, 12):02}-01,{r.randint(100, 900)}"
    for i in range(b * 100, b * 100 + 100):
        s.write(f"B{b},S{i},{price},{cpu},{ram},{disk},{g}\n")
        own = cpu + r.randint(0, 2), ram * r.choice([1, 1, 2]), disk * r.choice([1, 1, 2]), g - 10 * r.randint(0, 9)
        if i % 10: m.write(f"S{i},leased,{r.choice(['spare', 'spare', 'in_use'])},,{r.randint(0, 400)},%d,%d,%d,%d\n" % own)
        elif i % 20: m.write(f"O{i},owned,spare,,{r.randint(0, 400)},%d,%d,%d,%d\n" % model())
```

```sh
tmp/handback settle --json --terms tmp/terms.json --schedule tmp/schedule.csv --machines tmp/machines.csv --on 2027-01-15
```

**The right answer** comes in seconds. README.md gives 20 for a fleet of that description. With a `--needs` file whose only row is `any,1,`, the same command takes 15 seconds.

**The program** takes 157 seconds, for the same amount due (53,486,656.60), the same rent and the same number of machines shipped (62,063).

### For the owner to decide
These follow README.md or NOTES.md, but could hurt a user. Each was seen on the demo, on 2027-01-15.
1. **A lease name that only looks the same escapes `--retire`.** With a no-break or zero-width space after `Sales` on S1's row, `--retire Sales` exits with 0 and leaves S1 rented at 32.50. With the no-break space, the papers list two leases that both read "Sales". An accent that's encoded in two ways does it too. Serials and needs' names are protected from this. Should such a schedule be refused?
2. **A retired spare can stay without a word.** `--retire Sales --keep 6` buys out S3 for 573.25 and keeps it, so an unsupported laptop counts toward `--keep`. Nothing says that it should have gone back. This is NOTES.md's first question.
3. **`compare` can make the plan look wrong.** Put OLD1 in use, give D1 16 GB, make a buyout 100% with a fee of 400, and retire Design. S4 is rightly returned with D1, which adds 235.50, but `compare` shows 635.50 to return it and 552.50 to keep renting. This is NOTES.md's second question.
4. **A list of machines that's missing rows passes as a list of losses.** Cut off before D1's row, it's settled with 6,564.40 due. The lines are marked "(lost)", but no total of lost machines is shown, which would make the slip plain in a long settlement.
5. **A broken machine with no damage listed goes back as if it were sound.** With D1 `broken`, the packing list shows no damage and it's billed 651.40, as before. The lessor may well bill more, or refuse it.
6. **`--keep` can be met by machines that are about to leave.** On 2027-09-30, `--keep 7` is met with S1, S2 and S3 still rented, though their lease ends the next day. The papers don't say so.

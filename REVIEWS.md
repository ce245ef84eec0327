# Reviews
Since these reviews, the three bugs have been fixed, and so have two gaps: the least error winning however many fills it takes, and the refused two-fold series. The other gaps stay, and README.md gives them under "Limits".

## 2027-01-09, of 8b12dca
I ran the built program on about 600 generated jobs, with 14 kinds of pipette and tubes from 200 µL to 1 L, and followed the steps and the mixing lines with the pipettes' errors at their extremes. No printed plan broke a rule of SPEC.md. I compared its refusals and its ways of measuring a volume with searches of my own, and changed one thing in a job at a time. For 150 jobs, the stock that a refusal asked for was enough, a microliter less wasn't, and `mix_times` changed only the mixing lines. I also tried odd units, names and numbers, JSON that's cut short or repeated, links, a full disk, piping it into itself, and up to 1,536 targets.

### Bugs
**1. Some logarithms are diluted as plain amounts, and the result is called exact.**

    {"stock": {"concentration": "8 Lg CFU/mL", "volume_ul": 1000, "remainder_ul": 5},
     "tube": {"capacity_ul": 1500, "remainder_ul": 20},
     "pipettes": [{"name": "P20", "min_ul": 2, "max_ul": 20}, {"name": "P200", "min_ul": 20, "max_ul": 200}],
     "targets": [{"name": "t", "concentration": "6 Lg CFU/mL", "volume_ul": 100, "tolerance_percent": 1}]}

- Right answer: exit 2. README.md says that logarithms are refused, and `lg CFU/mL` and `Log CFU/mL` both are.
- It exits with 0, and makes `120 µL of 6 Lg CFU/mL (exact)` from 90 µL of stock and 30 of diluent. That's 3 in 4 where 1 in 100 is meant, so it's 75 times too strong. `LG CFU/mL`, `Ln CFU/mL` and `pH units` do the same.

**2. A volume is measured in hundreds of fills where six would do.**

    {"stock": {"concentration": "10 mM", "volume_ul": 50, "remainder_ul": 5},
     "tube": {"capacity_ul": 15000, "remainder_ul": 20},
     "pipettes": [{"name": "P20", "min_ul": 2, "max_ul": 20},
                  {"name": "S10", "min_ul": 1000, "max_ul": 10000, "step_ul": 100}],
     "targets": [{"name": "t", "concentration": "2 uM", "volume_ul": 9980, "tolerance_percent": 0}]}

- Right answer: the 9,998 µL of diluent takes 6 fills, which are 9,900 µL with S10 and 98 µL in five with P20. NOTES.md allows several fills of one pipette and one of a second, and says that of the ways with the least error, the one with the fewest fills is used. Here none has any error.
- It takes 451 fills: `448 × 20 µL` and `2 × 19 µL` with P20, and `1000 µL` with S10. Likewise, a P2 (1 to 2 µL) and a P1000 (200 to 1000, in fives) measure 499 µL in 151 fills, where 495 + 2 + 2 takes 3.

**3. With large tubes and pipette error, a job takes minutes.**

    import json
    pipettes = [("P20", 2, 20, 1, 0.1, 0.5), ("P200", 20, 200, 1, 0.4, 0.6), ("P1000", 100, 1000, 1, 2, 0.6),
                ("P5000", 500, 5000, 10, 10, 0.5), ("S10", 1000, 10000, 100, 50, 1)]
    fields = "name min_ul max_ul step_ul error_ul error_percent".split()
    count, volume, capacity = 384, 20_000, 50_000
    print(json.dumps({
        "stock": {"concentration": "10 mM", "volume_ul": 100_000, "remainder_ul": 5},
        "tube": {"capacity_ul": capacity, "remainder_ul": 500},
        "pipettes": [dict(zip(fields, each)) for each in pipettes],
        "targets": [{"name": f"t{at}", "concentration": f"{100_000 * 0.0003 ** (at / (count - 1)):.3f} nM",
                     "volume_ul": volume, "tolerance_percent": 10} for at in range(count)]}))

- Right answer: a plan within seconds. README.md gives about a second for 96 targets and 20 for 1,536, and only excepts pipettes that hold tens of milliliters and are set to the microliter, which these aren't.
- It took 112 s, against 0.6 s without the errors. 96 targets took 31 s, and 96 of 100 mL in 250 mL tubes took 64 s, against 0.2 s without the errors.

### Known gaps, for the owner to decide
README.md or NOTES.md names each of these, but they could hurt a user. The stock is 10 mM.
- **A mixing stroke can be too small to mix, with no warning in the steps.** With bug 2's pipettes, a 1,500 µL tube is mixed by drawing 20 µL. So is a 520 µL tube with a remainder of 500, even with a P1000 at hand. The tolerances and the "at worst" figures all suppose perfect mixing.
- **The least error wins, however many fills it takes.** With a P20 of ±0.5%, and a P200 and a P1000 of ±0.6%, 10 mL of 20 uM within 5% takes 503 fills of diluent with the P20. The P1000 would do it in 11, well within the tolerance. Leaving out just the P20's error has the same effect.
- **A job can be refused for too little stock when there's enough.** Take pipettes of 200 to 1000 µL in fives, 500 to 5000 in tens and 1000 to 10000 in hundreds, no remainders, and 300 µL of stock. Ask for exactly 200 µL of 891 uM, 100 µL of 2.4 nM and 100 µL of 139 nM. With 2 mL tubes, it uses 205 µL. With 20 mL tubes, where that plan would still do, it refuses and asks for 470 µL.
- **A plan that only just meets its tolerance can be missed.** With the pipettes of examples/errors.json, and 1,500 µL tubes with no remainder, 750 µL of 1.2 uM within 3.88% is refused. Yet 17 µL of stock with 1,411 of diluent, and then 14 of that with 1,376, is 3.8774% off at worst. With a tolerance a tenth wider than my own plan needed, it refused none of about 1,500 jobs.

## 2027-01-09, second review, of 77aab24
**I found no new bug.** The code hasn't changed, so the three above are still open. I looked where that review didn't:
- **Related jobs.** I ran 2,900 generated jobs, and changed those that got a plan in ways that should do no harm: a wider tolerance, less volume, a larger tube, another pipette, less error, another order, or a pipette that errs among exact ones. None of those changes lost the plan, though seven made it take 1.3 to 2.3 times the stock. No job was refused, or took more stock, when its targets were asked for together and not one at a time.
- **Plates.** In 700 serial dilutions with replicates, each refusal named just the targets that it also refuses alone, and a tighter tolerance never saved stock.
- **Cramped benches.** I ran 12,000 jobs of one target, with fixed-volume pipettes, coarse dials and tubes from 50 µL, and gave each refusal to a search of my own. See the first gap below.
- **Time.** I tried 384 exact targets, eight pipettes, 25 and 50 mL pipettes set to the microliter, 14 powers of ten in one job, and a dilution of 1 in 10^400. None took over 11 s. 6,144 targets took 93 s, with other jobs running.
- **The surroundings.** I tried a byte order mark, CRLF, UTF-16, an empty environment, another dilution.py in the current folder and on PYTHONPATH, closed standard streams, a missing dilute.foreign, and eight runs at once. Each worked, or failed with the right exit code.

### Known gaps, for the owner to decide
README.md says that the search can miss the best plan, or every plan. These cases of that could hurt a user. The stock is 10 mM.

**1. A plain two-fold series is refused if its concentration is rounded.**

    {"stock": {"concentration": "10 mM", "volume_ul": 1000, "remainder_ul": 5},
     "tube": {"capacity_ul": 200, "remainder_ul": 20},
     "pipettes": [{"name": "F100", "min_ul": 100, "max_ul": 100}],
     "targets": [{"name": "t0", "concentration": "39.1 uM", "volume_ul": 150, "tolerance_percent": 20}]}

- Eight steps of 100 µL into 100 µL give 39.0625 uM, which is 0.1% low. The old checker passes that plan, and the program prints it if the target is written as `39.0625 uM`, even with no tolerance.
- It exits with 1, says that it "found no way to make t0", and suggests a wider tolerance.
- Two steps can be missed, too. With fixed pipettes of 50 and 100 µL, and 500 µL tubes with a remainder of 20, 400 µL of 1.7 mM within 1% is refused. Yet 100 µL of stock with 250 of diluent, and then 300 of that with 200, is 0.84% high.
- My search found a plan for 364 of the 3,114 cramped jobs that were refused. 269 of those had only fixed-volume pipettes, and 64 had only a dial that goes in fives.

**2. Ordinary pipettes can miss an exact target.** With the pipettes and tubes of examples/assay.json, and 1,000 µL of stock, exactly 1,406 µL of 142.9 uM is refused. Yet the old checker passes 150 µL of stock with 1,350 of diluent, then 1,429 of that with 71, and then 216 of that with 1,224. This seems rare. With those pipettes and tubes, none of 565 exact targets of up to three digits was refused.

**3. Too little stock can be wrongly reported with a tolerance, too.** The review above saw it only with none. Take the pipettes of examples/errors.json, 100 µL tubes with a remainder of 5, and 12 µL of stock with a remainder of 5. For 85 µL of 600 nM within 10%, it refuses and asks for 15 µL. Yet 6 µL of stock with 91 of diluent, then 13 with 80, 18 with 79, 19 with 80 and 19 with 79, is 9.923% off at worst if the P20 measures all but the 91. 12 µL is enough for that.

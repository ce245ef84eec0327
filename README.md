# Shared Dilution Steps

`dilute` plans how to make many weak solutions, called *targets*, from one expensive stock. It searches for a tree of intermediate tubes that the targets can share, using the least stock and then the fewest tubes, and prints the pipetting steps. It also asks an old Python module for a separate chain to each target, replays both plans through that module's checker, and compares them.

No old module came with the specification, so legacy/dilution.py is a stand-in. To use the real one, list it in requirements.txt and adapt src/old_module.py, which is all that calls it.

## Running it
You describe the job in JSON. This one is examples/assay.json:

```json
{
  "stock": {"concentration": "10 mM", "volume_ul": 50, "remainder_ul": 5},
  "tube": {"capacity_ul": 1500, "remainder_ul": 20},
  "pipettes": [
    {"name": "P20", "min_ul": 2, "max_ul": 20},
    {"name": "P200", "min_ul": 20, "max_ul": 200},
    {"name": "P1000", "min_ul": 100, "max_ul": 1000, "step_ul": 2}
  ],
  "targets": [
    {"name": "high", "concentration": "1 uM", "volume_ul": 200, "tolerance_percent": 1},
    {"name": "middle", "concentration": "300 nM", "volume_ul": 200, "tolerance_percent": 1},
    {"name": "low", "concentration": "75 nM", "volume_ul": 200, "tolerance_percent": 2}
  ]
}
```

Build the program, and give it the job as a file or on standard input. Building takes Python 3.11 or later and a C compiler, and the folder dilute.foreign has to stay beside the program.

    stet build -o tmp/dilute
    tmp/dilute examples/assay.json

```text
Use a new tube for each step, and mix it well before you go on.

1. Make tube 1: 720 µL of stock diluted 1 in 360
    Add 718 µL of diluent with P1000.
    Add 2 µL of stock with P20.
2. Make target high: 250 µL of 1 uM (exact)
    Add 121 µL of diluent with P200.
    Add 120 µL of diluent with P200.
    Add 9 µL of tube 1 with P20.
3. Make target middle: 278 µL of 300 nM (0.08% low)
    Add 138 µL of diluent with P200.
    Add 137 µL of diluent with P200.
    Add 3 µL of tube 1 with P20.
4. Make target low: 741 µL of 75 nM (0.035% low)
    Add 736 µL of diluent with P1000.
    Add 3 µL of diluent with P20.
    Add 2 µL of tube 1 with P20.

Plan             Stock  Tubes  Old checker
Shared tree       2 µL      4  passed
Separate chains   7 µL      7  passed

The steps above are the shared tree's.
```

| Exit code | Meaning |
|-|-|
| 0 | The steps were printed. |
| 1 | No plan was found, or there's too little stock for it. |
| 2 | The job or the command line is wrong, the file can't be read, or dilute.foreign is missing. |
| 3 | The output couldn't be written. |
| 4 | The old module raised an error, or its checker rejected the plan. |
| 101 | There's a bug, or the old module quit, crashed or gave an answer of the wrong type. No steps were printed. |

## Writing a job
| Part | Fields |
|-|-|
| `stock` | `concentration`, `volume_ul`, and `remainder_ul`, which can't be drawn |
| `tube` | `capacity_ul` and `remainder_ul`, for every intermediate and target, and `mix_times` if the steps should say how to mix |
| each of `pipettes` | `name`, `min_ul`, `max_ul`, `step_ul` if its dial doesn't have every microliter, and `error_ul` and `error_percent` if it isn't exact |
| each of `targets` | `name`, `concentration`, `volume_ul` and `tolerance_percent` |

- Volumes are whole microliters. A target's volume comes on top of the tube's remainder.
- A tolerance is a percentage of the target's concentration, with up to four decimal places, and may be 0. The plan may use all of it to save stock, so give your pipettes' errors too.
- A concentration is a decimal, a space and a unit, such as `"2.5 nM"`. The units from M to fM convert to each other, and so do g/L, mg/mL, ng/µl and any other grams per liter with the prefixes m, µ, n, p or f. Any other unit works if the stock has the same one.
- Some logarithms are refused, so write `6 log10 CFU/mL` out as `1000000 CFU/mL`. Taking a word to be a run of letters, a unit is refused if:
  - it has the word `lg` or `ln`, or a word that begins with `log`, in capitals or not.
  - it begins with `lg` in capitals or not, or has a word that begins with `lg` in lower case.
  - it begins with the word `pH`, `PH`, `ph` or `dB`, with nothing before it.
- **Any other logarithm, such as `Ct`, `[pH]` or `dBm`, is taken as linear,** and gets steps that are wrong for it.

NOTES.md has the finer rules, such as the other reasons that a job is refused.

### Pipettes that err
Each fill, of diluent too, may be off by `error_ul` plus `error_percent` of its setting. Both have up to four decimal places, and are 0 if left out. Neither may be negative, and the error at `min_ul` has to be less than `min_ul`. The pipettes in examples/errors.json have errors, so `tmp/dilute examples/errors.json` prints lines like these:

```text
2. Make target high: 223 µL of 10 uM (0.3488% low, at worst 5.2705% off)
```
```text
Separate chains   6 µL      4  passed, but unsafe with pipette error
```

The volumes, the stock that's used and a target's first figure go by the settings. The second figure is **a worst case, and not an estimate,** so a target will usually be much closer. It doesn't cover poor mixing, evaporation or an error in the stock itself. The old checker knows nothing of error, so a plan that it passes may be marked as unsafe. That plan's steps are never printed.

### Mixing
If `mix_times` is a whole number from 1 to 100, each step that adds diluent ends with how to mix its tube, and nothing else in the output changes. With `"mix_times": 5` in the `tube` of examples/assay.json, the third step ends with this line:

```text
    Mix by drawing 139 µL up and down 5 times with P200.
```

The amount is half of the tube, or less if no pipette can measure that or it would reach into the remainder.

## Limits
- **The search may miss a plan,** so "found no way" doesn't mean that there's none. That's likeliest with fixed pipettes, coarse dials, tubes that are small for the pipettes, or a plan that only just meets its tolerance. Rarely, it misses an exact target with ordinary pipettes, such as 1,406 µL of 142.9 uM with the first example's pipettes and tubes.
- **Only one kind of plan is always found.** A *route* is one dilution, repeated any number of times, and then one more that makes the target. If every pipette has a fixed volume, and a tube holds at most twenty whole fills of the smallest, the search finds any target that a route can safely make.
- **It may miss the plan that takes the least stock,** and so refuse a job for too little stock when there's enough. With no tolerance it may ask for several times the least, and with a tolerance and pipette error for somewhat more. A larger tube or a wider tolerance can even make it take more.
- **A target is never drawn from,** so a series in small wells may need a chain for each target. Ten halvings with a fixed 100 µL pipette, in 200 µL wells with a remainder of 20, take 55 tubes.
- **Errors add up over the dilutions,** so a tolerance can be too tight for any plan. The pipettes of examples/errors.json can't be sure to make 30 nM from 10 mM to within 5%.
- **A plan may take a lot of pipetting,** since that doesn't count in choosing the volumes. It may fill a large tube in many transfers to save one tube. A smaller `capacity_ul` limits that.
- **A mixing stroke can be too small to mix the tube,** and the steps don't warn of it. A tube of 520 µL with a remainder of 500 is mixed by drawing 20 µL, and a gap between the pipettes can do the same. The tolerances and the "at worst" figures suppose perfect mixing.
- **Some jobs are slow.** Usually 96 targets take about a second, and 1,536 about 20 s. But 96 take about 10 s with pipette error in tubes of several liters, and 10 to 30 s with several fixed pipettes of odd sizes, such as 50, 73 and 111 µL. Pipettes that hold tens of milliliters and are set to the microliter can be slow too.

## What's proved, and what's tested
A plan is *safe* if it keeps these rules, with the pipettes' errors at their worst (src/safety_rules.stet):
- Every transfer is a whole number of microliters that its pipette can measure.
- No tube overflows, or is drawn from before it's made.
- The stock and every intermediate keep their unusable remainders.
- Every target is made, with enough volume, and its exact concentration is within its tolerance.

### Proved
The proofs are about runs that finish, and take the claims of Stet's libraries as given. They suppose that every tube is perfectly mixed, and that each pipette stays within its stated error. They're about the two plans that were found, so a better plan may exist.

- **The job is read as written.** It has just what the JSON library read from the file, molar and mass units are converted exactly, and no name is repeated among the pipettes or among the targets.
- **Only a safe plan is printed.** The safety check accepts every safe plan, and no other. If you follow one, its rules hold however the fills err.
- **The search's plan is safe,** given enough stock. If a target has a route, this is checked on every run instead.
- **No volume takes more than twice the fewest fills, plus five,** and exact pipettes take the fewest. The fewest is among the ways that fill one pipette any number of times, and a second at most once. The old chains are measured again to keep this limit, which changes neither their stock nor their count of tubes. With exact pipettes, safe chains stay safe.
- **Of the safe plans, the one with the least stock and then the fewest tubes is chosen,** and the old checker has passed it. If either plan is safe, one is chosen unless the old module fails or reports a problem.
- **A refusal is true of both plans.** One for too little stock asks for the least whole microliters that would make either safe. "Found no way" means that more stock would make neither safe.
- **A mixing stroke can be measured, and leaves the remainder** however the fills err. It's the largest such stroke up to half of the tube, with the smallest pipette that can draw it. You're told to mix without a pipette only if no amount will do.
- **The output describes the chosen plan.** The steps have just its tubes, transfers and mixing lines, in order, with exact volumes and dilutions. Each target is rightly called "exact", "low" or "high", and its figures are worked out rightly and rounded up. Each row of the comparison has its own plan's stock and tubes. If a pipette has an error, a plan that the old checker passes is marked exactly when it's unsafe.
- **Nothing else goes to standard output,** and the exit code is 0 only once the steps are written, apart from an option such as `--help`.

### Checked on every run
Each plan goes through the safety check and the old checker, which is what keeps the old builder's chains safe. The program also checks a plan that may have routes, the library's greatest common divisor, and its own indexes and arithmetic. If one of those three fails, it panics and prints no steps.

### Only tested
- It's only tested that the search finds a plan, and a good one, and that it finds every route. So are its speed, and that the same job always gets the same steps.
- Which jobs are refused is only tested, including logarithms and names that only look the same. So are the messages, the targets that they name, and a failure's exit code.
- It's only tested that a volume is measured with the least error that the limit on fills allows, and then in the fewest fills.
- It's only tested that errors of 0 change nothing, and that `mix_times` changes neither the plan nor the comparison.
- Printing the figures as percentages is only tested, and so are the comparison's wording and layout.
- All of the Python is only tested, which includes the old checker and handing it the plan.

`stet prove` checks the proofs, and `stet test --scripts` runs the tests. The scripts in test/ follow the built program's printed steps with arithmetic of their own, on varied jobs and with fills that err.

# Shared Dilution Steps

`dilute` plans how to make many weak solutions from one expensive stock. It searches for a tree of intermediate tubes that the targets can share, and prints the pipetting steps. It also asks the old Python module for a separate chain to each target, replays both plans through the old checker, and compares the stock and the tubes that they use.

No old module came with the specification, so legacy/dilution.py is a stand-in. To use the real one, list it in requirements.txt and adapt src/old_module.py, which is all that calls it.

## Running it
Building takes Python 3.11 or later and a C compiler. Keep the folder dilute.foreign beside the program.

    stet build -o tmp/dilute
    tmp/dilute examples/assay.json

```text
Use a new tube for each step, and mix it well before you go on.

1. Make tube 1: 720 µL of stock diluted 1 in 360
    Add 718 µL of diluent with P1000.
    Add 2 µL of stock with P20.
2. Make target high: 250 µL of 1 uM (exact)
    Add 121 µL of diluent with P200.
    Add 120 µL of diluent with P200.
    Add 9 µL of tube 1 with P20.
3. Make target middle: 278 µL of 300 nM (0.08% low)
    Add 138 µL of diluent with P200.
    Add 137 µL of diluent with P200.
    Add 3 µL of tube 1 with P20.
4. Make target low: 741 µL of 75 nM (0.035% low)
    Add 736 µL of diluent with P1000.
    Add 3 µL of diluent with P20.
    Add 2 µL of tube 1 with P20.

Plan             Stock  Tubes  Old checker
Shared tree       2 µL      4  passed
Separate chains   7 µL      7  passed

The steps above are the shared tree's.
```

A job of 96 targets takes about a second, and one of 1,536 about 20. "Limits" below has the exceptions.

A volume may take several fills of one pipette, and one fill of a second. Exact pipettes always take the fewest fills. But the amount of pipetting doesn't count in choosing the volumes, so a plan may fill a large tube in many transfers to save one tube. A smaller `capacity_ul` limits that.

## Allowing for the pipettes' error
Give a pipette `error_ul` and `error_percent`, and each of its fills is taken to move more or less than it's set to, by up to `error_ul` plus `error_percent` of that setting. The plan then keeps every rule however the fills err. examples/errors.json has a P20 of ±0.1 µL + 0.5%, a P200 of ±0.4 µL + 0.6% and a P1000 of ±2 µL + 0.6%, and asks for two targets within 6%.

    tmp/dilute examples/errors.json

```text
Use a new tube for each step, and mix it well before you go on.

1. Make tube 1: 1440 µL of stock diluted 1 in 360
    Add 3 × 200 µL of diluent with P200.
    Add 836 µL of diluent with P1000.
    Add 4 µL of stock with P20.
2. Make target high: 223 µL of 10 uM (0.3488% low, at worst 5.2705% off)
    Add 143 µL of diluent with P200.
    Add 4 × 20 µL of tube 1 with P20.
3. Make target low: 1224 µL of 3 uM (0.1453% low, at worst 5.3888% off)
    Add 200 µL of diluent with P200.
    Add 892 µL of diluent with P1000.
    Add 132 µL of tube 1 with P200.

Plan             Stock  Tubes  Old checker
Shared tree       4 µL      3  passed
Separate chains   6 µL      4  passed, but unsafe with pipette error

The steps above are the shared tree's.
```

**This is a worst case,** and not an estimate. It supposes that every fill, diluent too, is off by all of its error in whichever direction does most harm, in every tube that leads to a target. Real errors partly cancel, so a target will usually be much closer than its "at worst" figure. It only holds if each pipette stays within its stated error, and it doesn't cover poor mixing, evaporation or an error in the stock itself.

- The volumes, the stock that's used and the first figure for each target go by the settings. A refusal for too little stock gives what's needed at worst.
- A volume may take more fills or a second pipette to lessen its error, but at most twice the fewest fills, plus five. Within that limit it's measured with the least error, and then in the fewest fills. The limit holds even if the job then needs more stock, or is refused.
- Errors add up over the dilutions, so a tolerance can be too tight for any plan. These pipettes can't be sure to make 30 nM from 10 mM to within 5%.
- The old module knows nothing of error. A plan that its checker passes, but that error could break, is marked as above and is never printed.
- The old chains' volumes are measured in the same way as the tree's, if the chains were safe as built. So chains that need too many fills to be accurate are marked as unsafe, too.

## Saying how to mix
Give `tube` a `mix_times`, and each step that adds diluent ends with how to mix its tube. Nothing else in the output changes. With `"mix_times": 5` in examples/assay.json, the third step is:

```text
3. Make target middle: 278 µL of 300 nM (0.08% low)
    Add 138 µL of diluent with P200.
    Add 137 µL of diluent with P200.
    Add 3 µL of tube 1 with P20.
    Mix by drawing 139 µL up and down 5 times with P200.
```

The amount is half of the tube's volume, rounded down, or the largest `max_ul` if that's less. The pipette is the smallest that holds it, and the first listed on a tie. Mixing uses nothing up, and the old checker isn't told of it.

That pipette may be unable to measure the amount, or drawing it may reach into the unusable remainder, counting any error. The line then gives the most, up to half, that avoids both, with the smallest pipette that can draw it. So a P1000 that's set in twos mixes 742 µL by drawing 370, and 30 µL with a remainder of 20 is mixed by drawing 10. This can be well under half, if the tube holds little more than its remainder or there's a gap between the pipettes. If no amount will do, the line is `Mix without a pipette, since there's too little to draw.`

## The job
The job is JSON, in the named file or on standard input. examples/assay.json is a whole one.

| Part | Fields |
|-|-|
| `stock` | `concentration`, `volume_ul`, and `remainder_ul`, which can't be drawn |
| `tube` | `capacity_ul` and `remainder_ul`, for every intermediate and target, and `mix_times` if the steps should say how to mix |
| each of `pipettes` | `name`, `min_ul`, `max_ul`, `step_ul` if its dial doesn't have every microliter, and `error_ul` and `error_percent` if it isn't exact |
| each of `targets` | `name`, `concentration`, `volume_ul` and `tolerance_percent` |

- Volumes are whole microliters.
- `mix_times` is a whole number from 1 to 100.
- `error_ul` and `error_percent` have up to four decimal places, and are 0 if left out. Neither may be negative, and the error at `min_ul` has to be less than `min_ul`.
- A concentration is a decimal, a space and a unit, such as `"2.5 nM"`. The units from M to fM convert to each other, and so do g/L, mg/mL, ng/µl and any other grams per liter with the prefixes m, µ, n, p or f. Any other unit works if the stock has the same one, and is taken to be linear. An amount can't have a space in it.
- Some logarithms are refused, so write `6 log10 CFU/mL` out as `1000000 CFU/mL`. Taking a word to be a run of letters, a unit is refused if:
  - it has the word `lg` or `ln`, or a word that begins with `log`, in capitals or not.
  - it begins with `lg` in capitals or not, or has a word that begins with `lg` in lower case.
  - it begins with the word `pH`, `PH`, `ph` or `dB`, with nothing before it.
- **Any other logarithm, such as `Ct`, `[pH]` or `dBm`, is taken as linear,** and gets steps that are wrong for it.
- A tolerance is a percentage of the target's concentration, with up to four decimal places, and may be 0. The plan may use all of it to save stock, so give your pipettes' errors too.

| Exit code | Meaning |
|-|-|
| 0 | The steps were printed. |
| 1 | No plan was found, or there's too little stock for it. |
| 2 | The job or the command line is wrong, the file can't be read, or dilute.foreign is missing. |
| 3 | The output couldn't be written. |
| 4 | The old module raised an error, or its checker rejected the plan. |
| 101 | There's a bug, or the old module quit, crashed or gave an answer of the wrong type. No steps were printed. |

## How it searches
An intermediate may have one of twenty round concentrations in each power of ten (src/levels.stet), or one that leads to an exact target that those can't reach (src/bridges.stet). For a choice of these, src/layout.stet works out the tubes and their volumes. src/search.stet keeps changing the choice, looking for the least stock and then the fewest tubes.

If the pipettes have error, the choice also says how accurately each intermediate is made (src/supplies.stet). A target then takes the least solution that's safe with its source's error (src/offers.stet).

Where every pipette has a fixed volume, and a tube holds at most twenty of the smallest, it also tries every *route* to each target: one step, repeated any number of times, and then the target's own tube (src/routes.stet). So it finds any target that two tubes, or one step repeated, can safely make, with or without error and whatever else the job asks for. The tree may share a route's tubes, and a target gets tubes of its own if that's the only way, or takes less stock.

## Limits
REVIEWS.md has a job for most of these.
- **The search may miss a plan,** except for those routes, so "found no way" doesn't mean that there's none. That's likeliest with fixed pipettes and larger tubes, coarse dials, or tubes that are small for the pipettes. It can also happen if a plan only just meets its tolerance, or, rarely, for an exact target with ordinary pipettes.
- **It may miss the plan that takes the least stock,** and so refuse a job for too little stock when there's enough. With no tolerance it may ask for several times the least, and with a tolerance and pipette error for somewhat more. A larger tube or a wider tolerance can even make it take more.
- **A mixing stroke can be too small to mix the tube,** and the steps don't warn of it. The tolerances and the "at worst" figures suppose perfect mixing.
- **Some jobs are slow.** With pipette error, 96 targets take about 10 s if they need tubes of several liters. They can take 10 to 30 s with several fixed pipettes of odd sizes, such as 50, 73 and 111 µL. Pipettes that hold tens of milliliters and are set to the microliter can be slow too.

## What's proved, and what's tested
A plan is *safe* if it keeps these rules, with the pipettes' errors at their worst (src/safety_rules.stet):
- Every transfer is a whole number of microliters that its pipette can measure.
- No tube overflows, or is drawn from before it's made.
- The stock and every intermediate keep their unusable remainders.
- Every target is made, with at least its volume above the remainder.
- Every target's concentration, in exact fractions, is within its tolerance.

### Proved
The proofs are about runs that finish, and take the claims of Stet's libraries as given. They suppose that every tube is perfectly mixed, and that each pipette stays within its stated error. They're about the two plans that were found, the shared tree and the separate chains, so a better plan may exist. The chains are taken as they are once their volumes have been measured again.

**Reading the job** (src/job_file.stet)
- An accepted job has just the volumes, pipettes, errors, `mix_times` and targets that the JSON library read from the file.
- Each target's dilution is exactly its concentration over the stock's. The molar and mass units above are always converted, and rightly. Any other unit is taken to be linear, and refusing logarithms is only tested.
- No two pipettes have the same name, and no two targets. Refusing names that only look the same is only tested.

**Safety** (src/safety.stet, src/search.stet, src/real_runs.stet)
- The safety check accepts every plan that's safe, and no other.
- Any plan that the search finds is safe, given enough stock. If a target has a route, that's checked on every run instead.
- If you follow a safe plan, then however the fills err, every target has its volume and is within its tolerance, no tube overflows, and the stock and every intermediate keep their remainders.

**Fills** (src/pipetting.stet, src/remeasuring.stet, src/comparison.stet)
- No volume in the chosen plan takes more than twice the fewest fills, plus five. If all of the pipettes are exact, each takes the fewest. The fewest is among the ways that fill one pipette any number of times, and a second at most once.
- Measuring the old chains again doesn't change their stock or their count of tubes. If all of the pipettes are exact, chains that were safe stay safe.

**Choosing a plan, or refusing** (src/comparison.stet)
- If either plan is safe, one is chosen, unless the old module fails or its checker reports a problem.
- Of the safe plans, the chosen one takes the least stock, and then the fewest tubes.
- The old checker was asked about the chosen plan, and reported no problem.
- A job is refused for too little stock only if there's too little for both plans. The amount that it asks for is the least, in whole microliters, that would make one of them safe.
- A job is refused with "found no way to make" only if more stock would make neither plan safe. Which targets it names is only tested.

**Mixing** (src/mixing.stet)
- The pipette can measure the amount. That's at most half of the tube, and drawing it leaves the remainder, however the fills and the draw err.
- The amount and the pipette are the ones that "Saying how to mix" describes. You're told to mix without a pipette only if no amount will do.
- Nothing shows that this mixes the tube well.

**What's printed** (src/steps.stet, src/summary.stet, src/main.stet)
- The steps are just the chosen plan's tubes, in order. Each transfer has a line with its volume, count, liquid and pipette.
- A step ends with a mixing line exactly when the job has `mix_times` and the tube gets diluent. The line gives `mix_times` and the chosen amount and pipette, if there are any.
- Each tube's volume and each intermediate's dilution are exact, going by the pipettes' settings.
- Each target is rightly called "exact", "low" or "high", and how far off it is gets rounded up. If any pipette has an error, each target also has an "at worst" figure, which is the furthest off that it can be, rounded up. Working out both figures is proved, but printing them as percentages is only tested.
- Each row of the comparison has its own plan's stock and tubes. A plan that the old checker passes is marked unsafe exactly when a pipette has an error and the plan isn't safe. The last line goes by whose steps were printed. Its wording, the rows' titles and the table's layout are only tested.
- Standard output has nothing but those steps and that comparison, and the exit code is 0 only once they're written. The exception is a run that the command line ends, as `--help` does.

### Checked on every run
- Steps can only be written from a plan that has passed the check. That's what keeps the old builder's chains safe.
- If a target has a route, the search checks its own plan, and panics if more stock wouldn't make it safe.
- The old checker replays the plan.
- The library's greatest common divisor isn't proved, so the program panics if that leaves a remainder.
- Indexes and arithmetic have Stet's usual guards. They aren't proved never to fail, and one that failed would end the run with no steps.

### Only tested
- Which jobs are accepted and refused, the messages, and which exit code a failure gets.
- That the search finds a plan, and a good one, within the limits above. That includes finding every target that has a route.
- That the same job always gets the same steps, and that errors of 0 change nothing.
- That `mix_times` changes neither the plan nor the comparison.
- That, within the limit on fills, each volume is measured with the least error, and then in the fewest fills.
- How long it takes, even with very large volumes.
- All of the Python, which includes the old checker and handing it the plan.

test/follow_steps.py follows the built program's printed steps, with arithmetic of its own. Its jobs vary in their units, remainders, volumes and pipettes. It runs most of them again with just the stock that they took, and then with a microliter less. Others are run again with every volume scaled up. test/follow_erring_steps.py does the like with fills that err, to each extreme and at random, and checks the "at worst" figures. test/follow_mixing.py runs jobs with and without `mix_times`, and works out each mixing line for itself. test/large_tubes.py times jobs with error in tubes from 15 mL to 1,000 L. All but test/follow_mixing.py also count each volume's fills against the fewest.

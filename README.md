# Shared Dilution Steps

`dilute` plans how to make many weak solutions from one expensive stock. It searches for a tree of intermediate tubes that the targets can share, and prints the pipetting steps. It also asks the old Python module for a separate chain to each target, replays both plans through the old checker, and compares the stock and the tubes that they use.

No old module came with the specification, so legacy/dilution.py is a stand-in. To use the real one, list it in requirements.txt and adapt src/old_module.py, which is all that calls it.

## Running it
Building takes Python 3.11 or later and a C compiler. Keep the folder dilute.foreign beside the program.

    stet build -o tmp/dilute
    tmp/dilute examples/assay.json

```text
Use a new tube for each step, and mix it well before you go on.

1. Make tube 1: 720 µL of stock diluted 1 in 360
    Add 718 µL of diluent with P1000.
    Add 2 µL of stock with P20.
2. Make target high: 250 µL of 1 uM (exact)
    Add 121 µL of diluent with P200.
    Add 120 µL of diluent with P200.
    Add 9 µL of tube 1 with P20.
3. Make target middle: 278 µL of 300 nM (0.08% low)
    Add 138 µL of diluent with P200.
    Add 137 µL of diluent with P200.
    Add 3 µL of tube 1 with P20.
4. Make target low: 741 µL of 75 nM (0.035% low)
    Add 736 µL of diluent with P1000.
    Add 3 µL of diluent with P20.
    Add 2 µL of tube 1 with P20.

Plan             Stock  Tubes  Old checker
Shared tree       2 µL      4  passed
Separate chains   7 µL      7  passed

The steps above are the shared tree's.
```

A job of 96 targets takes about a second, and one of 1,536 about 20.

## The job
The job is JSON, in the named file or on standard input. examples/assay.json is a whole one.

| Part | Fields |
|-|-|
| `stock` | `concentration`, `volume_ul`, and `remainder_ul`, which can't be drawn |
| `tube` | `capacity_ul` and `remainder_ul`, for every intermediate and target |
| each of `pipettes` | `name`, `min_ul`, `max_ul`, and `step_ul` if its dial doesn't have every microliter |
| each of `targets` | `name`, `concentration`, `volume_ul` and `tolerance_percent` |

- Volumes are whole microliters.
- A concentration is a decimal, a space and a unit, such as `"2.5 nM"`. The units from M to fM convert to each other, and so do g/L, mg/mL, ng/µl and any other grams per liter with the prefixes m, µ, n, p or f. Any other unit works if the stock has the same one, and is taken to be linear. Logarithms such as `log10 CFU/mL` are refused, so write those out as `1000000 CFU/mL`. An amount can't have a space in it.
- A tolerance is a percentage of the target's concentration, with up to four decimal places, and may be 0. The plan may use all of it to save stock, so leave out what your pipettes' own error needs.

| Exit code | Meaning |
|-|-|
| 0 | The steps were printed. |
| 1 | No plan was found, or there's too little stock for it. |
| 2 | The job or the command line is wrong, the file can't be read, or dilute.foreign is missing. |
| 3 | The output couldn't be written. |
| 4 | The old module raised an error, or its checker rejected the plan. |
| 101 | There's a bug, or the old module quit, crashed or gave an answer of the wrong type. No steps were printed. |

## How it searches
An intermediate may have one of twenty round concentrations in each power of ten (src/levels.stet), or one that leads to an exact target that those can't reach (src/bridges.stet). For a choice of these, src/layout.stet works out the tubes and their volumes. src/search.stet keeps changing the choice, looking for the least stock and then the fewest tubes.

## What's proved, and what's tested
A plan is *safe* if it keeps these rules (src/safety_rules.stet):
- Every transfer is a whole number of microliters that its pipette can measure.
- No tube overflows, or is drawn from before it's made.
- The stock and every intermediate keep their unusable remainders.
- Every target is made, with at least its volume above the remainder.
- Every target's concentration, in exact fractions, is within its tolerance.

### Proved
The proofs are about runs that finish, and take the claims of Stet's libraries as given.

| Part | What's proved | Where the proof stops |
|-|-|-|
| Reading (src/job_file.stet) | An accepted job has just the file's volumes, pipettes and targets. Each target's share is exactly its written concentration over the stock's, with the units converted. The units that are said above to convert always do. No two pipettes have the same name, and no two targets. | It begins at what the JSON library decoded. It doesn't say which jobs are accepted, or that an unknown unit is linear. Refusing names that only look the same is just tested. |
| The search (src/search.stet) | Any plan that it finds is safe, given enough stock. A volume that it takes to be measurable can be split into transfers, and a level that it chooses can be supplied. | It doesn't say that a plan is found, or a good one. |
| The check (src/safety.stet) | It accepts a plan exactly when the plan is safe. | |
| Choosing (src/comparison.stet) | If the search or the old builder has a safe plan, the job is answered, unless the old module fails or its checker reports a problem. No safe plan of theirs takes less stock than the chosen one, or the same stock and fewer tubes. The old checker was given the chosen plan, and reported no problem. | It holds whatever the Python answers, so it doesn't say that those answers are right. |
| Refusing (src/comparison.stet) | A refusal for too little stock gives the least that would make one of the two plans safe, and there's less than that. A target is only blamed if more stock would make neither safe. | A plan that neither builder found may need less. It doesn't cover which targets are named, or the message's text. |
| The steps (src/steps.stet) | The text has a step for each tube of the chosen plan, in order, and a line for each transfer, with its volume, count, liquid and pipette. It has no other step. Each tube's volume and each intermediate's dilution are exact, and each target's error is rounded away from zero, and rightly called "exact", "low" or "high". | It doesn't cover writing that error's digits as a percentage. |
| The comparison (src/summary.stet) | Each row has its own plan's stock and tubes, and the last line is the one for the builder whose steps are printed. | It ends at the cells that the table library is given, and doesn't cover the wording of the titles or the last line. |
| The command (src/main.stet) | Apart from help, it prints nothing on standard output but those steps and that comparison, for the job that it read. It exits with 0 only if they were written, or the command line ended the run, as `--help` does. | It doesn't say which other exit code a failure gets. |

### Checked on every run
- Steps can only be written from a plan that has passed the check. That's what keeps the old builder's chains safe.
- The old checker replays the plan.
- The library's greatest common divisor isn't proved, so the program panics if that leaves a remainder.
- Indexes and arithmetic have Stet's usual guards. They aren't proved never to fail, and one that failed would end the run with no steps.

### Only tested
- Which jobs are accepted and refused, the messages, the exit codes, and the wording that the table above leaves out.
- That the search finds a plan, and a good one. It can miss the best plan, and with no tolerance may take several times the least stock. With a very tight tolerance, coarse pipettes or tubes that are small for the pipettes, it can miss every plan.
- That the same job always gets the same steps.
- That very large volumes don't slow it down.
- All of the Python.

test/follow_steps.py follows the built program's printed steps, with arithmetic of its own. Its jobs vary in their units, remainders, volumes and pipettes. It runs most of them again with just the stock that they took, and then with a microliter less. Others are run again with every volume scaled up.

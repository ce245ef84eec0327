#!/usr/bin/env python3
"""Checks the built program's mixing lines, and that mix_times changes nothing else."""
import random
from collections import Counter

from checking import dilute
from jobs import MOLAR, can_measure, error_of, job_for, random_job
from printed import read_steps

NO_PIPETTE = "    Mix without a pipette, since there's too little to draw."
seen = Counter()


def expected_mixing(job, volume, least):
    """Returns the line for a tube of `volume` that holds `least` at worst, and why it's that."""
    pipettes, times = job["pipettes"], job["tube"]["mix_times"]

    def leaves_remainder(pipette, amount):
        return least - amount - error_of(pipette, amount) >= job["tube"]["remainder_ul"]

    def line(pipette, amount):
        repeats = "once" if times == 1 else f"{times} times"
        return f"    Mix by drawing {amount} µL up and down {repeats} with {pipette['name']}."

    by_size = sorted(pipettes, key=lambda pipette: pipette["max_ul"])
    asked = min(volume // 2, by_size[-1]["max_ul"])
    holder = next(pipette for pipette in by_size if pipette["max_ul"] >= asked)
    if can_measure(holder, asked) and leaves_remainder(holder, asked):
        return line(holder, asked), "as asked"

    reason = "remainder" if can_measure(holder, asked) else "unmeasurable"
    for amount in range(asked, 0, -1):
        for pipette in by_size:
            if can_measure(pipette, amount) and leaves_remainder(pipette, amount):
                return line(pipette, amount), reason
    return NO_PIPETTE, "no pipette"


def with_mixing(job, step):
    """Returns the text of a step, with the line that it should gain."""
    if all(add.source != "diluent" for add in step.adds):
        seen["no diluent"] += 1
        return step.text

    error = sum(add.times * error_of(add.pipette, add.setting) for add in step.adds)
    line, reason = expected_mixing(job, step.volume, step.volume - error)
    seen[reason] += 1
    return f"{step.text}\n{line}"


def check_mixing(job, times):
    """Returns what the job prints with `mix_times`."""
    mixed = {**job, "tube": {**job["tube"], "mix_times": times}}
    plain, run = dilute(job), dilute(mixed)
    assert (run.returncode, run.stderr) == (plain.returncode, plain.stderr), mixed

    parts = plain.stdout.split("\n\n")
    if plain.returncode == 0:
        parts[1] = "\n".join(with_mixing(mixed, step) for step in read_steps(job, parts[1]))
    assert run.stdout == "\n\n".join(parts), (run.stdout, mixed)
    return run.stdout


random.seed(1)
for at in range(60):
    job = random_job(MOLAR)
    random.shuffle(job["pipettes"])
    job["targets"][0]["volume_ul"] = random.choice([1, 5, 30])
    if at % 5 == 0:
        job["targets"][-1]["concentration"] = job["stock"]["concentration"]
    if at % 3 == 0:
        for pipette in job["pipettes"]:
            pipette.update(error_ul=random.choice([0.0001, 0.2]), error_percent=random.choice([0, 1]))
        for target in job["targets"]:
            target["tolerance_percent"] = 50
    check_mixing(job, random.choice([1, 2, 100]))

assert set(seen) == {"as asked", "unmeasurable", "remainder", "no pipette", "no diluent"}, seen

# The search misses this target's shortest chain.
job = job_for(["10 fM"], tolerance=0, capacity=200)
job["targets"][0]["volume_ul"] = 100
assert "The steps above are the separate chains'" in check_mixing(job, 5)

# The largest tube, mixed with the largest pipette that a job can have.
job = job_for(["1 mM"], tolerance=0, capacity=1_000_000_000)
job["stock"]["volume_ul"] = 1_000_000_000
job["pipettes"] = [{"name": "Vat", "min_ul": 10**8, "max_ul": 10**9, "step_ul": 10**8}]
assert "drawing 500000000 µL" in check_mixing(job, 100)

"""Runs the built program, and checks what it prints against the tubes that its steps make.

These helpers share no code with the program or the old module, so they also cover reading and printing.
"""
import itertools
import json
import math
import os
import re
import subprocess
from collections import Counter
from fractions import Fraction

from following import follow_every_way
from jobs import pipettes_err, strength_of, with_stock
from printed import read_output


def dilute(job, timeout=30):
    """The usual time limit only catches a stall. A script that checks a job's speed gives its own."""
    command, text = [os.environ["PROGRAM"]], json.dumps(job)
    return subprocess.run(command, input=text, capture_output=True, encoding="utf-8", timeout=timeout)


def output_for(job, timeout=30):
    run = dilute(job, timeout)
    assert run.returncode == 0, (run.stderr, job)
    return read_output(job, run.stdout)


def fewest_fills(pipettes, volume):
    """Tries every pipette for the bulk, with every setting of another for one fill."""
    counts = []
    for bulk in pipettes:
        others = [other for other in pipettes if other is not bulk]
        settings = [range(each["min_ul"], each["max_ul"] + 1, each.get("step_ul", 1)) for each in others]
        for rest in itertools.chain([0], *settings):
            left = volume - rest
            fills = -(-left // bulk["max_ul"])
            if left >= max(fills * bulk["min_ul"], 0) and left % bulk.get("step_ul", 1) == 0:
                counts.append(fills + (rest > 0))
    return min(counts)


def check_fills(job, steps):
    for step in steps:
        volumes, fills = Counter(), Counter()
        for add in step.adds:
            volumes[add.source] += add.times * add.setting
            fills[add.source] += add.times

        for source, volume in volumes.items():
            fewest = fewest_fills(job["pipettes"], volume)
            assert fills[source] <= (2 * fewest + 5 if pipettes_err(job) else fewest), (step, job)


def tube_for(target):
    return f"target {target['name']}"


def percent_off(target, outcome):
    return 100 * (outcome.strengths[tube_for(target)] / strength_of(target["concentration"]) - 1)


def check_targets(job, outcome):
    for target in job["targets"]:
        assert abs(percent_off(target, outcome)) <= Fraction(str(target["tolerance_percent"])), target
        assert outcome.volumes[tube_for(target)] >= target["volume_ul"] + job["tube"]["remainder_ul"], target


def is_rounded_up(shown, exact):
    return 0 <= Fraction(shown) - exact < Fraction(1, 10_000)


def check_target_label(job, target, label, outcomes):
    concentration, shown = label.rstrip(")").split(" (")
    assert concentration == target["concentration"], target
    if pipettes_err(job):
        shown, at_worst = re.fullmatch(r"(.+), at worst ([\d.]+)% off", shown).groups()
        assert is_rounded_up(at_worst, max(abs(percent_off(target, outcome)) for outcome in outcomes)), target

    off = percent_off(target, outcomes[0])
    percent, side = ("0", "exact") if shown == "exact" else shown.split("% ")
    assert side == ("exact" if off == 0 else "high" if off > 0 else "low"), target
    assert is_rounded_up(percent, abs(off)), target


def check_labels(job, steps, outcomes):
    labels = {step.tube: step.label for step in steps}
    for target in job["targets"]:
        check_target_label(job, target, labels.pop(tube_for(target)), outcomes)

    strengths = outcomes[0].strengths
    for tube, label in labels.items():
        part, whole = label.removeprefix("stock diluted ").replace(",", "").split(" in ")
        assert strengths[tube] == strengths["stock"] * Fraction(int(part), int(whole)), label


def check_comparison(job, output, outcome):
    used = (outcome.stock_taken, len(output.steps))
    assert used == min(filter(None, output.rows)), job
    assert ("shared tree's" if used == output.rows.tree else "separate chains'") in output.conclusion, job


def check_output(job, output):
    """Returns the most stock that the steps can take."""
    outcomes = follow_every_way(job, output.steps)
    for outcome in outcomes:
        check_targets(job, outcome)
    check_fills(job, output.steps)
    check_labels(job, output.steps, outcomes)
    check_comparison(job, output, outcomes[0])
    return max(outcome.stock_taken for outcome in outcomes)


def check(job, timeout=30):
    """Checks that the job is planned rightly, and returns the rows of its comparison."""
    output = output_for(job, timeout)
    check_output(job, output)
    return output.rows


def stock_asked_for(job):
    """Checks that the job is refused for too little stock, and returns how much it's said to need."""
    run = dilute(job)
    assert (run.returncode, run.stdout) == (1, ""), job
    return int(re.search(r"needs (\d+) µL of stock", run.stderr)[1])


def check_to_the_last_drop(job):
    """Checks that the stock that a refusal asks for is all taken at worst, and a microliter less won't do."""
    remainder = job["stock"]["remainder_ul"]
    needed = stock_asked_for(with_stock(job, remainder + 1))
    assert stock_asked_for(with_stock(job, needed - 1)) == needed, job

    just_enough = with_stock(job, needed)
    output = output_for(just_enough)
    assert math.ceil(check_output(just_enough, output)) + remainder == needed, job

    # More stock saves nothing, unless error had ruled out a plan whose settings take less.
    if not pipettes_err(job):
        assert min(filter(None, check(job))) == min(filter(None, output.rows)), job

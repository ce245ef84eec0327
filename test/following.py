"""Follows the steps that the built program prints, as a person would, and checks the tubes.

It shares no code with the program or the old module, so it also covers reading and printing.
"""
import itertools
import json
import os
import random
import re
import subprocess
from collections import Counter
from fractions import Fraction

from jobs import can_measure, error_of, pipettes_err, strength_of, with_stock
from printed import read_steps


def follow(job, steps, lean=lambda source, tube: 0):
    """Follows the steps with each fill off by `lean(source, tube)` times all that it can be.

    Returns each tube's volume at the end, and its concentration.
    """
    volumes = {"stock": job["stock"]["volume_ul"]}
    strengths = {"stock": strength_of(job["stock"]["concentration"]), "diluent": 0}
    for step in steps:
        assert step.tube not in volumes, step
        assert step.volume == sum(add.times * add.setting for add in step.adds), step

        held = solute = 0
        for add in step.adds:
            assert can_measure(add.pipette, add.setting), step
            moved = add.times * (add.setting + lean(add.source, step.tube) * error_of(add.pipette, add.setting))
            held += moved
            solute += moved * strengths[add.source]
            if add.source != "diluent":
                volumes[add.source] -= moved
                assert volumes[add.source] >= job["stock" if add.source == "stock" else "tube"]["remainder_ul"], step

        assert held <= job["tube"]["capacity_ul"], step
        volumes[step.tube], strengths[step.tube] = held, solute / held
    return volumes, strengths


def fewest_fills(pipettes, volume):
    """Tries every pipette for the bulk, with every setting of another for one fill."""
    counts = []
    for bulk in pipettes:
        others = [other for other in pipettes if other is not bulk]
        settings = [range(each["min_ul"], each["max_ul"] + 1, each.get("step_ul", 1)) for each in others]
        for rest in itertools.chain([0], *settings):
            left = volume - rest
            fills = -(-left // bulk["max_ul"])
            if left >= max(fills * bulk["min_ul"], 0) and left % bulk.get("step_ul", 1) == 0:
                counts.append(fills + (rest > 0))
    return min(counts)


def check_fills(job, steps):
    for step in steps:
        volumes, fills = Counter(), Counter()
        for add in step.adds:
            volumes[add.source] += add.times * add.setting
            fills[add.source] += add.times

        for source, volume in volumes.items():
            fewest = fewest_fills(job["pipettes"], volume)
            assert fills[source] <= (2 * fewest + 5 if pipettes_err(job) else fewest), (step, job)


def check_with_error(job, steps):
    """Returns the furthest that each target was off, in percent, and the most stock that was taken."""
    chance = random.Random(0)
    leans = [lambda source, tube: chance.choice([-1, Fraction(1, 3), 1])] * 5
    for side in (-1, 1):
        leans += [lambda *_, side=side: side, lambda source, _, side=side: -side if source == "diluent" else side]
    for drained in [step.tube for step in steps if step.tube.startswith("tube")]:
        leans.append(lambda _, tube, drained=drained: -1 if tube == drained else 1)

    worst, most_taken = {}, 0
    for lean in leans:
        volumes, strengths = follow(job, steps, lean)
        most_taken = max(most_taken, job["stock"]["volume_ul"] - volumes["stock"])
        for target in job["targets"]:
            tube = f"target {target['name']}"
            off = 100 * abs(strengths[tube] / strength_of(target["concentration"]) - 1)
            assert off <= Fraction(str(target["tolerance_percent"])), target
            assert volumes[tube] >= target["volume_ul"] + job["tube"]["remainder_ul"], target
            worst[tube] = max(worst.get(tube, 0), off)
    return worst, most_taken


def dilute(job, timeout=30):
    """No job here should take more than a second or two, so the time limit only catches a stall."""
    command, text = [os.environ["PROGRAM"]], json.dumps(job)
    return subprocess.run(command, input=text, capture_output=True, encoding="utf-8", timeout=timeout)


def check(job, timeout=30):
    """Returns the stock and the tubes used by the tree, and then by the chains.

    Either is None if that builder has no plan, or its row doesn't end in "passed".
    """
    run = dilute(job, timeout)
    assert run.returncode == 0, (run.stderr, job)
    _, text, table, conclusion = run.stdout.split("\n\n")
    steps = read_steps(job, text)
    volumes, strengths = follow(job, steps)
    labels = {step.tube: step.label for step in steps}
    worst = pipettes_err(job) and check_with_error(job, steps)[0]
    check_fills(job, steps)

    for target in job["targets"]:
        tube, wanted = f"target {target['name']}", strength_of(target["concentration"])
        error = 100 * (strengths[tube] - wanted) / wanted
        assert abs(error) <= Fraction(str(target["tolerance_percent"])), target
        assert volumes[tube] >= target["volume_ul"] + job["tube"]["remainder_ul"], target

        concentration, shown = labels.pop(tube).rstrip(")").split(" (")
        if pipettes_err(job):
            shown, at_worst = re.fullmatch(r"(.+), at worst ([\d.]+)% off", shown).groups()
            assert 0 <= Fraction(at_worst) - worst[tube] < Fraction(1, 10_000), target

        percent, side = ("0", "exact") if shown == "exact" else shown.split("% ")
        assert concentration == target["concentration"], target
        assert side == ("exact" if error == 0 else "high" if error > 0 else "low"), target
        assert 0 <= Fraction(percent) - abs(error) < Fraction(1, 10_000), target

    for tube, label in labels.items():
        part, whole = label.removeprefix("stock diluted ").replace(",", "").split(" in ")
        assert strengths[tube] == strengths["stock"] * Fraction(int(part), int(whole)), label

    rows = [re.search(r"(\d+) µL +(\d+)  passed$", row) for row in table.splitlines()[1:]]
    tree, chains = [row and (int(row[1]), int(row[2])) for row in rows]
    used = (job["stock"]["volume_ul"] - volumes["stock"], len(volumes) - 1)
    assert used == min(filter(None, [tree, chains])), job
    assert ("shared tree's" if used == tree else "separate chains'") in conclusion, job
    return tree, chains


def check_to_the_last_drop(job):
    """Checks a job, then with only the stock that it took, and then with a microliter less."""
    used = min(filter(None, check(job)))
    needed = used[0] + job["stock"]["remainder_ul"]
    assert used in check(with_stock(job, needed)), job

    run = dilute(with_stock(job, needed - 1))
    assert (run.returncode, run.stdout) == (1, ""), job
    assert f"needs {needed} µL of stock" in run.stderr, (run.stderr, job)

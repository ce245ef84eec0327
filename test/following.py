"""Follows the steps that the built program prints, as a person would, and checks the tubes.

It shares no code with the program or the old module, so it also covers reading and printing.
"""
import itertools
import json
import os
import random
import re
import subprocess
from collections import Counter
from decimal import Decimal
from fractions import Fraction

PREFIXES = {"": 0, "m": -3, "u": -6, "\u00b5": -6, "\u03bc": -6, "n": -9, "p": -12, "f": -15}
MOLAR = ["M", "mM", "uM", "\u00b5M", "\u03bcM", "nM", "pM", "fM"]
MASS = "g/L mg/mL ug/uL mg/L ug/mL ng/\u00b5L \u03bcg/L ng/mL pg/uL ng/L pg/mL".split()
MAKE = re.compile(r"\d+\. Make (tube \d+|target \w+): (\d+) µL of (.+)")
ADD = re.compile(r"    Add (?:(\d+) × )?(\d+) µL of (diluent|stock|tube \d+) with (\w+)\.")


def exponent_of(unit):
    """Works a unit's power of ten out from its prefixes, where the program has a table."""
    if parts := re.fullmatch(r"(.?)(?:M|g/(.?)L)", unit):
        return PREFIXES[parts[1]] - PREFIXES[parts[2] or ""]
    return 0


def strength_of(text):
    amount, unit = text.split()
    return Fraction(amount) * Fraction(10) ** exponent_of(unit)


def follow(job, lines):
    """Returns each tube's volume at the end, its concentration and its label."""
    pipettes = {pipette["name"]: pipette for pipette in job["pipettes"]}
    volumes = {"stock": job["stock"]["volume_ul"]}
    strengths = {"stock": strength_of(job["stock"]["concentration"]), "diluent": 0}
    labels = {}
    for line in lines:
        if make := MAKE.fullmatch(line):
            tube, total, labels[make[1]] = make[1], int(make[2]), make[3]
            assert tube not in volumes, line
            assert total <= job["tube"]["capacity_ul"], line
            volumes[tube], solute = 0, 0
            continue

        times, volume, source, name = ADD.fullmatch(line).groups()
        volume, pipette = int(volume), pipettes[name]
        assert pipette["min_ul"] <= volume <= pipette["max_ul"], line
        assert volume % pipette.get("step_ul", 1) == 0, line

        moved = volume * int(times or 1)
        solute += moved * strengths[source]
        volumes[tube] += moved
        assert volumes[tube] <= total, line
        if volumes[tube] == total:
            strengths[tube] = solute / total
        if source != "diluent":
            volumes[source] -= moved
            assert volumes[source] >= job["stock" if source == "stock" else "tube"]["remainder_ul"], line
    return volumes, strengths, labels


def error_of(pipette, setting):
    fixed, percent = (Fraction(str(pipette.get(key, 0))) for key in ("error_ul", "error_percent"))
    return fixed + percent * setting / 100


def fewest_fills(pipettes, volume):
    """Tries every pipette for the bulk, with every setting of another for one fill."""
    counts = []
    for bulk in pipettes:
        others = [other for other in pipettes if other is not bulk]
        settings = [range(each["min_ul"], each["max_ul"] + 1, each.get("step_ul", 1)) for each in others]
        for rest in itertools.chain([0], *settings):
            left = volume - rest
            fills = -(-left // bulk["max_ul"])
            if left >= max(fills * bulk["min_ul"], 0) and left % bulk.get("step_ul", 1) == 0:
                counts.append(fills + (rest > 0))
    return min(counts)


def check_fills(job, lines, has_error):
    volumes, fills = Counter(), Counter()
    for line in lines:
        if make := MAKE.fullmatch(line):
            tube = make[1]
            continue

        times, volume, source, _ = ADD.fullmatch(line).groups()
        volumes[tube, source] += int(volume) * int(times or 1)
        fills[tube, source] += int(times or 1)

    for liquid, volume in volumes.items():
        fewest = fewest_fills(job["pipettes"], volume)
        assert fills[liquid] <= (2 * fewest + 5 if has_error else fewest), (liquid, job)


def follow_badly(job, lines, lean):
    """Follows the steps with each fill off by `lean(source, tube)` times all that it can be.

    Returns each tube's volume at the end and its concentration.
    """
    pipettes = {pipette["name"]: pipette for pipette in job["pipettes"]}
    volumes = {"stock": job["stock"]["volume_ul"]}
    strengths = {"stock": strength_of(job["stock"]["concentration"]), "diluent": 0}
    for line in lines:
        if make := MAKE.fullmatch(line):
            tube, solute = make[1], 0
            volumes[tube] = 0
            continue

        times, volume, source, name = ADD.fullmatch(line).groups()
        moved = int(times or 1) * (int(volume) + lean(source, tube) * error_of(pipettes[name], int(volume)))
        solute += moved * strengths[source]
        volumes[tube] += moved
        strengths[tube] = solute / volumes[tube]
        assert volumes[tube] <= job["tube"]["capacity_ul"], line
        if source != "diluent":
            volumes[source] -= moved
            assert volumes[source] >= job["stock" if source == "stock" else "tube"]["remainder_ul"], line
    return volumes, strengths


def check_with_error(job, lines):
    """Returns the furthest that each target was off, in percent, and the most stock that was taken."""
    chance = random.Random(0)
    leans = [lambda source, tube: chance.choice([-1, Fraction(1, 3), 1])] * 5
    for side in (-1, 1):
        leans += [lambda *_, side=side: side, lambda source, _, side=side: -side if source == "diluent" else side]
    for drained in {make[1] for make in map(MAKE.fullmatch, lines) if make and make[1].startswith("tube")}:
        leans.append(lambda _, tube, drained=drained: -1 if tube == drained else 1)

    worst, most_taken = {}, 0
    for lean in leans:
        volumes, strengths = follow_badly(job, lines, lean)
        most_taken = max(most_taken, job["stock"]["volume_ul"] - volumes["stock"])
        for target in job["targets"]:
            tube = f"target {target['name']}"
            off = 100 * abs(strengths[tube] / strength_of(target["concentration"]) - 1)
            assert off <= Fraction(str(target["tolerance_percent"])), target
            assert volumes[tube] >= target["volume_ul"] + job["tube"]["remainder_ul"], target
            worst[tube] = max(worst.get(tube, 0), off)
    return worst, most_taken


def dilute(job, timeout=30):
    """No job here should take more than a second or two, so the time limit only catches a stall."""
    command, text = [os.environ["PROGRAM"]], json.dumps(job)
    return subprocess.run(command, input=text, capture_output=True, encoding="utf-8", timeout=timeout)


def check(job, timeout=30):
    """Returns the stock and the tubes used by the tree, and then by the chains.

    Either is None if that builder has no plan, or its row doesn't end in "passed".
    """
    run = dilute(job, timeout)
    assert run.returncode == 0, (run.stderr, job)
    _, steps, table, conclusion = run.stdout.split("\n\n")
    volumes, strengths, labels = follow(job, steps.splitlines())
    has_error = any(error_of(pipette, 1) for pipette in job["pipettes"])
    worst = has_error and check_with_error(job, steps.splitlines())[0]
    check_fills(job, steps.splitlines(), has_error)

    for target in job["targets"]:
        tube, wanted = f"target {target['name']}", strength_of(target["concentration"])
        error = 100 * (strengths[tube] - wanted) / wanted
        assert abs(error) <= Fraction(str(target["tolerance_percent"])), target
        assert volumes[tube] >= target["volume_ul"] + job["tube"]["remainder_ul"], target

        concentration, shown = labels.pop(tube).rstrip(")").split(" (")
        if has_error:
            shown, at_worst = re.fullmatch(r"(.+), at worst ([\d.]+)% off", shown).groups()
            assert 0 <= Fraction(at_worst) - worst[tube] < Fraction(1, 10_000), target

        percent, side = ("0", "exact") if shown == "exact" else shown.split("% ")
        assert concentration == target["concentration"], target
        assert side == ("exact" if error == 0 else "high" if error > 0 else "low"), target
        assert 0 <= Fraction(percent) - abs(error) < Fraction(1, 10_000), target

    for tube, label in labels.items():
        part, whole = label.removeprefix("stock diluted ").replace(",", "").split(" in ")
        assert strengths[tube] == strengths["stock"] * Fraction(int(part), int(whole)), label

    rows = [re.search(r"(\d+) µL +(\d+)  passed$", row) for row in table.splitlines()[1:]]
    tree, chains = [row and (int(row[1]), int(row[2])) for row in rows]
    used = (job["stock"]["volume_ul"] - volumes["stock"], len(volumes) - 1)
    assert used == min(filter(None, [tree, chains])), job
    assert ("shared tree's" if used == tree else "separate chains'") in conclusion, job
    return tree, chains


def check_to_the_last_drop(job):
    """Checks a job, then with only the stock that it took, and then with a microliter less."""
    used = min(filter(None, check(job)))
    needed = used[0] + job["stock"]["remainder_ul"]
    assert used in check({**job, "stock": {**job["stock"], "volume_ul": needed}}), job

    run = dilute({**job, "stock": {**job["stock"], "volume_ul": needed - 1}})
    assert (run.returncode, run.stdout) == (1, ""), job
    assert f"needs {needed} µL of stock" in run.stderr, (run.stderr, job)


def job_for(concentrations, tolerance=1, capacity=1500, smallest=2):
    return {
        "stock": {"concentration": "10 mM", "volume_ul": 1_000_000, "remainder_ul": 5},
        "tube": {"capacity_ul": capacity, "remainder_ul": 20},
        "pipettes": [
            {"name": "P20", "min_ul": smallest, "max_ul": 20},
            {"name": "P200", "min_ul": 20, "max_ul": 200},
            {"name": "P1000", "min_ul": 100, "max_ul": 1000, "step_ul": 2},
        ],
        "targets": [
            {"name": f"t{at}", "concentration": text, "volume_ul": 200, "tolerance_percent": tolerance}
            for at, text in enumerate(concentrations)
        ],
    }


def random_concentrations(count):
    return [f"{random.randint(1, 9999) / 10} {random.choice(['uM', 'nM'])}" for _ in range(count)]


# Each pipette is its least volume, its most and its step.
PIPETTE_SETS = [
    [(2, 20, 1), (20, 200, 1), (100, 1000, 2)],
    [(2, 10, 1)],
    [(10, 100, 1), (100, 1000, 5)],
    [(5, 50, 5), (200, 1000, 10)],
    [(3, 3, 1), (50, 50, 1), (20, 200, 2)],
    [(500, 5000, 50), (4, 40, 1)],
]


def random_job(units):
    """Returns a job in which everything varies, with far more stock than it needs."""
    stock = Decimal(random.randint(1, 9999)).scaleb(random.randint(-12, 0))
    capacity, remainder = random.choice([600, 1500, 5000]), random.choice([0, 1, 20, 150])

    def written(strength):
        unit = random.choice(units)
        return f"{strength.scaleb(-exponent_of(unit)):f} {unit}"

    def random_target(name):
        share = Decimal(random.randint(1, 900)).scaleb(-random.randint(3, 9))
        return {
            "name": name,
            "concentration": written(stock * share),
            "volume_ul": random.randint(1, capacity * 2 // 3),
            "tolerance_percent": random.choice([0.5, 1.2345, 5, 30]),
        }

    return {
        "stock": {
            "concentration": written(stock),
            "volume_ul": 1_000_000,
            "remainder_ul": random.choice([0, 3, 40, 700]),
        },
        "tube": {"capacity_ul": capacity, "remainder_ul": remainder},
        "pipettes": [
            {"name": f"P{most}", "min_ul": least, "max_ul": most, "step_ul": step}
            for least, most, step in random.choice(PIPETTE_SETS)
        ],
        "targets": [random_target(f"t{at}") for at in range(random.choice([1, 2, 4, 10]))],
    }


def scaled(part, factor):
    """Returns a job, or a part of one, with every volume multiplied by `factor`."""
    if isinstance(part, list):
        return [scaled(each, factor) for each in part]
    if isinstance(part, dict):
        return {key: value * factor if key.endswith("_ul") else scaled(value, factor) for key, value in part.items()}
    return part

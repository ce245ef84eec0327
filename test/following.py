"""Follows the printed steps as a person would, and checks the tubes on the way."""
import random
from collections import namedtuple
from fractions import Fraction

from jobs import can_measure, error_of, pipettes_err, strength_of

# Each tube's volume at the end and its concentration, and how much of the stock is gone.
Outcome = namedtuple("Outcome", "volumes strengths stock_taken")


def follow(job, steps, lean=lambda source, tube: 0):
    """Follows the steps with each fill off by `lean(source, tube)` times all that it can be."""
    volumes = {"stock": job["stock"]["volume_ul"]}
    strengths = {"stock": strength_of(job["stock"]["concentration"]), "diluent": 0}
    for step in steps:
        assert step.tube not in volumes, step
        assert step.volume == sum(add.times * add.setting for add in step.adds), step

        held = solute = 0
        for add in step.adds:
            assert can_measure(add.pipette, add.setting), step
            moved = add.times * (add.setting + lean(add.source, step.tube) * error_of(add.pipette, add.setting))
            held += moved
            solute += moved * strengths[add.source]
            if add.source != "diluent":
                volumes[add.source] -= moved
                assert volumes[add.source] >= job["stock" if add.source == "stock" else "tube"]["remainder_ul"], step

        assert held <= job["tube"]["capacity_ul"], step
        volumes[step.tube], strengths[step.tube] = held, solute / held
    return Outcome(volumes, strengths, job["stock"]["volume_ul"] - volumes["stock"])


def follow_every_way(job, steps):
    """Returns the outcome by the settings, and then with fills that err at random and to each extreme."""
    outcomes = [follow(job, steps)]
    if not pipettes_err(job):
        return outcomes

    chance = random.Random(0)
    leans = [lambda source, tube: chance.choice([-1, Fraction(1, 3), 1])] * 5
    for side in (-1, 1):
        leans += [lambda *_, side=side: side, lambda source, _, side=side: -side if source == "diluent" else side]
    for drained in [step.tube for step in steps if step.tube.startswith("tube")]:
        leans.append(lambda _, tube, drained=drained: -1 if tube == drained else 1)
    return outcomes + [follow(job, steps, lean) for lean in leans]

"""The laboratory's old dilution module. This is a stand-in, written from SPEC.md's description.

Volumes are in microliters. Concentrations are Fractions of the stock's.
"""
from collections import defaultdict, namedtuple
from fractions import Fraction

STOCK = "stock"
DILUENT = "diluent"

Pipette = namedtuple("Pipette", "name min max step")
Bench = namedtuple("Bench", "stock_volume stock_remainder capacity remainder pipettes")

# `tolerance` is relative, so 1% is 1/100.
Target = namedtuple("Target", "tube concentration volume tolerance")

# `source` and `destination` name tubes. A tube is empty until something is put in it.
Transfer = namedtuple("Transfer", "source destination pipette volume times")
Result = namedtuple("Result", "problems stock_used tubes_used")


def _can_measure(pipette, volume):
    return pipette.min <= volume <= pipette.max and volume % pipette.step == 0


def _is_on_target(target, concentration):
    return abs(concentration - target.concentration) <= target.concentration * target.tolerance


def check_transfers(bench, targets, transfers):
    """Carries out the transfers in order, and reports everything that goes wrong."""
    volumes = defaultdict(int, {STOCK: bench.stock_volume})
    concentrations = defaultdict(Fraction, {STOCK: Fraction(1)})
    problems, stock_used, tubes = [], 0, set()

    for source, destination, pipette, volume, times in transfers:
        if pipette not in bench.pipettes or not _can_measure(pipette, volume):
            problems.append(f"the pipette can't measure {volume} µL for {destination}")

        moved = volume * times
        if source == STOCK:
            stock_used += moved
        if source != DILUENT:
            volumes[source] -= moved
            if volumes[source] < (bench.stock_remainder if source == STOCK else bench.remainder):
                problems.append(f"{source} is drawn below its remainder")

        held = max(volumes[destination], 0)  # An overdrawn tube has been reported already.
        solute = concentrations[destination] * held + concentrations[source] * moved
        volumes[destination] = held + moved
        concentrations[destination] = solute / volumes[destination]
        tubes.add(destination)
        if volumes[destination] > bench.capacity:
            problems.append(f"{destination} overflows")

    for target in targets:
        if volumes[target.tube] - bench.remainder < target.volume:
            problems.append(f"there's too little of {target.tube}")
        if not _is_on_target(target, concentrations[target.tube]):
            problems.append(f"{target.tube} is outside its tolerance")

    return Result(list(dict.fromkeys(problems)), stock_used, len(tubes))

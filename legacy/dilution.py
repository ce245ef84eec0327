"""The laboratory's old dilution module. This is a stand-in, written from SPEC.md's description.

Volumes are in microliters. Concentrations are Fractions of the stock's.
"""
from collections import defaultdict, namedtuple
from fractions import Fraction
from math import ceil, floor, gcd

STOCK = "stock"
DILUENT = "diluent"

Pipette = namedtuple("Pipette", "name min max step")
Bench = namedtuple("Bench", "stock_volume stock_remainder capacity remainder pipettes")

# `tolerance` is relative, so 1% is 1/100.
Target = namedtuple("Target", "tube concentration volume tolerance")

# `source` and `destination` name tubes. A tube is empty until something is put in it.
Transfer = namedtuple("Transfer", "source destination pipette volume times")
Result = namedtuple("Result", "problems stock_used tubes_used")

# One tube of a chain. Each field is a list of (pipette, volume, times).
Link = namedtuple("Link", "diluent solution")


class NoChain(Exception):
    """No chain of dilutions was found for the target."""


def _can_measure(pipette, volume):
    return pipette.min <= volume <= pipette.max and volume % pipette.step == 0


def _is_on_target(target, concentration):
    return abs(concentration - target.concentration) <= target.concentration * target.tolerance


def check_transfers(bench, targets, transfers):
    """Carries out the transfers in order, and reports everything that goes wrong."""
    volumes = defaultdict(int, {STOCK: bench.stock_volume})
    concentrations = defaultdict(Fraction, {STOCK: Fraction(1)})
    problems, stock_used, tubes = [], 0, set()

    for source, destination, pipette, volume, times in transfers:
        if pipette not in bench.pipettes or not _can_measure(pipette, volume):
            problems.append(f"the pipette can't measure {volume} µL for {destination}")

        moved = volume * times
        if source == STOCK:
            stock_used += moved
        if source != DILUENT:
            volumes[source] -= moved
            if volumes[source] < (bench.stock_remainder if source == STOCK else bench.remainder):
                problems.append(f"{source} is drawn below its remainder")

        held = max(volumes[destination], 0)  # An overdrawn tube has been reported already.
        solute = concentrations[destination] * held + concentrations[source] * moved
        volumes[destination] = held + moved
        concentrations[destination] = solute / volumes[destination]
        tubes.add(destination)
        if volumes[destination] > bench.capacity:
            problems.append(f"{destination} overflows")

    for target in targets:
        if volumes[target.tube] - bench.remainder < target.volume:
            problems.append(f"there's too little of {target.tube}")
        if not _is_on_target(target, concentrations[target.tube]):
            problems.append(f"{target.tube} is outside its tolerance")

    return Result(list(dict.fromkeys(problems)), stock_used, len(tubes))


def _measure(bench, volume):
    """Splits a volume evenly over the fewest fills of one pipette, or returns None."""
    if volume == 0:
        return []
    for pipette in sorted(bench.pipettes, key=lambda each: (-(-volume // each.max), each.max)):
        fills = -(-volume // pipette.max)
        steps, larger = divmod(volume // pipette.step, fills)
        each = steps * pipette.step
        if volume % pipette.step == 0 and each >= pipette.min:
            parts = [(pipette, each + pipette.step, larger), (pipette, each, fills - larger)]
            return [part for part in parts if part[2] > 0]
    return None


def _link(bench, ratio, tolerance, needed):
    """Dilutes by `ratio` with the least solution, to give at least `needed`, or returns None."""
    low, high = ratio * (1 - tolerance), min(ratio * (1 + tolerance), 1)
    least = needed + bench.remainder
    # Every volume that can be measured is a multiple of the grain.
    grain = gcd(*(each.min if each.min == each.max else each.step for each in bench.pipettes))
    stride = grain * (ratio.numerator if tolerance == 0 else 1)
    smallest = min(each.min for each in bench.pipettes)
    # Any less than this would leave too little solution or too little diluent to measure.
    start = max(Fraction(smallest), least * low, smallest * low / (1 - low) if high < 1 else 0)
    for aliquot in range(ceil(start / stride) * stride, floor(bench.capacity * high) + 1, stride):
        solution = _measure(bench, aliquot)
        if solution is None:
            continue
        first = ceil(max(least, aliquot / high) / Fraction(grain)) * grain
        for total in range(first, min(bench.capacity, floor(aliquot / low)) + 1, grain):
            diluent = _measure(bench, total - aliquot)
            if diluent is not None:
                return Link(diluent, solution)
    return None


def _chain_ending_in(bench, last, exponents):
    """Puts a 1 in 10**exponent dilution before `last` for each exponent, or returns None."""
    chain = [last]
    for exponent in exponents:
        needed = sum(volume * times for _, volume, times in chain[-1].solution)
        link = _link(bench, Fraction(1, 10**exponent), 0, needed)
        if link is None:
            return None
        chain.append(link)
    return chain[::-1]


def build_chain(bench, target):
    """Returns the tubes that lead from the stock to one target, each made from the one before.

    It dilutes by powers of ten, as little as it can, and then makes the target in one step.
    """
    ratio, decades = target.concentration, 0
    while ratio * (1 - target.tolerance) <= 1:
        last = _link(bench, ratio, target.tolerance, target.volume)
        for largest in (3, 2, 1) if last else ():
            count, rest = divmod(decades, largest)
            chain = _chain_ending_in(bench, last, [largest] * count + ([rest] if rest else []))
            if chain:
                return chain
        ratio, decades = ratio * 10, decades + 1
    raise NoChain(target.tube)

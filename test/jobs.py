"""Builds the jobs that the scripts run, and works out what their fields mean."""
import random
import re
from decimal import Decimal
from fractions import Fraction

PREFIXES = {"": 0, "m": -3, "u": -6, "\u00b5": -6, "\u03bc": -6, "n": -9, "p": -12, "f": -15}
MOLAR = ["M", "mM", "uM", "\u00b5M", "\u03bcM", "nM", "pM", "fM"]
MASS = "g/L mg/mL ug/uL mg/L ug/mL ng/\u00b5L \u03bcg/L ng/mL pg/uL ng/L pg/mL".split()


def exponent_of(unit):
    """Works a unit's power of ten out from its prefixes, where the program has a table."""
    if parts := re.fullmatch(r"(.?)(?:M|g/(.?)L)", unit):
        return PREFIXES[parts[1]] - PREFIXES[parts[2] or ""]
    return 0


def strength_of(text):
    amount, unit = text.split()
    return Fraction(amount) * Fraction(10) ** exponent_of(unit)


def error_of(pipette, setting):
    fixed, percent = (Fraction(str(pipette.get(key, 0))) for key in ("error_ul", "error_percent"))
    return fixed + percent * setting / 100


def pipettes_err(job):
    return any(error_of(pipette, 1) for pipette in job["pipettes"])


def can_measure(pipette, setting):
    return pipette["min_ul"] <= setting <= pipette["max_ul"] and setting % pipette.get("step_ul", 1) == 0


def with_stock(job, volume):
    return {**job, "stock": {**job["stock"], "volume_ul": volume}}


def job_for(concentrations, tolerance=1, capacity=1500, smallest=2):
    return {
        "stock": {"concentration": "10 mM", "volume_ul": 1_000_000, "remainder_ul": 5},
        "tube": {"capacity_ul": capacity, "remainder_ul": 20},
        "pipettes": [
            {"name": "P20", "min_ul": smallest, "max_ul": 20},
            {"name": "P200", "min_ul": 20, "max_ul": 200},
            {"name": "P1000", "min_ul": 100, "max_ul": 1000, "step_ul": 2},
        ],
        "targets": [
            {"name": f"t{at}", "concentration": text, "volume_ul": 200, "tolerance_percent": tolerance}
            for at, text in enumerate(concentrations)
        ],
    }


def random_concentrations(count):
    return [f"{random.randint(1, 9999) / 10} {random.choice(['uM', 'nM'])}" for _ in range(count)]


# Each pipette is its least volume, its most and its step.
PIPETTE_SETS = [
    [(2, 20, 1), (20, 200, 1), (100, 1000, 2)],
    [(2, 10, 1)],
    [(10, 100, 1), (100, 1000, 5)],
    [(5, 50, 5), (200, 1000, 10)],
    [(3, 3, 1), (50, 50, 1), (20, 200, 2)],
    [(500, 5000, 50), (4, 40, 1)],
]


def random_job(units):
    """Returns a job in which everything varies, with far more stock than it needs."""
    stock = Decimal(random.randint(1, 9999)).scaleb(random.randint(-12, 0))
    capacity, remainder = random.choice([600, 1500, 5000]), random.choice([0, 1, 20, 150])

    def written(strength):
        unit = random.choice(units)
        return f"{strength.scaleb(-exponent_of(unit)):f} {unit}"

    def random_target(name):
        share = Decimal(random.randint(1, 900)).scaleb(-random.randint(3, 9))
        return {
            "name": name,
            "concentration": written(stock * share),
            "volume_ul": random.randint(1, capacity * 2 // 3),
            "tolerance_percent": random.choice([0.5, 1.2345, 5, 30]),
        }

    return {
        "stock": {
            "concentration": written(stock),
            "volume_ul": 1_000_000,
            "remainder_ul": random.choice([0, 3, 40, 700]),
        },
        "tube": {"capacity_ul": capacity, "remainder_ul": remainder},
        "pipettes": [
            {"name": f"P{most}", "min_ul": least, "max_ul": most, "step_ul": step}
            for least, most, step in random.choice(PIPETTE_SETS)
        ],
        "targets": [random_target(f"t{at}") for at in range(random.choice([1, 2, 4, 10]))],
    }


def scaled(part, factor):
    """Returns a job, or a part of one, with every volume multiplied by `factor`."""
    if isinstance(part, list):
        return [scaled(each, factor) for each in part]
    if isinstance(part, dict):
        return {key: value * factor if key.endswith("_ul") else scaled(value, factor) for key, value in part.items()}
    return part

"""The Python side of old_module.stet, which translates to and from the old module's terms."""
from fractions import Fraction

import dilution
from stet import NoChain, Plan, Replay, Source, Transfer, Tube


def old_bench(job):
    pipettes = [dilution.Pipette(each.name, each.min, each.max, each.step) for each in job.pipettes]
    return dilution.Bench(
        job.stock_volume, job.stock_remainder, job.tube_capacity, job.tube_remainder, pipettes
    )


def old_targets(job):
    return [
        dilution.Target(
            f"target {target.name}",
            Fraction(target.share.numerator, target.share.denominator),
            target.volume,
            Fraction(target.tolerance) / 100,
        )
        for target in job.targets
    ]


def intermediate_name(index):
    return f"tube {index + 1}"


def old_source(source):
    match source:
        case Source.intermediate(index):
            return intermediate_name(index)
        case Source.stock:
            return dilution.STOCK


def old_transfers(bench, targets, plan):
    pipettes = dict(enumerate(bench.pipettes))  # The checker reports a pipette that's None.
    tubes = [(intermediate_name(index), tube) for index, tube in enumerate(plan.intermediates)]
    tubes += [(target.tube, tube) for target, tube in zip(targets, plan.targets)]
    for name, tube in tubes:
        additions = [(dilution.DILUENT, tube.diluent), (old_source(tube.source), tube.solution)]
        for source, transfers in additions:
            for pipette, volume, times in transfers:
                yield dilution.Transfer(source, name, pipettes.get(pipette), volume, times)


def replay(job, plan):
    bench, targets = old_bench(job), old_targets(job)
    result = dilution.check_transfers(bench, targets, old_transfers(bench, targets, plan))
    return Replay(result.problems, result.stock_used, result.tubes_used)


def new_tube(bench, source, link):
    def new_transfers(parts):
        return [Transfer(bench.pipettes.index(pipette), volume, times) for pipette, volume, times in parts]

    return Tube(source, new_transfers(link.diluent), new_transfers(link.solution))


def build_chains(job):
    bench, plan = old_bench(job), Plan([], [])
    for target, old_target in zip(job.targets, old_targets(job)):
        try:
            *links, last = dilution.build_chain(bench, old_target)
        except dilution.NoChain:
            raise NoChain(target.name) from None

        source = Source.stock
        for link in links:
            plan.intermediates.append(new_tube(bench, source, link))
            source = Source.intermediate(len(plan.intermediates) - 1)
        plan.targets.append(new_tube(bench, source, last))
    return plan

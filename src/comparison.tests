import ./fraction { ratio }
import ./samples { bench, target, tight_job, tight_plan, tube }

fn three_targets() -> Job {
  bench(List.filled_by(3, at => target(ratio(1, 10_000 * (at + 1)))))
}

fn replay_of(attempt: Attempt) -> Replay? {
  if attempt is :planned(_, replay) { replay } else { none }
}

test "both plans are replayed, and the tree is chosen" {
  comparison = compare(three_targets())
  expect comparison.builder == :shared_tree
  expect replay_of(comparison.tree) == Replay { problems: [], stock_used: 2, tubes_used: 4 }
  expect replay_of(comparison.chains) == Replay { problems: [], stock_used: 6, tubes_used: 6 }
}

test "the tree is chosen in a tie" {
  expect compare(bench([target(ratio(1, 100))])).builder == :shared_tree
}

test "the tree can fit in a stock that the chains would overdraw" {
  comparison = compare(Job { ..three_targets(), stock_volume: 7 })
  expect comparison.builder == :shared_tree
  expect replay_of(comparison.chains)?.problems == ["stock is drawn below its remainder"]
}

test "a job is refused if the stock is too small for either plan" {
  expect compare(Job { ..three_targets(), stock_volume: 6 }) fails Refusal.too_little_stock(7)
}

test "a job is refused if a target can't be reached" {
  job = bench([target(ratio(1, 2)), target(ratio(1, 1511), tolerance: 0)])
  expect compare(job) fails Refusal.unreachable(["1/1511"])
}

test "the tree is chosen if the old builder gives up" {
  comparison = compare(bench([target(ratio(1, 3.pow(12)), tolerance: 0)]))
  expect comparison.builder == :shared_tree and comparison.chains == :gave_up(["1/531441"])
}

test "a plan that the old checker rejects isn't chosen" {
  OldModule.replay.answer_next(Replay { problems: ["no"], stock_used: 2, tubes_used: 4 })
  expect compare(three_targets()) fails Refusal.rejected_by_old_checker(["no"])
}

fn planned(plan: Plan) -> Attempt { :planned(plan, OldModule.replay(tight_job(), plan)) }

// The tight plan, with twice the stock.
fn wasteful_plan() -> Plan {
  Plan { ..tight_plan(), intermediates: [tube(:stock, 4, 396)] }
}

test "safe chains are chosen if the tree takes more stock, or too much, or there's none" {
  job = Job { ..tight_job(), stock_volume: each(7, 100) }
  tree = each(planned(wasteful_plan()), Attempt.gave_up(["a"]))
  (chosen, builder) = choose(job, tree, planned(tight_plan()))
  expect builder == :separate_chains and chosen.plan == tight_plan()
}

test "safe chains are chosen if the tree takes the same stock and more tubes" {
  var tree = wasteful_plan()
  tree.intermediates.push(tube(:intermediate(0), 2, 198))
  job = Job { ..tight_job(), stock_volume: 100 }
  expect choose(job, planned(tree), planned(wasteful_plan())).1 == :separate_chains
}

test "chains that break a rule are never chosen, however cheap" {
  var chains = tight_plan()
  chains.targets.clear()
  expect choose(tight_job(), planned(tight_plan()), planned(chains)).1 == :shared_tree
}

test "a refusal asks for no more stock than the chains would need" {
  job = Job { ..tight_job(), stock_volume: 6 }
  tree = each(planned(wasteful_plan()), Attempt.gave_up(["a"]))
  expect choose(job, tree, planned(tight_plan())) fails Refusal.too_little_stock(7)
}

test "a refusal doesn't count on chains that break a rule" {
  var chains = tight_plan()
  chains.targets.clear()
  job = Job { ..tight_job(), stock_volume: 6 }
  expect choose(job, planned(wasteful_plan()), planned(chains)) fails Refusal.too_little_stock(9)
  expect choose(job, :gave_up(["a"]), planned(chains)) fails Refusal.unreachable(["a"])
}

test "chains that error could break are never chosen, however cheap" {
  // With 10 µL of stock, and no intermediate, the target is from 20% weak to 20% strong.
  job = Job { ..samples.tight_erring_job(), targets: [target(ratio(1, 10), 12, 19)] }
  chains = Plan { intermediates: [], targets: samples.tight_erring_plan().intermediates }
  attempt: Attempt = :planned(chains, OldModule.replay(job, chains))
  expect replay_of(attempt)?.problems == []
  expect choose(job, :gave_up(["a"]), attempt) fails Refusal.unreachable(["a"])
}

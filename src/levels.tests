import ./samples { bench, target }

test "the round shares go from the stock down to the weakest target" {
  shares = round_shares(bench([target(ratio(1, 2)), target(ratio(1, 110))]))
  expect shares.size == 2 * per_decade + 1
  expect shares[stock] == ratio(1, 1)
    and shares[1] == ratio(5, 6)
    and shares.last() == ratio(1, 100)
  for at in 1..shares.size { expect not shares[at - 1].is_at_most(shares[at]) }
}

test "a menu lists what each level and each target can be made from" {
  job = bench([target(ratio(1, 200)), target(ratio(1, 50_000), tolerance: 0)])
  menu = Menu(job, [ratio(1, 1), ratio(1, 100), ratio(1, 2500)])

  expect menu.levels[stock].sources.is_empty()
  expect menu.levels[1].sources == Map.of_pairs([(stock, Mix { solution: 1, total: 100 })])
  expect menu.levels[2].sources == Map.of_pairs([(1, Mix { solution: 1, total: 25 })])

  mixes_for = [0, 1].map(
    target => [stock, 1, 2].map(
      level => menu.targets[target].best_from(level, batches.no_spread)?.mix
    )
  )
  expect mixes_for[0].map(mix => mix is not none) == [true, true, false]
  expect mixes_for[1] == [none, Mix { solution: 2, total: 1000 }, Mix { solution: 6, total: 120 }]
}

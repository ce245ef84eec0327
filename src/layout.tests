import ./fraction { Fraction, ratio }
import ./safety
import ./samples { bench, target, tube }

// Lays a job out with these levels below the stock.
fn lay_out(job: Job, shares: [Fraction], space_price: F64 = 0.001) -> Layout {
  menu = Menu(job, [ratio(1, 1)].list() + shares)
  Layout(job, menu, Choice {
    picks: List.filled_by(shares.size + 1, level => Pick { level }),
    space_price,
  })
}

test "two targets share a tube that's just large enough" {
  job = bench([target(ratio(1, 2000), 180, 0), target(ratio(1, 1000), 180, 0)])
  layout = lay_out(job, [ratio(1, 10)])
  expect layout.cost() == (0, 3, 3)
  expect layout.plan(job) == Plan {
    intermediates: [tube(:stock, 3, 27)],
    targets: [tube(:intermediate(0), 2, 398), tube(:intermediate(0), 2, 198)],
  }
}

test "a level takes several tubes if one can't hold all that's drawn" {
  // Each target draws 500 µL, so a tube serves two. The stronger level is out of their reach.
  job = bench(List.filled(5, target(ratio(1, 100_000), 980, 0)))
  plan = lay_out(job, [ratio(1, 100), ratio(1, 50_000)]).plan(job)
  expect plan.intermediates.map(each => each.volume()) == [200, 1000, 1500, 1500]
  expect safety.check(job, plan).plan == plan
}

test "the price of space trades stock against tubes" {
  job = bench(List.filled(20, target(ratio(1, 500), 100, 0)))
  expect lay_out(job, [ratio(1, 250)], space_price: 0).cost() == (0, 5, 21)
  expect lay_out(job, [ratio(1, 250)], space_price: 1).cost() == (0, 40, 20)
}

test "a level that nothing draws from isn't made" {
  job = bench([target(ratio(1, 10_000))])
  expect lay_out(job, [ratio(1, 100), ratio(1, 50_000)]).used.picks.map(pick => pick.level)
    == [0, 1]
}

test "a level that can't be made serves nothing" {
  job = bench([target(ratio(1, 2)), target(ratio(1, 20_000))])
  expect lay_out(job, [ratio(1, 10_000)]).unserved == [1]
}

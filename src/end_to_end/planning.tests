// Which plan is printed, and when there's none.
import server/scenarios
import ../main { printed, refused, run_job }

// Four dilutions of 1 in 1000 are the fewest that reach this target, and the search misses them.
test "the chains' steps are printed if the search has nothing as cheap" with scenarios {
  job = `
    {
      "stock": {"concentration": "1 M", "volume_ul": 50, "remainder_ul": 5},
      "tube": {"capacity_ul": 2000, "remainder_ul": 20},
      "pipettes": [{"name": "P200", "min_ul": 2, "max_ul": 200}],
      "targets": [{"name": "A", "concentration": "1 pM", "volume_ul": 100, "tolerance_percent": 0}]
    }
    `

  expect run_job(job) == printed("""
    Use a new tube for each step, and mix it well before you go on.

    1. Make tube 1: 2000 µL of stock diluted 1 in 1,000
        Add 8 × 200 µL of diluent with P200.
        Add 2 × 199 µL of diluent with P200.
        Add 2 µL of stock with P200.
    2. Make tube 2: 2000 µL of stock diluted 1 in 1,000,000
        Add 8 × 200 µL of diluent with P200.
        Add 2 × 199 µL of diluent with P200.
        Add 2 µL of tube 1 with P200.
    3. Make tube 3: 2000 µL of stock diluted 1 in 1,000,000,000
        Add 8 × 200 µL of diluent with P200.
        Add 2 × 199 µL of diluent with P200.
        Add 2 µL of tube 2 with P200.
    4. Make target A: 2000 µL of 1 pM (exact)
        Add 8 × 200 µL of diluent with P200.
        Add 2 × 199 µL of diluent with P200.
        Add 2 µL of tube 3 with P200.

    Plan             Stock  Tubes  Old checker
    Shared tree       2 µL      5  passed
    Separate chains   2 µL      4  passed

    The steps above are the separate chains', since the search found nothing as cheap.

    """)
}

test "a two-fold series is found though its concentration is rounded" with scenarios {
  job = `
    {
      "stock": {"concentration": "10 mM", "volume_ul": 1000, "remainder_ul": 5},
      "tube": {"capacity_ul": 200, "remainder_ul": 20},
      "pipettes": [{"name": "F100", "min_ul": 100, "max_ul": 100}],
      "targets": [
        {"name": "t1", "concentration": "39.1 uM", "volume_ul": 150, "tolerance_percent": 20}
      ]
    }
    `

  expect run_job(job) == printed("""
    Use a new tube for each step, and mix it well before you go on.

    1. Make tube 1: 200 µL of stock diluted 1 in 2
        Add 100 µL of diluent with F100.
        Add 100 µL of stock with F100.
    2. Make tube 2: 200 µL of stock diluted 1 in 4
        Add 100 µL of diluent with F100.
        Add 100 µL of tube 1 with F100.
    3. Make tube 3: 200 µL of stock diluted 1 in 8
        Add 100 µL of diluent with F100.
        Add 100 µL of tube 2 with F100.
    4. Make tube 4: 200 µL of stock diluted 1 in 16
        Add 100 µL of diluent with F100.
        Add 100 µL of tube 3 with F100.
    5. Make tube 5: 200 µL of stock diluted 1 in 32
        Add 100 µL of diluent with F100.
        Add 100 µL of tube 4 with F100.
    6. Make tube 6: 200 µL of stock diluted 1 in 64
        Add 100 µL of diluent with F100.
        Add 100 µL of tube 5 with F100.
    7. Make tube 7: 200 µL of stock diluted 1 in 128
        Add 100 µL of diluent with F100.
        Add 100 µL of tube 6 with F100.
    8. Make target t1: 200 µL of 39.1 uM (0.096% low)
        Add 100 µL of diluent with F100.
        Add 100 µL of tube 7 with F100.

    Plan              Stock  Tubes  Old checker
    Shared tree      100 µL      8  passed
    Separate chains       -      -  no plan for t1

    The steps above are the shared tree's.

    """)
}

test "two tubes are found though the first has no round concentration" with scenarios {
  job = `
    {
      "stock": {"concentration": "10 mM", "volume_ul": 1000, "remainder_ul": 5},
      "tube": {"capacity_ul": 500, "remainder_ul": 20},
      "pipettes": [
        {"name": "F50", "min_ul": 50, "max_ul": 50},
        {"name": "F100", "min_ul": 100, "max_ul": 100}
      ],
      "targets": [
        {"name": "t1", "concentration": "1.7 mM", "volume_ul": 400, "tolerance_percent": 1}
      ]
    }
    `

  expect run_job(job) == printed("""
    Use a new tube for each step, and mix it well before you go on.

    1. Make tube 1: 350 µL of stock diluted 2 in 7
        Add 2 × 100 µL of diluent with F100.
        Add 50 µL of diluent with F50.
        Add 100 µL of stock with F100.
    2. Make target t1: 500 µL of 1.7 mM (0.8404% high)
        Add 2 × 100 µL of diluent with F100.
        Add 3 × 100 µL of tube 1 with F100.

    Plan              Stock  Tubes  Old checker
    Shared tree      100 µL      2  passed
    Separate chains       -      -  no plan for t1

    The steps above are the shared tree's.

    """)
}

test "two routes each have their own tubes, if a tube can only serve one other" with scenarios {
  job = `
    {
      "stock": {"concentration": "10 mM", "volume_ul": 1000, "remainder_ul": 5},
      "tube": {"capacity_ul": 200, "remainder_ul": 20},
      "pipettes": [{"name": "F100", "min_ul": 100, "max_ul": 100}],
      "targets": [
        {"name": "t1", "concentration": "313 uM", "volume_ul": 150, "tolerance_percent": 1},
        {"name": "t2", "concentration": "2.5 mM", "volume_ul": 150, "tolerance_percent": 1}
      ]
    }
    `

  expect run_job(job) == printed("""
    Use a new tube for each step, and mix it well before you go on.

    1. Make tube 1: 200 µL of stock diluted 1 in 2
        Add 100 µL of diluent with F100.
        Add 100 µL of stock with F100.
    2. Make tube 2: 200 µL of stock diluted 1 in 2
        Add 100 µL of diluent with F100.
        Add 100 µL of stock with F100.
    3. Make tube 3: 200 µL of stock diluted 1 in 4
        Add 100 µL of diluent with F100.
        Add 100 µL of tube 1 with F100.
    4. Make tube 4: 200 µL of stock diluted 1 in 8
        Add 100 µL of diluent with F100.
        Add 100 µL of tube 3 with F100.
    5. Make tube 5: 200 µL of stock diluted 1 in 16
        Add 100 µL of diluent with F100.
        Add 100 µL of tube 4 with F100.
    6. Make target t1: 200 µL of 313 uM (0.1598% low)
        Add 100 µL of diluent with F100.
        Add 100 µL of tube 5 with F100.
    7. Make target t2: 200 µL of 2.5 mM (exact)
        Add 100 µL of diluent with F100.
        Add 100 µL of tube 2 with F100.

    Plan              Stock  Tubes  Old checker
    Shared tree      200 µL      7  passed
    Separate chains       -      -  no plan for t1

    The steps above are the shared tree's.

    """)
}

test "a job with too little stock prints no steps" with scenarios {
  job = `
    {
      "stock": {"concentration": "1 mM", "volume_ul": 6, "remainder_ul": 5},
      "tube": {"capacity_ul": 1500, "remainder_ul": 20},
      "pipettes": [{"name": "P200", "min_ul": 2, "max_ul": 200}],
      "targets": [{"name": "A", "concentration": "5 uM", "volume_ul": 100, "tolerance_percent": 0}]
    }
    `

  expect run_job(job) == refused(
    1,
    "the best plan found needs 7 µL of stock, counting its remainder, but there's only 6 µL",
  )
}

test "a job with no plan prints no steps" with scenarios {
  job = `
    {
      "stock": {"concentration": "1.511 mM", "volume_ul": 50, "remainder_ul": 5},
      "tube": {"capacity_ul": 1500, "remainder_ul": 20},
      "pipettes": [{"name": "P200", "min_ul": 2, "max_ul": 200}],
      "targets": [{"name": "A", "concentration": "5 uM", "volume_ul": 100, "tolerance_percent": 0}]
    }
    `

  expect run_job(job) == refused(
    1,
    "found no way to make A. A wider tolerance, a larger tube or a finer pipette may help",
  )
}

test "a refusal names only the target that has no route" with scenarios {
  job = `
    {
      "stock": {"concentration": "10 mM", "volume_ul": 1000, "remainder_ul": 5},
      "tube": {"capacity_ul": 200, "remainder_ul": 20},
      "pipettes": [{"name": "F100", "min_ul": 100, "max_ul": 100}],
      "targets": [
        {"name": "t1", "concentration": "39.1 uM", "volume_ul": 150, "tolerance_percent": 1},
        {"name": "t2", "concentration": "3.33 mM", "volume_ul": 150, "tolerance_percent": 1}
      ]
    }
    `

  expect run_job(job) == refused(
    1,
    "found no way to make t2. A wider tolerance, a larger tube or a finer pipette may help",
  )
}

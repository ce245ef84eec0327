// Which pipettes measure a volume, and in how many fills.
import server/scenarios
import ../main { printed, run_job }

test "a large volume is measured with the large pipette, though its dial is coarse" with scenarios {
  job = `
    {
      "stock": {"concentration": "10 mM", "volume_ul": 50, "remainder_ul": 5},
      "tube": {"capacity_ul": 15000, "remainder_ul": 20},
      "pipettes": [
        {"name": "P20", "min_ul": 2, "max_ul": 20},
        {"name": "S10", "min_ul": 1000, "max_ul": 10000, "step_ul": 100}
      ],
      "targets": [
        {"name": "t1", "concentration": "2 uM", "volume_ul": 9980, "tolerance_percent": 0}
      ]
    }
    `

  expect run_job(job) == printed("""
    Use a new tube for each step, and mix it well before you go on.

    1. Make target t1: 10000 µL of 2 uM (exact)
        Add 3 × 20 µL of diluent with P20.
        Add 2 × 19 µL of diluent with P20.
        Add 9900 µL of diluent with S10.
        Add 2 µL of stock with P20.

    Plan             Stock  Tubes  Old checker
    Shared tree       2 µL      1  passed
    Separate chains   2 µL      1  passed

    The steps above are the shared tree's.

    """)
}

test "one fill isn't traded for a hundred that are slightly more accurate" with scenarios {
  job = `
    {
      "stock": {"concentration": "10.1 mM", "volume_ul": 1000, "remainder_ul": 5},
      "tube": {"capacity_ul": 1500, "remainder_ul": 20},
      "pipettes": [
        {"name": "F10", "min_ul": 10, "max_ul": 10, "error_percent": 0.5},
        {"name": "F1000", "min_ul": 1000, "max_ul": 1000, "error_percent": 0.6}
      ],
      "targets": [
        {"name": "t1", "concentration": "100 uM", "volume_ul": 900, "tolerance_percent": 1.5}
      ]
    }
    `

  expect run_job(job) == printed("""
    Use a new tube for each step, and mix it well before you go on.

    1. Make target t1: 1010 µL of 100 uM (exact, at worst 1.0956% off)
        Add 1000 µL of diluent with F1000.
        Add 10 µL of stock with F10.

    Plan             Stock  Tubes  Old checker
    Shared tree      10 µL      1  passed
    Separate chains  10 µL      1  passed, but unsafe with pipette error

    The steps above are the shared tree's.

    """)
}

test "the smaller pipette comes first if the larger adds only its least" with scenarios {
  job = `
    {
      "stock": {"concentration": "105 uM", "volume_ul": 1000, "remainder_ul": 5},
      "tube": {"capacity_ul": 1500, "remainder_ul": 20},
      "pipettes": [
        {"name": "P20", "min_ul": 2, "max_ul": 20},
        {"name": "P1000", "min_ul": 100, "max_ul": 1000, "step_ul": 2}
      ],
      "targets": [{"name": "t1", "concentration": "2 uM", "volume_ul": 50, "tolerance_percent": 0}]
    }
    `

  expect run_job(job) == printed("""
    Use a new tube for each step, and mix it well before you go on.

    1. Make target t1: 105 µL of 2 uM (exact)
        Add 3 µL of diluent with P20.
        Add 100 µL of diluent with P1000.
        Add 2 µL of stock with P20.

    Plan             Stock  Tubes  Old checker
    Shared tree       2 µL      1  passed
    Separate chains   2 µL      1  passed

    The steps above are the shared tree's.

    """)
}

// The old builder measures 1,998 µL with one pipette, which has to be the P20.
test "the chains' steps take no more fills than the tree's would" with scenarios {
  job = `
    {
      "stock": {"concentration": "10 mM", "volume_ul": 50, "remainder_ul": 5},
      "tube": {"capacity_ul": 2000, "remainder_ul": 20},
      "pipettes": [
        {"name": "P20", "min_ul": 2, "max_ul": 20},
        {"name": "P1000", "min_ul": 100, "max_ul": 1000, "step_ul": 5}
      ],
      "targets": [
        {"name": "t1", "concentration": "10 fM", "volume_ul": 100, "tolerance_percent": 0}
      ]
    }
    `

  expect run_job(job) == printed("""
    Use a new tube for each step, and mix it well before you go on.

    1. Make tube 1: 2000 µL of stock diluted 1 in 1,000
        Add 1000 µL of diluent with P1000.
        Add 995 µL of diluent with P1000.
        Add 3 µL of diluent with P20.
        Add 2 µL of stock with P20.
    2. Make tube 2: 2000 µL of stock diluted 1 in 1,000,000
        Add 1000 µL of diluent with P1000.
        Add 995 µL of diluent with P1000.
        Add 3 µL of diluent with P20.
        Add 2 µL of tube 1 with P20.
    3. Make tube 3: 2000 µL of stock diluted 1 in 1,000,000,000
        Add 1000 µL of diluent with P1000.
        Add 995 µL of diluent with P1000.
        Add 3 µL of diluent with P20.
        Add 2 µL of tube 2 with P20.
    4. Make target t1: 2000 µL of 10 fM (exact)
        Add 1000 µL of diluent with P1000.
        Add 995 µL of diluent with P1000.
        Add 3 µL of diluent with P20.
        Add 2 µL of tube 3 with P20.

    Plan             Stock  Tubes  Old checker
    Shared tree       2 µL      5  passed
    Separate chains   2 µL      4  passed

    The steps above are the separate chains', since the search found nothing as cheap.

    """)
}

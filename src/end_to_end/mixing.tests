// Jobs that ask how to mix each tube.
import server/scenarios
import ../main { printed, refused, run_job }

test "each step ends with how to mix its tube" with scenarios {
  job = `
    {
      "stock": {"concentration": "10 mM", "volume_ul": 50, "remainder_ul": 5},
      "tube": {"capacity_ul": 1500, "remainder_ul": 20, "mix_times": 5},
      "pipettes": [
        {"name": "P20", "min_ul": 2, "max_ul": 20},
        {"name": "P200", "min_ul": 20, "max_ul": 200},
        {"name": "P1000", "min_ul": 100, "max_ul": 1000, "step_ul": 2}
      ],
      "targets": [
        {"name": "high", "concentration": "1 uM", "volume_ul": 200, "tolerance_percent": 1},
        {"name": "middle", "concentration": "300 nM", "volume_ul": 200, "tolerance_percent": 1},
        {"name": "low", "concentration": "75 nM", "volume_ul": 200, "tolerance_percent": 2}
      ]
    }
    `

  expect run_job(job) == printed("""
    Use a new tube for each step, and mix it well before you go on.

    1. Make tube 1: 720 µL of stock diluted 1 in 360
        Add 718 µL of diluent with P1000.
        Add 2 µL of stock with P20.
        Mix by drawing 360 µL up and down 5 times with P1000.
    2. Make target high: 250 µL of 1 uM (exact)
        Add 121 µL of diluent with P200.
        Add 120 µL of diluent with P200.
        Add 9 µL of tube 1 with P20.
        Mix by drawing 125 µL up and down 5 times with P200.
    3. Make target middle: 278 µL of 300 nM (0.08% low)
        Add 138 µL of diluent with P200.
        Add 137 µL of diluent with P200.
        Add 3 µL of tube 1 with P20.
        Mix by drawing 139 µL up and down 5 times with P200.
    4. Make target low: 741 µL of 75 nM (0.035% low)
        Add 736 µL of diluent with P1000.
        Add 3 µL of diluent with P20.
        Add 2 µL of tube 1 with P20.
        Mix by drawing 370 µL up and down 5 times with P1000.

    Plan             Stock  Tubes  Old checker
    Shared tree       2 µL      4  passed
    Separate chains   7 µL      7  passed

    The steps above are the shared tree's.

    """)
}

test "pipettes that err mix tubes too" with scenarios {
  job = `
    {
      "stock": {"concentration": "10 mM", "volume_ul": 50, "remainder_ul": 5},
      "tube": {"capacity_ul": 1500, "remainder_ul": 20, "mix_times": 10},
      "pipettes": [
        {"name": "P20", "min_ul": 2, "max_ul": 20, "error_ul": 0.1, "error_percent": 0.5},
        {"name": "P200", "min_ul": 20, "max_ul": 200, "error_ul": 0.4, "error_percent": 0.6},
        {"name": "P1000", "min_ul": 100, "max_ul": 1000, "error_ul": 2, "error_percent": 0.6}
      ],
      "targets": [
        {"name": "high", "concentration": "10 uM", "volume_ul": 200, "tolerance_percent": 6},
        {"name": "low", "concentration": "3 uM", "volume_ul": 200, "tolerance_percent": 6}
      ]
    }
    `

  expect run_job(job) == printed("""
    Use a new tube for each step, and mix it well before you go on.

    1. Make tube 1: 1440 µL of stock diluted 1 in 360
        Add 3 × 200 µL of diluent with P200.
        Add 836 µL of diluent with P1000.
        Add 4 µL of stock with P20.
        Mix by drawing 720 µL up and down 10 times with P1000.
    2. Make target high: 223 µL of 10 uM (0.3488% low, at worst 5.2705% off)
        Add 143 µL of diluent with P200.
        Add 4 × 20 µL of tube 1 with P20.
        Mix by drawing 111 µL up and down 10 times with P200.
    3. Make target low: 1224 µL of 3 uM (0.1453% low, at worst 5.3888% off)
        Add 200 µL of diluent with P200.
        Add 892 µL of diluent with P1000.
        Add 132 µL of tube 1 with P200.
        Mix by drawing 612 µL up and down 10 times with P1000.

    Plan             Stock  Tubes  Old checker
    Shared tree       4 µL      3  passed
    Separate chains   6 µL      4  passed, but unsafe with pipette error

    The steps above are the shared tree's.

    """)
}

test "a tube with no diluent isn't mixed, and another is mixed once" with scenarios {
  job = `
    {
      "stock": {"concentration": "10 mM", "volume_ul": 1000, "remainder_ul": 5},
      "tube": {"capacity_ul": 1500, "remainder_ul": 10, "mix_times": 1},
      "pipettes": [
        {"name": "P1000", "min_ul": 100, "max_ul": 1000},
        {"name": "P200", "min_ul": 20, "max_ul": 200},
        {"name": "P20", "min_ul": 2, "max_ul": 20}
      ],
      "targets": [
        {"name": "t1", "concentration": "10 mM", "volume_ul": 20, "tolerance_percent": 0},
        {"name": "t2", "concentration": "1 mM", "volume_ul": 20, "tolerance_percent": 0}
      ]
    }
    `

  expect run_job(job) == printed("""
    Use a new tube for each step, and mix it well before you go on.

    1. Make target t1: 30 µL of 10 mM (exact)
        Add 30 µL of stock with P200.
    2. Make target t2: 30 µL of 1 mM (exact)
        Add 27 µL of diluent with P200.
        Add 3 µL of stock with P20.
        Mix by drawing 15 µL up and down once with P20.

    Plan             Stock  Tubes  Old checker
    Shared tree      33 µL      2  passed
    Separate chains  33 µL      2  passed

    The steps above are the shared tree's.

    """)
}

test "a large tube is mixed with all that the largest pipette holds" with scenarios {
  job = `
    {
      "stock": {"concentration": "10 mM", "volume_ul": 1000, "remainder_ul": 5},
      "tube": {"capacity_ul": 1500, "remainder_ul": 20, "mix_times": 100},
      "pipettes": [
        {"name": "P20", "min_ul": 2, "max_ul": 20},
        {"name": "P200", "min_ul": 20, "max_ul": 200}
      ],
      "targets": [
        {"name": "t1", "concentration": "100 uM", "volume_ul": 980, "tolerance_percent": 0}
      ]
    }
    `

  expect run_job(job) == printed("""
    Use a new tube for each step, and mix it well before you go on.

    1. Make target t1: 1000 µL of 100 uM (exact)
        Add 5 × 198 µL of diluent with P200.
        Add 10 µL of stock with P20.
        Mix by drawing 200 µL up and down 100 times with P200.

    Plan             Stock  Tubes  Old checker
    Shared tree      10 µL      1  passed
    Separate chains  10 µL      1  passed

    The steps above are the shared tree's.

    """)
}

test "of two pipettes of a size, the first listed mixes" with scenarios {
  job = `
    {
      "stock": {"concentration": "10 mM", "volume_ul": 1000, "remainder_ul": 5},
      "tube": {"capacity_ul": 1500, "remainder_ul": 20, "mix_times": 3},
      "pipettes": [
        {"name": "P1000", "min_ul": 100, "max_ul": 1000},
        {"name": "Yellow", "min_ul": 20, "max_ul": 200},
        {"name": "Spare", "min_ul": 20, "max_ul": 200},
        {"name": "P20", "min_ul": 2, "max_ul": 20}
      ],
      "targets": [{"name": "t1", "concentration": "1 mM", "volume_ul": 380, "tolerance_percent": 0}]
    }
    `

  expect run_job(job) == printed("""
    Use a new tube for each step, and mix it well before you go on.

    1. Make target t1: 400 µL of 1 mM (exact)
        Add 360 µL of diluent with P1000.
        Add 40 µL of stock with Yellow.
        Mix by drawing 200 µL up and down 3 times with Yellow.

    Plan             Stock  Tubes  Old checker
    Shared tree      40 µL      1  passed
    Separate chains  40 µL      1  passed

    The steps above are the shared tree's.

    """)
}

test "a stroke is rounded down to a setting on the dial" with scenarios {
  job = `
    {
      "stock": {"concentration": "371 uM", "volume_ul": 1000, "remainder_ul": 5},
      "tube": {"capacity_ul": 1500, "remainder_ul": 20, "mix_times": 5},
      "pipettes": [
        {"name": "P20", "min_ul": 2, "max_ul": 20},
        {"name": "P200", "min_ul": 20, "max_ul": 200},
        {"name": "P1000", "min_ul": 100, "max_ul": 1000, "step_ul": 2}
      ],
      "targets": [{"name": "t1", "concentration": "1 uM", "volume_ul": 200, "tolerance_percent": 0}]
    }
    `

  expect run_job(job) == printed("""
    Use a new tube for each step, and mix it well before you go on.

    1. Make target t1: 742 µL of 1 uM (exact)
        Add 740 µL of diluent with P1000.
        Add 2 µL of stock with P20.
        Mix by drawing 370 µL up and down 5 times with P1000.

    Plan             Stock  Tubes  Old checker
    Shared tree       2 µL      1  passed
    Separate chains   2 µL      1  passed

    The steps above are the shared tree's.

    """)
}

test "a tube with too little above its remainder is mixed without a pipette" with scenarios {
  job = `
    {
      "stock": {"concentration": "7 mM", "volume_ul": 1000, "remainder_ul": 5},
      "tube": {"capacity_ul": 1500, "remainder_ul": 20, "mix_times": 3},
      "pipettes": [
        {"name": "P20", "min_ul": 2, "max_ul": 20},
        {"name": "P200", "min_ul": 20, "max_ul": 200},
        {"name": "P1000", "min_ul": 100, "max_ul": 1000}
      ],
      "targets": [{"name": "t1", "concentration": "1 mM", "volume_ul": 1, "tolerance_percent": 0}]
    }
    `

  expect run_job(job) == printed("""
    Use a new tube for each step, and mix it well before you go on.

    1. Make target t1: 21 µL of 1 mM (exact)
        Add 18 µL of diluent with P20.
        Add 3 µL of stock with P20.
        Mix without a pipette, since there's too little to draw.

    Plan             Stock  Tubes  Old checker
    Shared tree       3 µL      1  passed
    Separate chains   3 µL      1  passed

    The steps above are the shared tree's.

    """)
}

test "a mix_times that's out of range exits with 2" with scenarios {
  times = each(0, 101)
  job = """
    \{
      "stock": \{"concentration": "10 mM", "volume_ul": 1000, "remainder_ul": 5},
      "tube": \{"capacity_ul": 1500, "remainder_ul": 20, "mix_times": {times}},
      "pipettes": [
        \{"name": "P20", "min_ul": 2, "max_ul": 20},
        \{"name": "P200", "min_ul": 20, "max_ul": 200},
        \{"name": "P1000", "min_ul": 100, "max_ul": 1000}
      ],
      "targets": [\{"name": "t1", "concentration": "1 mM", "volume_ul": 200, "tolerance_percent": 1}]
    }
    """

  expect run_job(job) == refused(2, `"tube.mix_times": must be 1 to 100`)
}

// Jobs whose pipettes err.
import server/scenarios
import ../main { printed, refused, run_job }

test "a target's worst case counts every tube that leads to it" with scenarios {
  tolerance = each("5", "4.5622")
  job = """
    \{
      "stock": \{"concentration": "10 mM", "volume_ul": 50, "remainder_ul": 5},
      "tube": \{"capacity_ul": 110, "remainder_ul": 5},
      "pipettes": [
        \{"name": "F10", "min_ul": 10, "max_ul": 10, "error_ul": 0.2},
        \{"name": "F90", "min_ul": 90, "max_ul": 90, "error_percent": 0.5}
      ],
      "targets": [
        \{"name": "t1", "concentration": "100 uM", "volume_ul": 90, "tolerance_percent": {tolerance}},
        \{"name": "t2", "concentration": "100 uM", "volume_ul": 90, "tolerance_percent": {tolerance}}
      ]
    }
    """

  expect run_job(job) == printed("""
    Use a new tube for each step, and mix it well before you go on.

    1. Make tube 1: 100 µL of stock diluted 1 in 10
        Add 90 µL of diluent with F90.
        Add 10 µL of stock with F10.
    2. Make target t1: 100 µL of 100 uM (exact, at worst 4.5622% off)
        Add 90 µL of diluent with F90.
        Add 10 µL of tube 1 with F10.
    3. Make target t2: 100 µL of 100 uM (exact, at worst 4.5622% off)
        Add 90 µL of diluent with F90.
        Add 10 µL of tube 1 with F10.

    Plan             Stock  Tubes  Old checker
    Shared tree      10 µL      3  passed
    Separate chains  20 µL      4  passed

    The steps above are the shared tree's.

    """)
}

test "cheaper chains that error could break aren't printed" with scenarios {
  job = `
    {
      "stock": {"concentration": "10 mM", "volume_ul": 50, "remainder_ul": 5},
      "tube": {"capacity_ul": 60, "remainder_ul": 0},
      "pipettes": [
        {"name": "P10", "min_ul": 1, "max_ul": 10, "error_ul": 0.1},
        {"name": "P100", "min_ul": 20, "max_ul": 100, "error_percent": 0.5}
      ],
      "targets": [
        {"name": "t1", "concentration": "1 mM", "volume_ul": 10, "tolerance_percent": 2.3}
      ]
    }
    `

  expect run_job(job) == printed("""
    Use a new tube for each step, and mix it well before you go on.

    1. Make target t1: 50 µL of 1 mM (exact, at worst 2.2557% off)
        Add 45 µL of diluent with P100.
        Add 5 µL of stock with P10.

    Plan             Stock  Tubes  Old checker
    Shared tree       5 µL      1  passed
    Separate chains   1 µL      1  passed, but unsafe with pipette error

    The steps above are the shared tree's.

    """)
}

test "a target is made larger if error could leave too little" with scenarios {
  job = `
    {
      "stock": {"concentration": "10 mM", "volume_ul": 500, "remainder_ul": 5},
      "tube": {"capacity_ul": 250, "remainder_ul": 5},
      "pipettes": [
        {"name": "F50", "min_ul": 50, "max_ul": 50, "error_ul": 0.25, "error_percent": 0.5}
      ],
      "targets": [
        {"name": "t1", "concentration": "5.01 mM", "volume_ul": 95, "tolerance_percent": 2}
      ]
    }
    `

  expect run_job(job) == printed("""
    Use a new tube for each step, and mix it well before you go on.

    1. Make target t1: 200 µL of 5.01 mM (0.1997% low, at worst 1.1977% off)
        Add 2 × 50 µL of diluent with F50.
        Add 2 × 50 µL of stock with F50.

    Plan              Stock  Tubes  Old checker
    Shared tree      100 µL      1  passed
    Separate chains   50 µL      1  passed, but unsafe with pipette error

    The steps above are the shared tree's.

    """)
}

test "errors of 0 change nothing" with scenarios {
  job = `
    {
      "stock": {"concentration": "10 mM", "volume_ul": 500, "remainder_ul": 5},
      "tube": {"capacity_ul": 250, "remainder_ul": 5},
      "pipettes": [{"name": "F50", "min_ul": 50, "max_ul": 50, "error_ul": 0, "error_percent": 0}],
      "targets": [
        {"name": "t1", "concentration": "5.01 mM", "volume_ul": 95, "tolerance_percent": 2}
      ]
    }
    `

  expect run_job(job) == printed("""
    Use a new tube for each step, and mix it well before you go on.

    1. Make target t1: 100 µL of 5.01 mM (0.1997% low)
        Add 50 µL of diluent with F50.
        Add 50 µL of stock with F50.

    Plan             Stock  Tubes  Old checker
    Shared tree      50 µL      1  passed
    Separate chains  50 µL      1  passed

    The steps above are the shared tree's.

    """)
}

test "a job is refused if error could spoil or overflow every plan" with scenarios {
  (capacity, wanted, volume, tolerance) =
    each((110, "100 uM", 90, "4.55"), (110, "100 uM", 90, "4.5621"), (100, "1 mM", 50, "3"))

  job = """
    \{
      "stock": \{"concentration": "10 mM", "volume_ul": 50, "remainder_ul": 5},
      "tube": \{"capacity_ul": {capacity}, "remainder_ul": 5},
      "pipettes": [
        \{"name": "F10", "min_ul": 10, "max_ul": 10, "error_ul": 0.2},
        \{"name": "F90", "min_ul": 90, "max_ul": 90, "error_percent": 0.5}
      ],
      "targets": [
        \{"name": "t1", "concentration": "{wanted}", "volume_ul": {volume},
          "tolerance_percent": {tolerance}}
      ]
    }
    """

  expect run_job(job) == refused(
    1,
    "found no way to make t1. A wider tolerance, a larger tube or a more accurate pipette may help",
  )
}

test "a refusal gives the stock that's needed at worst" with scenarios {
  job = `
    {
      "stock": {"concentration": "10 mM", "volume_ul": 25, "remainder_ul": 5},
      "tube": {"capacity_ul": 110, "remainder_ul": 10},
      "pipettes": [
        {"name": "F10", "min_ul": 10, "max_ul": 10, "error_ul": 0.2},
        {"name": "F90", "min_ul": 90, "max_ul": 90, "error_percent": 0.5}
      ],
      "targets": [
        {"name": "t1", "concentration": "100 uM", "volume_ul": 80, "tolerance_percent": 5},
        {"name": "t2", "concentration": "100 uM", "volume_ul": 80, "tolerance_percent": 5},
        {"name": "t3", "concentration": "100 uM", "volume_ul": 80, "tolerance_percent": 5},
        {"name": "t4", "concentration": "100 uM", "volume_ul": 80, "tolerance_percent": 5},
        {"name": "t5", "concentration": "100 uM", "volume_ul": 80, "tolerance_percent": 5},
        {"name": "t6", "concentration": "100 uM", "volume_ul": 80, "tolerance_percent": 5},
        {"name": "t7", "concentration": "100 uM", "volume_ul": 80, "tolerance_percent": 5},
        {"name": "t8", "concentration": "100 uM", "volume_ul": 80, "tolerance_percent": 5},
        {"name": "t9", "concentration": "100 uM", "volume_ul": 80, "tolerance_percent": 5}
      ]
    }
    `

  expect run_job(job) == refused(
    1,
    "the best plan found needs 26 µL of stock, counting its remainder and the pipettes' error, but there's only 25 µL",
  )
}

test "a pipette that may move nothing exits with 2" with scenarios {
  job = `
    {
      "stock": {"concentration": "10 mM", "volume_ul": 1000, "remainder_ul": 5},
      "tube": {"capacity_ul": 1500, "remainder_ul": 20},
      "pipettes": [
        {"name": "P20", "min_ul": 2, "max_ul": 20, "error_ul": 1.5, "error_percent": 25}
      ],
      "targets": [{"name": "t1", "concentration": "1 mM", "volume_ul": 200, "tolerance_percent": 1}]
    }
    `

  expect run_job(job) == refused(2, `"pipettes[0]": the error at min_ul must be less than min_ul`)
}

// The units and the names that a job may have.
import server/scenarios
import ../main { printed, refused, run_file, run_job }

test "a job in a file may have mass units" with scenarios {
  job = `
    {
      "stock": {"concentration": "1 mg/mL", "volume_ul": 1000, "remainder_ul": 5},
      "tube": {"capacity_ul": 1500, "remainder_ul": 20},
      "pipettes": [
        {"name": "P20", "min_ul": 2, "max_ul": 20},
        {"name": "P200", "min_ul": 20, "max_ul": 200},
        {"name": "P1000", "min_ul": 100, "max_ul": 1000}
      ],
      "targets": [
        {"name": "t1", "concentration": "100 ng/µl", "volume_ul": 180, "tolerance_percent": 0}
      ]
    }
    `

  expect run_file(job) == printed("""
    Use a new tube for each step, and mix it well before you go on.

    1. Make target t1: 200 µL of 100 ng/µl (exact)
        Add 180 µL of diluent with P200.
        Add 20 µL of stock with P20.

    Plan             Stock  Tubes  Old checker
    Shared tree      20 µL      1  passed
    Separate chains  20 µL      1  passed

    The steps above are the shared tree's.

    """)
}

test "a target that's stronger than the stock exits with 2" with scenarios {
  job = `
    {
      "stock": {"concentration": "1 mM", "volume_ul": 50, "remainder_ul": 5},
      "tube": {"capacity_ul": 1500, "remainder_ul": 20},
      "pipettes": [{"name": "P200", "min_ul": 2, "max_ul": 200}],
      "targets": [{"name": "A", "concentration": "5 M", "volume_ul": 100, "tolerance_percent": 0}]
    }
    `

  expect run_job(job) == refused(2, "target A: 5 M is stronger than the stock")
}

test "a logarithm exits with 2" with scenarios {
  unit = each("Lg CFU/mL", "LG CFU/mL", "Ln CFU/mL", "pH units")
  job = """
    \{
      "stock": \{"concentration": "8 {unit}", "volume_ul": 1000, "remainder_ul": 5},
      "tube": \{"capacity_ul": 1500, "remainder_ul": 20},
      "pipettes": [
        \{"name": "P20", "min_ul": 2, "max_ul": 20},
        \{"name": "P200", "min_ul": 20, "max_ul": 200}
      ],
      "targets": [
        \{"name": "t1", "concentration": "6 {unit}", "volume_ul": 100, "tolerance_percent": 0}
      ]
    }
    """

  expect run_job(job) == refused(
    2,
    "stock: \"8 {unit}\" isn't an amount above zero and a linear unit, such as \"2.5 nM\"",
  )
}

test "a unit of the European Pharmacopoeia isn't taken for a pH" with scenarios {
  job = `
    {
      "stock": {"concentration": "8 Ph. Eur. U/mL", "volume_ul": 1000, "remainder_ul": 5},
      "tube": {"capacity_ul": 1500, "remainder_ul": 20},
      "pipettes": [
        {"name": "P20", "min_ul": 2, "max_ul": 20},
        {"name": "P200", "min_ul": 20, "max_ul": 200}
      ],
      "targets": [
        {"name": "t1", "concentration": "6 Ph. Eur. U/mL", "volume_ul": 100, "tolerance_percent": 0}
      ]
    }
    `

  expect run_job(job) == printed("""
    Use a new tube for each step, and mix it well before you go on.

    1. Make target t1: 120 µL of 6 Ph. Eur. U/mL (exact)
        Add 30 µL of diluent with P200.
        Add 90 µL of stock with P200.

    Plan             Stock  Tubes  Old checker
    Shared tree      90 µL      1  passed
    Separate chains  90 µL      1  passed

    The steps above are the shared tree's.

    """)
}

test "names that differ only in spacing exit with 2" with scenarios {
  job = `
    {
      "stock": {"concentration": "10 mM", "volume_ul": 1000, "remainder_ul": 5},
      "tube": {"capacity_ul": 1500, "remainder_ul": 20},
      "pipettes": [
        {"name": "P20", "min_ul": 2, "max_ul": 20},
        {"name": "P200", "min_ul": 20, "max_ul": 200},
        {"name": "P1000", "min_ul": 100, "max_ul": 1000}
      ],
      "targets": [
        {"name": "low dose", "concentration": "1 mM", "volume_ul": 200, "tolerance_percent": 1},
        {"name": "low  dose ", "concentration": "2 mM", "volume_ul": 200, "tolerance_percent": 1}
      ]
    }
    `

  expect run_job(job) == refused(2, "two targets are named low dose")
}

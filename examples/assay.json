{
  "stock": {"concentration": "10 mM", "volume_ul": 50, "remainder_ul": 5},
  "tube": {"capacity_ul": 1500, "remainder_ul": 20},
  "pipettes": [
    {"name": "P20", "min_ul": 2, "max_ul": 20},
    {"name": "P200", "min_ul": 20, "max_ul": 200},
    {"name": "P1000", "min_ul": 100, "max_ul": 1000, "step_ul": 2}
  ],
  "targets": [
    {"name": "high", "concentration": "1 uM", "volume_ul": 200, "tolerance_percent": 1},
    {"name": "middle", "concentration": "300 nM", "volume_ul": 200, "tolerance_percent": 1},
    {"name": "low", "concentration": "75 nM", "volume_ul": 200, "tolerance_percent": 2}
  ]
}

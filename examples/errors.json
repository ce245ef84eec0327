{
  "stock": {"concentration": "10 mM", "volume_ul": 50, "remainder_ul": 5},
  "tube": {"capacity_ul": 1500, "remainder_ul": 20},
  "pipettes": [
    {"name": "P20", "min_ul": 2, "max_ul": 20, "error_ul": 0.1, "error_percent": 0.5},
    {"name": "P200", "min_ul": 20, "max_ul": 200, "error_ul": 0.4, "error_percent": 0.6},
    {"name": "P1000", "min_ul": 100, "max_ul": 1000, "error_ul": 2, "error_percent": 0.6}
  ],
  "targets": [
    {"name": "high", "concentration": "10 uM", "volume_ul": 200, "tolerance_percent": 6},
    {"name": "low", "concentration": "3 uM", "volume_ul": 200, "tolerance_percent": 6}
  ]
}

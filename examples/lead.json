{
  "name": "Lead standards",
  "setup": {
    "unit": "mg/L",
    "stock": {"name": "Lead, lot 7", "strength": 1000, "uncertainty_percent": 0.2, "volume_ml": 50},
    "pipettes": [
      {"name": "P1000", "min_ml": 0.1, "max_ml": 1, "step_ml": 0.002, "tolerance_ml": 0.008},
      {"name": "bulb 5", "min_ml": 5, "max_ml": 5, "tolerance_ml": 0.015},
      {"name": "bulb 10", "min_ml": 10, "max_ml": 10, "tolerance_ml": 0.02}
    ],
    "flasks": [
      {"size_ml": 50, "count": 2, "tolerance_ml": 0.06},
      {"size_ml": 100, "count": 4, "tolerance_ml": 0.1}
    ],
    "targets": [{"strength": 100, "volume_ml": 60}, {"strength": 5, "volume_ml": 60}],
    "target_tolerance_percent": 1,
    "reading_tolerance_percent": 5
  }
}

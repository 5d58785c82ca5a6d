import ./samples { lead, lead_for, lead_json }

test "a setup that makes no sense can't be read" {
  (good, bad) = each(
    (`"strength": 1000`, `"strength": 0`),
    (`"min_ml": 0.1`, `"min_ml": 2`),
    (`"min_ml": 0.1`, `"min_ml": 0.10001`),
    (`"step_ml": 0.002, `, ""),
    (`"name": "5 mL"`, `"name": "10 mL"`),
    (`"size_ml": 50`, `"size_ml": 100`),
    (`"count": 2`, `"count": 0`),
  )

  expect json.try_decode<Setup>(lead_json.replace(good, bad)) is none
}

test "targets overlap if their tolerances so much as touch" {
  expect not lead().has_overlapping_targets()
  expect lead_for([5, 1, 5]).has_overlapping_targets()
  expect lead_for([101, 99]).has_overlapping_targets()  // Both allow 99.99.
  expect not lead_for([101, 98.999]).has_overlapping_targets()
}

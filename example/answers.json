[
  {"policy": "WC-1", "inception": "2015-07-01", "reports": [
    {"filing": 1, "policy_year": 2023, "exposures": [{"class": "5403", "payroll": 1000000}],
     "losses": [{"incurred": 9000}]},
    {"filing": 2, "policy_year": 2024, "exposures": [{"class": "5403", "payroll": 1000000}],
     "losses": [{"incurred": 1800.50, "medical_only": true}]},
    {"filing": 3, "policy_year": 2025, "exposures": [{"class": "5403", "payroll": 1000000}],
     "losses": []},
    {"filing": 4, "policy_year": 2023, "corrects": 1,
     "exposures": [{"class": "5403", "payroll": 1000000}], "losses": [{"incurred": 80000}]}
  ]},
  {"policy": "WC-2", "inception": "2019-07-01", "reports": [
    {"filing": 1, "policy_year": 2023, "exposures": [{"class": "5403", "payroll": 250000}],
     "losses": [{"incurred": 900}]},
    {"filing": 2, "policy_year": 2024, "exposures": [{"class": "5403", "payroll": 265000}],
     "losses": []}
  ]}
]

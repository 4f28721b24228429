[{"effective": "2027-01-01", "split": 20000, "loss_limit": 250000,
  "classes": [{"class": "5403", "rate": 2.5, "primary_share": 0.4}],
  "bands": [{"from": 5000, "weight": 0.1, "ballast": 30000, "max_mod": 1.6}]}]

// Helpers that several modules' tests share.
import time { Date }
import ./reports { Amount, Exposure, Filing, Loss, Report }
import ./values { ValueSet }

pub fn date(text: Str) -> Date { Date.parse(text) else panic("that isn't a date") }

// A report with a payroll of $1,000 and one loss.
pub fn report(
  filing: Filing,
  policy_year: time.Year,
  corrects: Filing? = none,
  incurred: Amount = 10,
) -> Report {
  Report {
    filing,
    policy_year,
    corrects,
    exposures: :sound([Exposure { payroll: 1000 }]),
    losses: :sound([Loss { incurred }]),
  }
}

// The rating values of README.md's example.
pub const readme_values = `
  [{"effective": "2027-01-01", "split": 20000, "loss_limit": 250000,
    "classes": [{"class": "5403", "rate": 2.5, "primary_share": 0.4}],
    "bands": [{"from": 5000, "weight": 0.1, "ballast": 30000, "max_mod": 1.6}]}]
  `

// Two sets of rating values, with every list out of order.
pub const values_file = `
  [{"effective": "2028-01-01", "split": 25000, "loss_limit": 250000,
    "classes": [{"class": "5403", "rate": 2, "primary_share": 0.5}],
    "bands": [{"from": 0, "weight": 0.1, "ballast": 30000, "max_mod": 2}]},
   {"effective": "2027-01-01", "split": 20000, "loss_limit": 250000,
    "classes": [{"class": "8810", "rate": 0.1, "primary_share": 0.5},
                {"class": "5403", "rate": 2.5, "primary_share": 0.4}],
    "bands": [{"from": 75000, "weight": 0.2, "ballast": 40000, "max_mod": 3},
              {"from": 5000, "weight": 0.1, "ballast": 30000, "max_mod": 1.6}]}]
  `

pub fn set_of_2027() -> ValueSet {
  all = values.parse(values_file) catch _ { panic("the sample has no mistakes") }
  all.in_force(date("2027-01-01")) else panic("the sample has a set for 2027")
}

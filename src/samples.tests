// Helpers that several modules' tests share.
import time { Date }
import ./reports { Amount, Exposure, Filing, Loss, Report }

pub fn date(text: Str) -> Date { Date.parse(text) else panic("that isn't a date") }

// A report with a payroll of $1,000 and one loss.
pub fn report(
  filing: Filing,
  policy_year: time.Year,
  corrects: Filing? = none,
  incurred: Amount = 10,
) -> Report {
  Report {
    filing,
    policy_year,
    corrects,
    exposures: :sound([Exposure { payroll: 1000 }]),
    losses: :sound([Loss { incurred }]),
  }
}

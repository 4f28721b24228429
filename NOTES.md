# Notes

## Open questions
- **What is the bureau's API?** SPEC.md doesn't give one, so this program assumes the one in README.md. A real bureau's will differ.
- **Should a rating include the modification factor?** SPEC.md gives no formula, expected loss rates or credibility tables. So a rating is its status and each year's payroll and losses, and no factor is made up.
- **Can one policy year have several reports that add up,** such as one for each state? "A later filing number always wins" is taken to mean no. Each report is a whole year's, and only the latest counts.
- **Can a policy have a short term, a lapse or a new anniversary?** It's assumed not. Its years run twelve months each from its inception, so a year without a report is always missing, and never skipped.
- **What does a policy get if it has no complete year by the cutoff?** It's marked `no_experience`, since `final` would pass for a clean record.

## Rules that must always hold
1. A rating uses the latest policy years that ended at least a year before its date. There are at most three, and no day is counted twice.
2. A year's figures come from its latest filing. A report that was corrected never counts, and the order in which reports arrive makes no difference.
3. A year's payroll and losses are exact to the cent.
4. A rating with a missing report is contingent, never final, and names every missing year.
5. A policy whose reports couldn't be fetched or understood gets no rating at all.
6. The bureau never gets more requests than its limit allows, and gets none during a pause that it asked for.

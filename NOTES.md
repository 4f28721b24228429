# Notes

## Rules that must always hold
1. A rating uses the latest policy years that ended at least a year before its date. There are at most three, and no day is counted twice.
2. A year's figures come from its highest filing that stands. No rating uses two versions of one report, or any version but the latest. The order in which reports arrive makes no difference.
3. A year's payroll and losses are exact to the cent.
4. A rating with a missing report is contingent, never final, and names every missing year. A year is missing only if no report stands for it.
5. A policy whose answer couldn't be fetched or read gets no rating at all.
6. Bad figures stop exactly those ratings that would use them. They never become a zero, a missing year, or an earlier report's figures.
7. The bureau never gets more requests than its limit allows, and gets none during a pause that it asked for.
8. With all else the same, adding or raising a loss never lowers the mod.
9. A mod comes from exactly the reports that its rows show. A missing year adds neither expected nor actual losses, and an unknown class never counts as zero.
10. A mod doesn't depend on how a class's payroll is split into lines, or on the order of any list.
11. A mod is exact, however large the amounts, until it's rounded once.
12. Whenever the time runs out, each listed policy and date gets either its whole rating or an `unrated` row.
13. A rating that's issued is exactly what it would be without `--stop-after`.
14. No rating uses a report that has losses but no exposures.
15. A run marks exactly the policies for which it made no try, so a slice that tries any leaves fewer for the next.
16. The way an amount or a rating value is spelled never changes a rating.

## Other rules
- Without `--values` there's no mod, and `class` and `medical_only` are ignored, even in telling a repeat of a report from a different one.
- Policy years run twelve months each from the inception, so a year without a report is always missing, and never skipped.
- The cutoff is the same day a year before the rating date, or February 28 for a 29th. A year that ends on the cutoff counts.
- A policy that began on February 29 renews on February 28, even in a leap year.
- A report and all its corrections, including corrections of corrections, are versions of one report, even if the original never arrived. Only the version with the highest filing number stands, under the year that it gives. A `corrects` that names the report's own number or a higher one replaces nothing. Nor does a `corrects` of 0 if there's no filing 0, and a report that differs only by having it is an exact repeat. A correction that names a reused number is a version of each report that has it.
- Filing numbers are unique within a policy. A policy is unrated if a different report shares the number of the one that counts for a year in the period or before the inception, or of a later one that's filed under that year. If none counts, that goes for any of the year's reports. An exact repeat is harmless, even of bad amounts and however they're spelled, and so is any other reuse of a number. A report whose lines are reordered or split another way is a different one.
- A policy is unrated if any report's `filing`, `policy_year` or `corrects` can't be read (as when it's in quotes or has an exponent), if a report gives one of those or one of its lists twice, if a report stands for a year before its inception, or if the answer isn't JSON (as with a bare `NaN`) or is over 256 MiB.
- A report has bad figures if it has losses but no exposures, its `exposures` or `losses` is absent or isn't a list, or an amount is absent, negative, not a number, over 2^63 - 1 cents, or has a fraction of a cent. A report with bad figures still replaces what it corrects, and outranks earlier filings.
- A rating is unrated if a report that counts in its period has bad figures, or adds up to more than 2^63 - 1 cents. Standard error names the policy, the filing number and the first thing that's wrong. The policy's other rating dates are judged on their own.
- With `--values`, a rating is also unrated if a report that counts in its period has a `class` that's absent, isn't text or isn't in the rating's set, even on a payroll of 0, or a `medical_only` that isn't true, false or null. So is one with either field twice in a line. Whenever a policy's reports stop a rating, standard error then names the rating date too.
- With `--values`, reports that share a number are different if a line differs in its class, or in whether it's medical-only. An absent `medical_only`, null and false are the same.
- The values file is checked in full before the first request, even its sets that no rating uses, and its first mistake is named. Fields that it doesn't define are ignored.
- The whole list is checked before the first request. Other columns, and spaces around cells, are ignored. A second `policy` or `rating_date` column is refused. A policy cell with a line break is refused with the line on which its row starts. A lone carriage return outside quotes isn't CSV, in any column, and is refused with its own line.
- Each policy is fetched once, and a repeated row is rated once. Ratings are grouped by policy, in the order in which the policies are first listed.
- Requests go one at a time. Each waits just over `--per` divided by `--limit` after the last answer, and the first waits that long too, in case another run has just ended. `--per` is a minute by default, and at most 24 hours.
- `Retry-After` is obeyed on any response, even a run's last or one whose body breaks off. If there are several, on their own lines or joined by commas, the longest counts. It's waited out however long it is, even past `--stop-after`, and so is a pause of unknown length. A run never exits during a pause.
- A date that ends in `UTC`, `+0000` or `-0000` is read like one that ends in `GMT`, in `Retry-After` and in `Date`.
- A pause of unknown length lasts one whole `--per`. That's a `Retry-After` that can't be read, a 429 without one, or any response whose headers can't be read: those that break off, are malformed or are too large, and those of a redirect that breaks off. Headers that stall for the whole 30 seconds can't be told from silence, and get no pause.
- A request has 30 seconds. One that's lost or cut off, or gets a 408, 500, 502, 503 or 504, is tried four times in all. A 429, or a 503 with `Retry-After`, doesn't count toward those. A redirect isn't followed.
- If the bureau can't be reached in any of a policy's tries, can't make a secure connection at all, answers 401, or puts one request off 20 times, the rest of the list is left unrated without asking. A bureau that connects and never answers is tried for each policy.
- No request goes out once `--stop-after` has passed. A request is out from when it starts to connect, which is also when its 30 seconds start.
- The list is worked strictly in order, so the run stops asking as soon as its next request couldn't go out in time. It doesn't skip a policy that's waiting for another try to reach a later one.
- A policy is left for lack of time if it was still owed a request, whether its first or another try. It gets a message of its own only if it had a try. One whose last try fails, even after the time is up, has its usual message and isn't counted. Nor is the rest of a list that the run has given up on.

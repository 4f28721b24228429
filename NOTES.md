# Notes

## Rules that must always hold
1. A rating uses the latest policy years that ended at least a year before its date. There are at most three, and no day is counted twice.
2. A year's figures come from its highest filing that stands. No rating uses two versions of one report, or any version but the latest.
3. A year's payroll and losses are exact to the cent. A mod is exact, however large the amounts, until it's rounded once.
4. A rating with a missing report is contingent, never final, and names every missing year. A year is missing only if no report stands for it.
5. A policy whose answer couldn't be fetched or read gets no rating at all.
6. Bad figures, which include losses without exposures, stop exactly those ratings that would use them. They never become a zero, a missing year, or an earlier report's figures.
7. No rating or mod depends on the order of the reports or of any other list, on how a class's payroll is split into lines, or on how an amount or a rating value is spelled.
8. A mod comes from exactly the reports that its rows show. A missing year adds neither expected nor actual losses, and an unknown class never counts as zero.
9. With all else the same, adding or raising a loss never lowers the mod.
10. The bureau never gets more requests than its limit allows, and gets none during a pause that it asked for.
11. Whenever the time runs out, each listed policy and date gets either the whole rating that it would have without `--stop-after`, or an `unrated` row.
12. A run marks exactly the policies for which it made no try, so a slice that tries any leaves fewer for the next.

## Other rules

### The list
- The whole list is checked before the first request. Other columns, and spaces around cells, are ignored. A second `policy` or `rating_date` column is refused.
- A policy cell with a line break is refused with the line on which its row starts. Other columns may have line breaks in quotes. A lone carriage return outside quotes isn't CSV, in any column, and is refused with its own line.
- Each policy is fetched once, and a repeated row is rated once. Ratings are grouped by policy, in the order in which the policies are first listed.

### Policy years
- Policy years run twelve months each from the inception, so a year without a report is always missing, and never skipped. A year is named for the calendar year in which it starts.
- The cutoff is the same day a year before the rating date, or February 28 for a 29th. A year that ends on the cutoff counts.
- A policy that began on February 29 renews on February 28, even in a leap year.

### Reports
- An answer has to name exactly the policy that was asked for. Fields that the program doesn't use are ignored, there and in the values file.
- A report and all its corrections, including corrections of corrections, are versions of one report, even if the original never arrived. Only the version with the highest filing number stands, under the year that it gives. A correction that names a reused number is a version of each report that has it.
- A `corrects` that names the report's own number replaces nothing. A `corrects` of 0 counts as absent unless the policy has a filing 0, even in telling whether a report is a repeat.
- A policy is unrated if a different report shares the number of the one that counts for a year in the period or before the inception, or of a later one that's filed under that year. If none counts, that goes for any of the year's reports. Any other reuse of a number is harmless.
- An exact repeat of a report is harmless, even of bad amounts and however they're spelled. A report whose lines are reordered or split another way is a different one. With `--values`, and only then, so is one in which a line differs in its class, or in whether it's medical-only.
- A policy is unrated if any report's `filing`, `policy_year` or `corrects` can't be read, as when it's in quotes or has an exponent (`3.0` is read as 3). So it is if a report gives one of those or one of its lists twice, if a report stands for a year before the inception, or if the answer isn't JSON (as with a bare `NaN`) or is over 256 MiB.
- An amount or a rating value may be in quotes. It's then an optional sign, one or more digits with at most one point before, among or after them, and an optional exponent as in JSON, such as `"0000250000"`, `".5"` or `"1.25E7"`. Its exact value has the usual limits, and any other text is refused.
- A report has bad figures if its `exposures` or `losses` is absent or isn't a list, or an amount is absent, negative, not a number, over 2^63 - 1 cents, or has a fraction of a cent. So does one with any loss, even of 0, and an empty `exposures`. One with both lists empty, or with a stated payroll of 0, is sound. A report with bad figures still replaces what it corrects, and outranks earlier filings.
- A rating is also unrated if a report that counts in its period adds up to more than 2^63 - 1 cents. For that or for bad figures, standard error names the policy, the filing number and the first thing that's wrong.

### Rating values and mods
- The values file is checked in full before the first request, even its sets that no rating uses, and its first mistake is named. Every listed rating date needs a set.
- Every field is needed, and no list can be empty. No `effective` repeats, nor a `class` or `from` within a set.
- `split`, `loss_limit`, `from` and `ballast` are amounts, like payroll. `split` is at most `loss_limit`, and `ballast` is above zero. `rate` is from 0 to 100, and `primary_share` and `weight` from 0 to 1, with up to four decimals. `max_mod` is from 1 to 100, with up to two.
- With `--values`, a rating is unrated if a report that counts in its period has a `class` that's absent, isn't text or doesn't exactly match one in the rating's set, even on a payroll of 0, or a `medical_only` that isn't true, false or null. So is one with either field twice in a line. Whenever a policy's reports stop a rating, standard error then names the rating date too.
- A `medical_only` that's absent or null is false.
- Halves round up. Each class's total payroll for a year times `rate`/100 is rounded to the cent, and that times `primary_share` is rounded again. Each part of a medical-only loss is rounded to the cent. `losses` still shows the full total.
- `expected`, `expected_primary`, `primary` and `excess` are the year's, and are blank if its report is missing. `weight`, `ballast` and `mod` are the rating's, on each of its rows, and below every band the first two are blank. With no reported year, or if unrated, all seven are blank.

### Requests
- BUREAU_TOKEN is only sent by https, or to this machine.
- Requests go one at a time. Each waits just over `--per` divided by `--limit` after the last answer, and the first waits that long too, in case another run has just ended. `--per` is a minute by default, and at most 24 hours.
- `Retry-After` is obeyed on any response, even a run's last or one whose body breaks off, however long it is. If there are several, on their own lines or joined by commas, the longest counts. A run never exits during a pause.
- A date that ends in `UTC`, `+0000` or `-0000` is read like one that ends in `GMT`, in `Retry-After` and in `Date`.
- A 429 without `Retry-After` gets a pause of one `--per`, as damaged headers do. Headers count as damaged if they break off, are malformed or are too large, or belong to a redirect that breaks off.
- A request has 30 seconds. One that's lost or cut off, or gets a 408, 500, 502, 503 or 504, is tried four times in all. A 429, or a 503 with `Retry-After`, puts it off, and doesn't count toward those. A redirect isn't followed.
- If the bureau can't be reached in any of a policy's tries, can't make a secure connection at all, answers 401, or puts one request off 20 times, the rest of the list is marked `not_tried`. A bureau that connects and never answers is tried for each policy.

### Running out of time
- `--stop-after` is from 1ms to 24h, and counts from the start of the run. A request is out from when it starts to connect, which is also when its 30 seconds start. One that's out keeps them, and its answer is used.
- The list is worked strictly in order, so the run stops asking as soon as its next request couldn't go out in time. It doesn't skip a policy that's waiting for another try to reach a later one.
- A policy is left for lack of time if it was still owed a request, whether its first or another try, and one line on standard error counts those policies. One whose last try fails, even after the time is up, has its usual message and isn't counted. Nor is the rest of a list that the run has given up on.
- A policy that's cut off between tries isn't marked `not_tried`, and standard error names it, with what its last try got. A refused connection is a try.

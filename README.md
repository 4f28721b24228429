# unitstat

An underwriter who renews a workers' compensation policy needs its experience modification, or mod, which depends on loss reports that are filed year by year. unitstat fetches those reports from a rating bureau, within the bureau's request limit. It totals payroll and losses for the three policy years that end at least a year before the rating date, and it can work out the mod. If a report hasn't arrived, the rating is contingent and names the missing years.

## Try it
This example needs Stet and Python 3, but no real bureau. From the top of the project, build the program:

    stet build

Then rate the two policies in example/renewals.csv, against a made-up bureau that lasts for this one command:

    python3 example/bureau.py tmp/main --limit 600 --values example/values.json example/renewals.csv

It prints a row for each policy year:

    policy,rating_date,status,missing_years,year_start,year_end,filing,payroll,losses,expected,expected_primary,primary,excess,weight,ballast,mod
    WC-1,2027-07-01,final,,2023-07-01,2024-07-01,4,1000000.00,80000.00,25000.00,10000.00,20000.00,60000.00,0.1000,30000.00,0.92
    WC-1,2027-07-01,final,,2024-07-01,2025-07-01,2,1000000.00,1800.50,25000.00,10000.00,540.15,0.00,0.1000,30000.00,0.92
    WC-1,2027-07-01,final,,2025-07-01,2026-07-01,3,1000000.00,0.00,25000.00,10000.00,0.00,0.00,0.1000,30000.00,0.92
    WC-2,2027-07-01,contingent,2025,2023-07-01,2024-07-01,1,250000.00,900.00,6250.00,2500.00,900.00,0.00,0.1000,30000.00,0.88
    WC-2,2027-07-01,contingent,2025,2024-07-01,2025-07-01,2,265000.00,0.00,6625.00,2650.00,0.00,0.00,0.1000,30000.00,0.88
    WC-2,2027-07-01,contingent,2025,2025-07-01,2026-07-01,,,,,,,,0.1000,30000.00,0.88

WC-1 has all three reports, and filing 4 has corrected its 2023, so its mod of 0.92 is final. WC-2's report for 2025 hasn't arrived, so its mod of 0.88 is contingent.

## Rating your own list
The list is a CSV file with the columns `policy` and `rating_date`. Give the bureau's address and its request limit, which here is 60 a minute. If the bureau needs a bearer token, set BUREAU_TOKEN too.

    export BUREAU_URL=https://bureau.example
    tmp/main --limit 60 --per 1m renewals.csv > ratings.csv

| Status | Meaning |
|-|-|
| `final` | Every year has its report. |
| `contingent` | There's no report for the years in `missing_years`. |
| `no_experience` | The policy is too new to have a year that counts. |
| `unrated` | The reports couldn't be fetched or trusted, and standard error says why. `missing_years` says `not_tried` if the run never tried to fetch them. |

The exit code is 1 if any row is unrated, 2 for a mistake in the options, settings, list or values, and 3 if the output couldn't be written.

To reissue ratings later, give their rows back as the list, with `--values` again if you want mods:

    grep -E '^policy,|,(contingent|unrated),' ratings.csv | tmp/main --limit 60 > reissued.csv

### Working in slices
With `--stop-after TIME`, a run starts no request after that time, and leaves the rest of its list unrated. Give the `not_tried` rows to the next run, until there are none:

    tmp/main --limit 60 --stop-after 1h renewals.csv > first.csv
    grep -E '^policy,|,unrated,not_tried,' first.csv | tmp/main --limit 60 --stop-after 1h > second.csv

Then gather every slice's other unrated rows for a last run:

    { head -n 1 first.csv; grep -h ',unrated,,' first.csv second.csv; } | tmp/main --limit 60 > last.csv

To put an urgent renewal first, add it just below the header with as many cells as that has, as in `WC-7,2027-07-01,,,,,,,`.

### The mod
`--values FILE` adds the last seven columns of the example. The file lists sets of rating values, and a rating uses the latest set that's effective by its date. This is example/values.json:

    [{"effective": "2027-01-01", "split": 20000, "loss_limit": 250000,
      "classes": [{"class": "5403", "rate": 2.5, "primary_share": 0.4}],
      "bands": [{"from": 5000, "weight": 0.1, "ballast": 30000, "max_mod": 1.6}]}]

A class's expected losses are `rate` dollars for each $100 of its payroll, and `primary_share` of them are primary. Each actual loss is cut to `loss_limit`. Up to `split` of it is primary and the rest is excess, and a medical-only loss counts at 30%.

The mod uses the totals of the reported years, and the band with the highest `from` that their expected losses reach. It's 1.00 below every band. Otherwise it's this, rounded to two decimals and cut to `max_mod`:

    (primary + weight*excess + (1-weight)*(expected-expected_primary) + ballast) / (expected+ballast)

### What the bureau has to send
`GET $BUREAU_URL/reports?policy=WC-1` should return every report on file, or 404 for an unknown policy. Each entry in [example/answers.json](example/answers.json) is one such answer. Amounts are in dollars, and `class` and `medical_only` are only read for a mod. A correction names the filing that it `corrects`, and has to restate the whole report.

[NOTES.md](NOTES.md) has the finer rules, such as those for rounding, bad figures and trying again.

## Limits that you should know
Nothing has been tried against a real bureau.

These can give a wrong or missing rating with no warning:
- Separate reports for several states don't add up. Only the year's highest filing counts, and the rating can still be `final`.
- A `corrects` that names a higher number leaves both reports standing, so one loss can count in two years.
- A bureau that has a filing 0 and also writes `"corrects": 0` on originals loses reports, since they're all taken as corrections of that filing.
- A rating date before the inception gives `no_experience`, and a report for a far future year is ignored.
- A stray quote in the list, such as a ditto mark, can swallow rows. Everything up to the next quote is one cell, and the policies in it get no row.

These can leave policies unrated:
- A few seconds of refused connections, or one request that's put off 20 times, can leave the rest of a list unrated.
- By https, an answer with no stated length is refused unless the server closes TLS properly.

These affect the request limit, pauses and time:
- A run can't see other runs. If several use the bureau at once, divide the limit among them, and stop the others if one reports a pause. If you kill a run during a pause, wait out the rest before you start another.
- If a response's headers are damaged, or its `Retry-After` can't be read, the pause is a guess of one `--per`. Headers that stall get no pause.
- A pause can keep a run going long past `--stop-after`. The rows are written on time, but the run exits only when the pause is over, so that the next run doesn't ask during it.
- A slow connection can deliver a request after `--stop-after`.

## What's proved
`stet prove` shows that these hold for every input, in any run that doesn't crash.

**Ratings**
- A rating has the latest three complete policy years that end at least a year before its date, or all that there are. They never overlap.
- Each year has the exact totals of its highest filing that no correction has replaced. No rating uses two versions of one report.
- A rating is contingent exactly when one of its years has no report left, and its missing years are just those.
- A report with bad figures, or with losses but no exposures, stops any rating that would use it. It never becomes a zero or a missing year.
- Apart from what a mod needs, the reports stop a rating only for such figures, a total that's too large, a report from before the inception or a filing number that's reused.
- The order of the reports makes no difference, and nor does an exact repeat.

**Mods**
- A mod follows the rules above exactly, with the right set and band, from just the reports that its rows show.
- A mod is refused exactly when one of those reports has an unknown class, or a `class` or `medical_only` that can't be read.
- Adding or raising a loss never lowers the mod. It makes no difference how a class's payroll is split into lines.

**Answers and rows**
- A rating is written only from a successful answer about that policy, and has the amounts that the bureau sent. This trusts the JSON library, and the code that gives each number one spelling.
- Once work on the list has begun, every policy and date gets a whole rating or an `unrated` row, unless writing fails.
- A rating's rows have its status, and each year's own figures. A year's figures are blank exactly when its report is missing.

**Requests**
- Every call to the HTTP client first waits for its turn from the rate limiter, and none starts once the run's stop time has passed.
- After each request, the limiter is told to wait long enough for the limit, and for the longest pause that was read from the response. A 429 always gets a pause.
- A policy is treated as not tried exactly when its fetch made no try, so never after a request for it.

## What's only tested
`stet test --scripts` checks the rest on examples and made-up cases.
- **Timing.** The proofs stop at the rate limiter and the HTTP client. Tests check that requests reach the bureau within its limit and never during a pause, that `Retry-After` is read rightly, and that `--stop-after` sets the stop time.
- **Fetching.** Tests check the address that's asked for, the limits of time and size, what counts as a try, and when a run tries again or gives up.
- **Reading.** Tests check how the options, the list, the values file and each `class` and `medical_only` are read. They also check which fields are needed, which amounts are valid, that spelling makes no difference, and when a bad report is only a repeat.
- **Writing.** Tests check the CSV text, the `missing_years` cell, the order of the rows, the messages and the exit code.
- **Getting an answer.** Tests check that the largest amounts don't overflow, that a policy which can be rated isn't left unrated, and that with `--values` no rating is written without its mod.

Whole runs are also compared with a separate, plain model of the rules, in src/model.tests.

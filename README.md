# unitstat

Gathers each workers' compensation policy's unit statistical reports from a rating bureau, and totals payroll and losses for the three policy years that end at least a year before its rating date. If a report hasn't arrived, the rating is contingent and names the missing years. Given rating values, it also works out the experience modification, or mod.

## Try it
This example needs Stet and Python 3, but no real bureau. From the top of the project, build the program:

    stet build

Then rate the two policies in example/renewals.csv, against a made-up bureau that lasts for this one command:

    python3 example/bureau.py tmp/main --limit 600 --values example/values.json example/renewals.csv

It prints a row for each policy year:

    policy,rating_date,status,missing_years,year_start,year_end,filing,payroll,losses,expected,expected_primary,primary,excess,weight,ballast,mod
    WC-1,2027-07-01,final,,2023-07-01,2024-07-01,4,1000000.00,80000.00,25000.00,10000.00,20000.00,60000.00,0.1000,30000.00,0.92
    WC-1,2027-07-01,final,,2024-07-01,2025-07-01,2,1000000.00,1800.50,25000.00,10000.00,540.15,0.00,0.1000,30000.00,0.92
    WC-1,2027-07-01,final,,2025-07-01,2026-07-01,3,1000000.00,0.00,25000.00,10000.00,0.00,0.00,0.1000,30000.00,0.92
    WC-2,2027-07-01,contingent,2025,2023-07-01,2024-07-01,1,250000.00,900.00,6250.00,2500.00,900.00,0.00,0.1000,30000.00,0.88
    WC-2,2027-07-01,contingent,2025,2024-07-01,2025-07-01,2,265000.00,0.00,6625.00,2650.00,0.00,0.00,0.1000,30000.00,0.88
    WC-2,2027-07-01,contingent,2025,2025-07-01,2026-07-01,,,,,,,,0.1000,30000.00,0.88

WC-1 has all three reports, and filing 4 has corrected its 2023, so its mod of 0.92 is final. WC-2's report for 2025 hasn't arrived, so its mod of 0.88 is contingent.

## Running it
`stet build` writes the program to tmp/main. List the policies in renewals.csv:

    policy,rating_date
    WC-1,2027-07-01

A list is refused if a policy cell has a line break. Other columns are ignored, and may have line breaks in quotes. **So a stray quote there, such as a ditto mark, can swallow rows:** all up to the next quote is one cell, and the policies in it get no row and no warning.

Then give the bureau's address and its request limit, here 60 a minute:

    export BUREAU_URL=https://bureau.example
    tmp/main --limit 60 --per 1m renewals.csv > ratings.csv

If the bureau needs a bearer token, set BUREAU_TOKEN. It's only sent by https, or to this machine. ratings.csv has a row for each policy year:

    policy,rating_date,status,missing_years,year_start,year_end,filing,payroll,losses
    WC-1,2027-07-01,contingent,2025,2023-07-01,2024-07-01,3,250000.00,1800.50
    WC-1,2027-07-01,contingent,2025,2024-07-01,2025-07-01,2,265000.00,0.00
    WC-1,2027-07-01,contingent,2025,2025-07-01,2026-07-01,,,

| Status | Meaning |
|-|-|
| `final` | Every year has its report. |
| `contingent` | No report stands for `missing_years`: none has arrived, or a correction moved it to another year. A year is named for the calendar year in which it starts. |
| `no_experience` | The policy is too new to have a complete year by the cutoff. |
| `unrated` | The reports couldn't be fetched or trusted, time ran out before they were, or one that this rating needs has bad figures, or with `--values` a bad `class` or `medical_only`. Standard error says why. `missing_years` has `not_tried` if the run made no try for the policy, because time ran out or it gave up on the list. |

To reissue ratings later, tried or not, give their rows back as the list, with `--values` again if you want mods:

    grep -E '^policy,|,(contingent|unrated),' ratings.csv | tmp/main --limit 60 > reissued.csv

It exits with 1 if any row is unrated, 2 for a mistake in the options, settings, list or values, and 3 if the output couldn't be written.

A run can't see other runs. If several use the bureau at once, divide the limit among them, and stop the others if one reports a pause. If you kill a run during a pause, wait for the rest of it before you start another. If a response's headers are damaged on the way, or its `Retry-After` can't be read, the length of its pause is a guess, which NOTES.md gives.

## Working in slices
`--stop-after TIME`, from 1ms to 24h and counted from the start of the run, sends no request after that time. One that's already out keeps its 30 seconds, and its answer is used. Each policy that's left gets an `unrated` row for each of its dates, and one line on standard error counts those policies. Those that got no try are marked `not_tried`, and a refused connection is a try. One that's cut off between tries isn't marked, and standard error names it, with what its last try got. Give the marked rows to the next run, until there are none:

    tmp/main --limit 60 --stop-after 1h renewals.csv > first.csv
    grep -E '^policy,|,unrated,not_tried,' first.csv | tmp/main --limit 60 --stop-after 1h > second.csv

Then gather every slice's other unrated rows for a last run:

    { head -n 1 first.csv; grep -h ',unrated,,' first.csv second.csv; } | tmp/main --limit 60 > last.csv

Urgent renewals go just below the header, with as many cells as it has, as in `WC-7,2027-07-01,,,,,,,`.

**A pause can keep a run going past its time.** If the bureau has asked for one, or may have, the remaining rows are still written on time, but the run exits only when the pause is over. Otherwise the next run would ask during it.

## The mod
Add `--values values.json`, a list of sets of rating values. All of a rating's years use the set with the latest `effective` on or before its rating date, and every listed date needs one.

    [{"effective": "2027-01-01", "split": 20000, "loss_limit": 250000,
      "classes": [{"class": "5403", "rate": 2.5, "primary_share": 0.4}],
      "bands": [{"from": 5000, "weight": 0.1, "ballast": 30000, "max_mod": 1.6}]}]

| Field | What it may be |
|-|-|
| `split`, `loss_limit`, `from`, `ballast` | An amount, like payroll. `split` is at most `loss_limit`, and `ballast` is above zero. |
| `rate` | 0 to 100, with up to four decimals. |
| `primary_share`, `weight` | 0 to 1, with up to four decimals. |
| `max_mod` | 1 to 100, with up to two decimals. |

Every field is needed. Lists come in any order, and can't be empty. No `effective` repeats, nor a `class` or `from` within a set.

Seven more columns then follow `losses`. Halves round up. The first four are the year's, and are blank if its report is missing:
- `expected` and `expected_primary`. Each class's total payroll times `rate`/100 is rounded to the cent, and that times `primary_share` is rounded again. The year shows the sums.
- `primary` and `excess`. Each loss is cut to `loss_limit`. Up to `split` is primary, and the rest is excess. Each part of a medical-only loss counts at 30%, rounded to the cent. `losses` still shows the full total.

`weight`, `ballast` and `mod` are the rating's, on each of its rows. They use the totals of the reported years, even if the rating is contingent, and the band with the highest `from` at or below `expected`. The mod is this, rounded once to two decimals and cut to `max_mod`:

    (primary + weight*excess + (1-weight)*(expected-expected_primary) + ballast) / (expected+ballast)

Below every band the mod is 1.00, and `weight` and `ballast` are blank. With no reported year, or if unrated, all seven are blank.

## The bureau's API
`GET $BUREAU_URL/reports?policy=WC-1` returns every report on file, in any order, or 404 for an unknown policy. Amounts are in dollars, other fields are ignored, and `Retry-After` asks for a pause.

    {"policy": "WC-1", "inception": "2015-07-01", "reports": [
      {"filing": 1, "policy_year": 2023, "exposures": [{"payroll": 250000}], "losses": [{"incurred": 900}]},
      {"filing": 2, "policy_year": 2024, "exposures": [{"payroll": 200000}, {"payroll": 65000}], "losses": []},
      {"filing": 3, "policy_year": 2023, "corrects": 1, "exposures": [{"payroll": 250000}], "losses": [{"incurred": 1800.50}]}
    ]}

An amount may be in quotes, and so may any number in the values file. It's then an optional sign, one or more digits with at most one point before, among or after them, and an optional exponent as in JSON, such as `"0000250000"`, `".5"` or `"1.25E7"`. Its exact value has the usual limits, and any other text is refused.

With `--values`, each exposure also needs a `class`, as text that exactly matches one in the set, and a loss may have `medical_only`, true or false. Absent or null means false.

A report and all its corrections are versions of one report, and only the latest stands. Each year is rated on its highest filing that stands. A `corrects` of 0 counts as absent, unless the policy has a filing 0 on file, which it then corrects.

A report with at least one loss, even of 0, and an empty `exposures` has bad figures, since its payroll can't be known. Any rating that would use it is `unrated` until it's corrected, so a correction has to restate its exposures. A report with both lists empty, or with a stated payroll of 0, is sound.

**Separate reports for several states don't add up.** Each report is taken as a whole year's. If a year has one for each state, only the highest filing counts, and the rating can still be `final`, with no warning.

## What's proved
All of this is proved of runs that don't crash. That the largest amounts don't overflow is only tested.

**From the answer to the reports**
- A policy's inception and reports are just what the bureau said, in a 200 that names exactly this policy, except that a `corrects` of 0 is dropped exactly when there's no filing 0. Each line's `class` and `medical_only` are only tested.
- A list of exposures or losses is bad exactly when it isn't a list of valid amounts.
- The JSON reader never refuses a well-formed answer for this policy, even one with bad figures.

Which fields are required, which amounts are valid, and that respelling a number for the JSON library keeps its value, is only tested. If an answer has bad figures or a number that needs respelling, or `--values` is given, the proof trusts the JSON library to split it into reports and lists.

**From the reports to a rating**
- A rating has the latest complete policy years that end by the cutoff: three of them, or all that there are. None overlap, and none is skipped.
- Each year's figures are the exact totals of its highest filing that stands. No rating uses two versions of one report, or any version but the latest, however long the chain of corrections.
- A rating is contingent exactly when no report stands for one of its years, and it names just those years.
- Apart from what a mod needs, a rating is refused when, and only when, a report stands for a year before the inception, a report that counts in the period has bad figures or a total too large to hold, or a reused filing number leaves it unclear which report counts for a year in the period or before the inception. NOTES.md says just when that is.
- Bad figures never become a zero, a missing year, or an earlier report's figures.
- No rating uses a report that has losses but no exposures.
- Neither the order of the reports nor an exact repeat changes a rating, or whether there is one.

**From a rating to its mod**
- The set is the latest that's effective by the rating date, and the band is the highest that the expected losses reach. Reading the values file, and so filing each set, class and band under its own date, name or `from`, is only tested.
- Each year's four figures follow the rules above, for every line of the one report whose filing number its row shows. A missing year has none, and adds nothing to the mod.
- The mod is exactly the formula, rounded once and cut to `max_mod`, or 1.00 below every band. There's none exactly when no year is reported.
- A mod is refused when, and only when, one of those reports has a `class` or `medical_only` that couldn't be read, or a class that's not in the set. So an unknown class never counts as zero.
- Adding or raising a loss leaves a year's expected losses alone and lowers neither its primary nor its excess, and no such change lowers the mod.
- A year's figures don't depend on how a class's payroll is split into lines, or on the order of its lines.

**From a rating to its rows**
- A rating that's written was worked out for that date, from a successful fetch of that policy's reports. So `--stop-after` can withhold a rating, but can't change its years, status, payroll or losses.
- A mod that's written was worked out from that rating and those reports, by the set for that date. Each row then has its own year's four figures, and the rating's weight, ballast and mod.
- A rating has a row for each year, with the rating's status, and that year's dates and figures. A year's figures are blank exactly when its report is missing, so never in a `final` row.
- Once work on the list has begun, every listed policy and date gets a whole rating or its `unrated` row, whenever the time runs out, unless writing fails.
- An `unrated` row is written as not tried exactly when its policy's fetch made no try, so never after a request for it. That a wait for a turn which runs out of time isn't taken for a try, and that `not_tried` is put in the cell, is only tested.

The proof stops before the cells become CSV text. It's only tested that work on the list begins even if the time is already up, that a policy which can be rated isn't written as `unrated`, and that with `--values` a rating isn't written without its mod.

**Requests**
- Each call to the HTTP client first waits for a turn from the rate limiter, and nothing else uses the network. The client is set not to retry, reuse a connection or follow a redirect.
- After each call, the limiter is told to wait long enough to keep within the limit, and for the longest `Retry-After` that was found in the response, even if the body broke off.
- A 429 without `Retry-After` gets a pause too, and so does a response whose headers are broken. Its length is only tested. Headers that stall until the request times out get no pause.
- No call starts once its stop time has passed, by the clock as it's read after the wait for a turn. That this time is the one from `--stop-after` is only tested.

The proof stops at the limiter and the client, so it doesn't say when a request reaches the bureau.

## What's only tested
- The timing itself: that the limiter is set up from `--limit` and `--per`, that the client repeats nothing by itself, that `Retry-After` and `Date` are read rightly, and that requests reach the bureau within its limit and never during a pause. The tests script slow connections, lost replies and pauses, and one uses a real server and clock.
- With `--stop-after`: that the run ends on time, doesn't stop asking early, uses an answer that comes late, doesn't exit during a pause, and names and counts the right policies. Runs with made-up times, faults and pauses are compared with the same runs without the option, and each slice's marks with the requests that the bureau saw.
- Asking for the right address, collecting the body and handing it to the JSON reader, its limits of time and size, trying again, and when to give up on the rest of the list. The tests try every status from 200 to 599, and cut responses at every byte.
- What standard error says is wrong with bad figures, and telling a repeat of a bad report from a different one.
- That the spelling of an amount or a rating value never changes a rating, and which texts in quotes are numbers.
- Reading each line's `class` and `medical_only`, and ignoring them without `--values`.
- Refusing each mistake in the values file, and a rating date before every set, and that the order of the file's lists makes no difference.
- Reading the list, filling in `missing_years`, writing rows as CSV, the order of the rows and that none is repeated, and the exit code.
- The whole way from the bureau's JSON to the output, against a plain model in src/model.tests, on made-up policies with varied dates, corrections, ties, amounts, spellings, bad figures, classes and rating values.

Nothing has been tried against a real bureau.

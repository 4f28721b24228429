# unitstat

Gathers each workers' compensation policy's unit statistical reports from a rating bureau, and totals payroll and losses for the three policy years that end at least a year before its rating date. If a report hasn't arrived, the rating is contingent and names the missing years.

## Running it
`stet build` writes the program to tmp/main. List the policies in renewals.csv:

    policy,rating_date
    WC-1,2027-07-01

Then give the bureau's address and its request limit, here 60 a minute:

    export BUREAU_URL=https://bureau.example
    tmp/main --limit 60 --per 1m renewals.csv > ratings.csv

If the bureau needs a bearer token, set BUREAU_TOKEN. It's only sent by https, or to this machine. ratings.csv has a row for each policy year:

    policy,rating_date,status,missing_years,year_start,year_end,filing,payroll,losses
    WC-1,2027-07-01,contingent,2025,2023-07-01,2024-07-01,3,250000.00,1800.50
    WC-1,2027-07-01,contingent,2025,2024-07-01,2025-07-01,2,265000.00,0.00
    WC-1,2027-07-01,contingent,2025,2025-07-01,2026-07-01,,,

| Status | Meaning |
|-|-|
| `final` | Every year has its report. |
| `contingent` | The reports for `missing_years` haven't arrived. A year is named for the calendar year in which it starts. |
| `no_experience` | The policy is too new to have a complete year by the cutoff. |
| `unrated` | The reports couldn't be fetched or trusted. Standard error says why. |

To reissue ratings later, give their rows back as the list:

    grep -E '^policy,|,(contingent|unrated),' ratings.csv | tmp/main --limit 60 > reissued.csv

It exits with 1 if any policy is unrated, 2 for a mistake in the options, settings or list, and 3 if the output couldn't be written.

A run can't see other runs. If several use the bureau at once, divide the limit among them, and stop the others if one reports a pause. If you kill a run during a pause, wait for the rest of it before you start another. If a response's headers are damaged on the way, or its `Retry-After` can't be read, the length of its pause is a guess, which NOTES.md gives.

## The bureau's API
`GET $BUREAU_URL/reports?policy=WC-1` returns every report on file, in any order, or 404 for an unknown policy. Amounts are in dollars, other fields are ignored, and `Retry-After` asks for a pause.

    {"policy": "WC-1", "inception": "2015-07-01", "reports": [
      {"filing": 1, "policy_year": 2023, "exposures": [{"payroll": 250000}], "losses": [{"incurred": 900}]},
      {"filing": 2, "policy_year": 2024, "exposures": [{"payroll": 200000}, {"payroll": 65000}], "losses": []},
      {"filing": 3, "policy_year": 2023, "corrects": 1, "exposures": [{"payroll": 250000}], "losses": [{"incurred": 1800.50}]}
    ]}

## What's proved
**From the answer to the reports**
- A policy's inception and reports are just what the body of a 200 says, and that body names exactly this policy. The JSON reader never refuses a well-formed body for this policy. What a body "says" is taken from the program's own field types, so which fields are required, and that bad amounts are refused, is only tested.

**From the reports to a rating**
- A rating has the latest complete policy years that end by the cutoff: three of them, or all that there are. None overlap, and none is skipped.
- Each year's figures are the exact totals of its highest filing. A report that a later one corrects never counts.
- A rating is contingent exactly when a year has no report that counts, and it names just those years.
- Reports are refused when, and only when, a year before the inception has a report that counts, a year in the period has a total too large to hold, or either kind of year has a tie for its latest filing.
- Neither the order of the reports nor an exact repeat changes a rating, or whether there is one.

**From a rating to its rows**
- A rating is only passed on to be written if it was worked out for that date from the latest fetch, and that fetch was for the same policy and succeeded.
- It has a row for each year, with the rating's status, and that year's dates and figures. A year's figures are blank exactly when its report is missing, so never in a `final` row. The proof stops before the cells become CSV text.

**Requests**
- Each call to the HTTP client first waits for a turn from the rate limiter, and nothing else uses the network. The client is set not to retry, reuse a connection or follow a redirect.
- After each call the limiter is told to pause for a gap that's long enough to keep within the limit. It's also told to pause for the longest `Retry-After` that was found in the response, even if the body broke off. A 429 that gives none, and a response whose headers are broken, always get a pause too, but its length is only tested. The proof stops at the limiter and the client, and says nothing of the clock.

## What's only tested
- The timing itself: that the limiter is set up from `--limit` and `--per`, that the client repeats nothing by itself, that `Retry-After` is read rightly, and that requests reach the bureau within its limit and never during a pause. The tests script slow connections, lost replies and pauses, and one uses a real server and clock.
- Asking for the right address, collecting the body and handing it to the JSON reader, its limits of time and size, trying again, and when to give up on the rest of the list. The tests try every status from 200 to 599, and cut responses at every byte.
- Reading the list, filling in `missing_years`, writing rows as CSV, that each listed policy gets its rows or an `unrated` one, and the exit code.
- The whole way from the bureau's JSON to the output, against a plain model in src/model.tests, on made-up policies with varied dates, corrections, ties and amounts.

Nothing has been tried against a real bureau.

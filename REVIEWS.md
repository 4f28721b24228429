# Reviews

## 2027-01-07, at bc7e797
One small bug. No wrong figure, dropped row, panic or broken limit was found, apart from the known gaps below.

### What was tried
The built program ran against a scripted bureau on the loopback address, by http and https.
- 3,000 made-up policies with corrections, leap days, bad figures and mods: all 13,043 rows matched a model written for this review. So did the same list in 85 slices of `--stop-after`, with faults and pauses, and no request came during a pause or over the limit.
- The ticket's timed cases, odd values of TIME, answers that hang or trickle, a run suspended past its time, and a million policies left unrated (1 s).
- `Retry-After` in each format, huge, negative and on odd or damaged responses; failed TLS handshakes; odd numbers, repeated fields and deep nesting in JSON.
- Lists with byte order marks, stray quotes, odd policy numbers or a last row cut short; a linked file, a full disk, and the program piped into itself.

### Bug
**1. An amount in quotes is refused if it has an exponent.** This is minor, since it's reported and gives no wrong figure.
- Input: the list has `WC-1,2027-07-01`. The policy began on 2015-07-01, and has filings 1, 2 and 3 for 2023, 2024 and 2025, with no losses. Filing 3's one exposure has `"payroll": "1.25E7"`, which is how Java prints 12,500,000 as a double.
- Right answer: `final`, with a payroll of 12500000.00 for 2025. NOTES.md says that an amount in quotes "is the number that it spells", and `1.25E7` without quotes gives just that.
- What it did: `WC-1,2027-07-01,unrated,,,,,,`, exit code 1, and `filing 3 has bad figures: exposures[0].payroll isn't valid`. So it does for `"0E-8"`. In the values file, `"loss_limit": "2.5E5"` exits with 2.

### For the owner to decide
Each of these was seen. They look deliberate, or no rule forbids them, but they could hurt a user.
1. **Reports for several states give a wrong `final`.** With filing 3 for one state (payroll 900,000, losses 80,000) and filing 4 for another (100,000, no losses), both for 2025, the row is `final` with 100000.00 and 0.00. The mod leaves out the loss, and there's no warning. README.md says so.
2. **Slices can stop making progress.** Policies that can never be rated stay on top of each slice's list, and are asked for again first. With two unknown policies ahead of two good ones and `--limit 30 --stop-after 5s`, each slice asks for the same two, and the good ones are never reached. One policy that always gets a 500 did the same with `--limit 10 --per 1s`, and standard error said only that time ran out. At 60 a minute, an hour's slice would be used up by about 3,600 unknown policies, or 30 that hang. Nothing in the rows tells these from the ones that weren't reached.
3. **A pause holds up the exit without limit,** though the ticket says that the run waits for nothing else. This is NOTES.md's open question. It also goes for a pause that the bureau never asked for: with `--limit 100000 --per 24h --stop-after 3s`, one 200 whose headers broke off began a wait of 24 hours. `Retry-After: 1799337600`, a timestamp sent by mistake, began one of 31 years. The rows were written on time.
4. **A pause that can't be read in full can be broken.** A 429 with `Retry-After: 60` whose headers then stalled was asked again after 32 seconds. With `--per 1s`, `Retry-After: 10 seconds` was asked again after 1 second. NOTES.md gives both rules.
5. **A request can reach the bureau well after TIME.** With a TLS handshake of 5 seconds and `--stop-after 1s`, it arrived at 5.1 seconds. NOTES.md counts it as out from when it starts to connect.
6. **A short slice hides an outage.** With the connection refused and `--stop-after 3s`, standard error said only that time ran out for 2 policies.
7. **By https, a whole answer with no stated length is refused if the server closes without TLS's `close_notify`.** Each policy is tried four times and left unrated, and the message says to "set Request.allow_close_delimited", which a user can't do. The same answer is accepted by http, or after a clean close.

## 2027-01-07, a second look, at d58891d
Two small bugs, neither of which gives a wrong figure. No panic or broken limit was found. The code is the same as in the review above, so its bug and its list still stand.

### What was tried
The built program ran against a scripted bureau on the loopback address, mostly where the first review hadn't looked.
- Overflow, which is only tested: 4,000 policies under 40 sets of values, with amounts, ballasts and rates at and near their limits. All 11,624 rows matched a model in exact fractions.
- 8,000 answers with tokens changed, dropped or repeated, with and without `--values`. None panicked, and each total that was written matched the JSON.
- HTTP: 1xx responses, trailers, folded headers, gzip, bodies that stall after a `Retry-After`, and answers cut after a bad figure or inside a character. Addresses with a path or a query, and odd tokens.
- Signals, closed, full and slow standard streams, and README.md's `grep` commands from one run to the next.
- Lists in other encodings and line endings, with blank rows, look-alike headings or 200,000 columns; the years 0 and 9999; odd numbers in the values file.
- Size: 17.8 million losses in one answer with mods (2 s, about 1 GB), and 365 dates for a policy with 1.2 million losses (2 s) or 200,000 corrections (16 s).

### Bugs
**1. A line break in a policy cell keeps other policies out of the next slice.** It takes a slip in the list, such as a spreadsheet cell that ends in a line break, and the run doesn't exit with 0.
- Input: the list below, with `--limit 30 --stop-after 1s`, which leaves all five unrated. Then README.md's `grep -E '^policy,|,unrated,'` gives that output to a second run, with no time limit. The bureau has complete reports for WC-1 to WC-5.

      policy,rating_date
      "WC-1
      ",2027-07-01
      WC-2,2027-07-01
      WC-3,2027-07-01
      "WC-4
      ",2027-07-01
      WC-5,2027-07-01

- Right answer: either the first run refuses the list, or the second rates WC-2, WC-3 and WC-5 and still has rows for the other two. README.md gives that command as the way to finish a list, and the ticket is there so that no policy drops out between runs.
- What it did: the first run accepted the list. The second rated only WC-5. It asked the bureau for one "policy" made of four lines, WC-2's and WC-3's rows among them, said that the bureau doesn't know it, and exited with 1. WC-1 and WC-4 appear nowhere in its output or messages. A third run asked for the same "policy", so WC-2 and WC-3 are never rated. With only one such cell, the second run exits with 2 (`a quote isn't closed, on line 2`) and rates nothing.

**2. An amount in quotes is refused if it has leading zeros.** This breaks the same rule as the first review's bug, so a fix should try both.
- Input: as in that bug, but with `"payroll": "0000250000"`, as it would come from a fixed-width record.
- Right answer: `final`, with a payroll of 250000.00 for 2025. NOTES.md says that an amount in quotes "is the number that it spells".
- What it did: `WC-1,2027-07-01,unrated,,,,,,`, exit code 1, and `filing 3 has bad figures: exposures[0].payroll isn't valid`. In the values file, `"split": "020000"` and `"rate": ".5"` each exit with 2.

### For the owner to decide
Each of these was seen, and follows the rules as they're written. The first five give exit code 0 and no message.
1. **`"corrects": 0` on original reports wipes out all but the last.** If a bureau writes 0 for "corrects nothing", they're all versions of a filing 0 that never arrived. With filings 1, 2 and 3 for 2023 to 2025 and a loss of 80,000 in 2023, the rating is contingent on 2023 and 2024, and README.md's values give a mod of 0.79. Without the zeros it's final, at 0.92. No reissue would mend it.
2. **Ditto marks in an ignored column drop policies.** With the rows `WC-2,2027-07-01,"` and `WC-3,2027-07-01,"` under `policy,rating_date,insured`, WC-3 gets no row at all. In CSV the two marks enclose one cell, so this takes a list that was typed by hand. A space before each mark does the same, though strict CSV would refuse that.
3. **Reports with losses but no exposures can give a `final` mod of 1.00.** Three years with `"exposures": []` and a loss of 200,000 each fall below every band. Likewise, a correction that sends only its losses and an empty `exposures` sets its year's payroll to 0.00.
4. **A date or year that can't be right passes.** A rating date of 2007-07-01, for a policy that began in 2015, gives `no_experience`, which neither `grep` command picks up again. A report filed under 2052 is ignored and the rating is `final`, though one under a year before the inception stops it.
5. **A correction that names a higher number leaves both versions standing.** Filing 4 for 2024 with `"corrects": 9`, and filing 9 for 2025, put the same loss of 80,000 in both years of a `final` rating.
6. **One policy can stop every run, even without `--stop-after`.** If the bureau always answers the first policy with a 503 and `Retry-After: 1`, the run gives up on the whole list after 20 tries. That policy is first in the reissue too, so the others are never asked for.
7. **A short outage ends a long run.** When the bureau began to refuse connections, the run gave up within 14 seconds and left 7,999 policies unrated. Their rows are written, but a restart of the bureau's server can cost a night's run.

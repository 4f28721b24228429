# Reviews

## 2027-01-07, at bc7e797
One small bug. No wrong figure, dropped row, panic or broken limit was found, apart from the known gaps below.

### What was tried
The built program ran against a scripted bureau on the loopback address, by http and https.
- 3,000 made-up policies with corrections, leap days, bad figures and mods: all 13,043 rows matched a model written for this review. So did the same list in 85 slices of `--stop-after`, with faults and pauses, and no request came during a pause or over the limit.
- The ticket's timed cases, odd values of TIME, answers that hang or trickle, a run suspended past its time, and a million policies left unrated (1 s).
- `Retry-After` in each format, huge, negative and on odd or damaged responses; failed TLS handshakes; odd numbers, repeated fields and deep nesting in JSON.
- Lists with byte order marks, stray quotes, odd policy numbers or a last row cut short; a linked file, a full disk, and the program piped into itself.

### Bug
**1. An amount in quotes is refused if it has an exponent.** This is minor, since it's reported and gives no wrong figure.
- Input: the list has `WC-1,2027-07-01`. The policy began on 2015-07-01, and has filings 1, 2 and 3 for 2023, 2024 and 2025, with no losses. Filing 3's one exposure has `"payroll": "1.25E7"`, which is how Java prints 12,500,000 as a double.
- Right answer: `final`, with a payroll of 12500000.00 for 2025. NOTES.md says that an amount in quotes "is the number that it spells", and `1.25E7` without quotes gives just that.
- What it did: `WC-1,2027-07-01,unrated,,,,,,`, exit code 1, and `filing 3 has bad figures: exposures[0].payroll isn't valid`. So it does for `"0E-8"`. In the values file, `"loss_limit": "2.5E5"` exits with 2.

### For the owner to decide
Each of these was seen. They look deliberate, or no rule forbids them, but they could hurt a user.
1. **Reports for several states give a wrong `final`.** With filing 3 for one state (payroll 900,000, losses 80,000) and filing 4 for another (100,000, no losses), both for 2025, the row is `final` with 100000.00 and 0.00. The mod leaves out the loss, and there's no warning. README.md says so.
2. **Slices can stop making progress.** Policies that can never be rated stay on top of each slice's list, and are asked for again first. With two unknown policies ahead of two good ones and `--limit 30 --stop-after 5s`, each slice asks for the same two, and the good ones are never reached. One policy that always gets a 500 did the same with `--limit 10 --per 1s`, and standard error said only that time ran out. At 60 a minute, an hour's slice would be used up by about 3,600 unknown policies, or 30 that hang. Nothing in the rows tells these from the ones that weren't reached.
3. **A pause holds up the exit without limit,** though the ticket says that the run waits for nothing else. This is NOTES.md's open question. It also goes for a pause that the bureau never asked for: with `--limit 100000 --per 24h --stop-after 3s`, one 200 whose headers broke off began a wait of 24 hours. `Retry-After: 1799337600`, a timestamp sent by mistake, began one of 31 years. The rows were written on time.
4. **A pause that can't be read in full can be broken.** A 429 with `Retry-After: 60` whose headers then stalled was asked again after 32 seconds. With `--per 1s`, `Retry-After: 10 seconds` was asked again after 1 second. NOTES.md gives both rules.
5. **A request can reach the bureau well after TIME.** With a TLS handshake of 5 seconds and `--stop-after 1s`, it arrived at 5.1 seconds. NOTES.md counts it as out from when it starts to connect.
6. **A short slice hides an outage.** With the connection refused and `--stop-after 3s`, standard error said only that time ran out for 2 policies.
7. **By https, a whole answer with no stated length is refused if the server closes without TLS's `close_notify`.** Each policy is tried four times and left unrated, and the message says to "set Request.allow_close_delimited", which a user can't do. The same answer is accepted by http, or after a clean close.

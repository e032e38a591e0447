# Reviews

## 2027-01-07, of 41a87fc

No bug found.

### What I tried
All of this was on the built server, but for the cases that need the clock moved, which ran as scenes.

- 3,000 random readings, corrections, new and moved stations, planting dates, `warn_days`, removals
  and kills, against a model of my own. It had tied distances, a pole and the date line. Every total,
  day, stage, date and all 598 emails' subjects agreed.
- The edges of dates, temperatures and thresholds, and page cursors that were stale or another list's.
- Each field route as a stranger, a station, another grower and the office. Eight key swaps at once,
  2,000 readings and planting dates from 16 callers, handovers, and removing and reinviting a grower.
- A relay over TLS that was down, deferred one grower's mail, or refused it, and names with line
  breaks, control characters and a lone dot. No header was injected, and no two Message-IDs matched.
- A kill during an extra hour, a second server on the same data, and data files cut short or missing.
  It either had the field as it was or refused to start.
- Five years of days at 500 stations, 498 of them silent, with 500 fields. A grower's calls took at
  most 50 ms. Correcting the position of their main source took 19 s, while other writes waited, and
  that route's limit is 20 s of CPU. I don't think that a real network would look like that.

### For the owner to decide
README.md or NOTES.md allows each of these, and I saw each happen. The worst is first. Unless it says
otherwise, the variety has base 10, cap 30, and stages at 30, 65 and 150.

1. **Correcting a planting date doesn't undo the stages that the wrong one brought on.** I added a
   field as planted on 2026-01-10, and corrected that to 2027-01-10. It has 0 degree-days and isn't
   yet drilled, but it shows `harvest`, with no next stage, and will get no email or warning all
   season. Drilling three days late can do the same for emergence. Those are the ticket's own two
   reasons for the route. Should a corrected date start the stages afresh?
2. **When the service itself is down, the stations get no time to catch up.** Here spray is at 30.
   Valley sends 16 and 26 for three late days, and the service stops for two hours. Hill sends 10 and
   20 for them ten seconds after it's back. Its field has 15 degree-days, but is already in spray,
   and the email has gone. It's the same if the service stops just after one station posts in time,
   and returns after noon. Should estimates wait for an hour after a start?
3. **A reading or an estimate that's later put right still uses up a stage.** Two days of 60 and 60,
   both corrected to 2 and 5, left a field in emergence with 0 degree-days. Two days that were
   estimated from a station about 3,000 km away left one there with 7. No email takes that back, and
   none comes when the crop really gets there. Should one, and should a neighbour's distance be limited?
4. **A relay's passing refusal can lose a stage email for good.** The relay answered `550 quota
   exceeded`, as some do at a sending limit. The email was given up after one try, with only a line
   in the log, and neither a working relay nor a restart sent it. Should the office be able to resend?
5. **A stage email doesn't mention unmeasured days,** though a warning does. With 6 of its 9 days
   unmeasured, a field's email gave emergence "on 2027-01-06" and a total of 30, with no sign that
   the crop probably got there days earlier. While every station is silent, no email of either kind
   comes. Should growers be told?
6. **A delayed repeat undoes a correction.** A station sent 60 and 60, then 2 and 5 for the same date,
   and then the first again, which counted. Should a reading say when it was taken?

## 2027-01-07, of 30fbb02, where the first review didn't look

One bug found, which needs the machine's clock to have been wrong for a moment.

### Bug: once the clock has been ahead, days are estimated before they're missed
**Input.** This ran as a scene, from `silent_network` in src/backlog.tests, with `scenarios.move_clock`.
Hill, Ridge and Valley each have a field planted on 7 March, with base 10, cap 30 and spray at 30.
Ridge is nearest to Hill, and never posts. Times are UTC.

1. At 13:00 on 10 March, Hill and Valley post 10 and 26 for 7, 8 and 9 March, which makes 24.
2. At 15:00 the clock jumps three days ahead. It's put right 30 s later, and the service is restarted.
3. At 15:00 on 12 March, Valley posts 16 and 26 for that day. A minute later Hill posts 10 and 12.

**Right answer.** Hill's field goes from 24 to 25, with no stage, and only Valley's gets an email.
NOTES.md says that a day is missed at noon on the following day, so Hill was 21 hours early, and the
clock had been right for two days. That's what happens without the jump.

**What it did.** Valley's reading was at once used as Hill's estimate, which took its field to 35. It
ended with 25 but in spray for good, and "Hill has reached spray" and "Ridge has reached spray" were
both sent. After a jump of a year, for the same 30 s, it was still estimating early 100 days later.

### What else I tried
All of this was on the built server, but for the cases that need the clock moved, which ran as scenes.

- Data written by builds of dc031bc, 361cd57 and 0fd3a59, and passed through all three, with emails
  waiting and, in the later two, an extra hour running. Totals, sessions and keys carried over, and
  each email gave its old planting date after a correction. The old builds then refused that data.
- A relay that failed in 18 ways, such as hanging, hanging up, or refusing TLS, the login or the sender.
  Both kinds of email came once it was mended, in all but the case in question 1.
- A key swapped, and a grower removed, while their request was half sent. Idempotency keys, spent and
  replaced password codes, and the office's forgotten password. An invitation that's eight days old
  has expired, and only the office can send another.
- Addresses and names in other cases and scripts, odd JSON numbers, HTTP/1.0, and a leap day.
- A journal that couldn't grow. That reading got 507, and just those that got 200 were kept.
- Ten years of days and 10,000 fields, at 3 stations and at 100, about a third of them silent. The
  slowest call that I timed was a corrected position, at 3 s.

### For the owner to decide
README.md and NOTES.md allow each of these, and I saw each happen. The worst is first.

1. **A relay that's set up wrongly can lose every email meanwhile.** It answered the recipient with
   `550 relay not permitted`, and a stage email and a warning were each given up after one try. That
   widens the first review's question 4. Should every refusal be tried for the 14 days?
2. **An outage that ends around noon still calls stages early.** With the fields above, Valley sent 16
   and 26 for 7 to 10 March at 11:55 on the 11th. Hill sent its own at 12:05, which add up to 25, but
   its field was in spray and emailed. The docs name this gap, though NOTES.md's rule 8 has no
   exception. Should a date that's first sent in the hour before noon get a full hour too?
3. **A mistyped `OFFICE_EMAIL` costs the real address its role for good.** After one start with
   ofice@example.com, office@example.com couldn't be made the office again, by naming it or by removing
   it first. Even a start that fails on a bad `SMTP` makes the handover, so going back to the old
   settings leaves the old office with 403. Should naming a former office restore it?
4. **The start of a backlog can use up a stage's only warning.** A field had three days of 16 and 24,
   spray at 200 and `warn_days` 7. Its station then sent eleven late days: four the same, and seven of
   10 and 16. The first raised a warning for 12 January, and after the last, spray was expected on
   12 February. Should a forecast from old days raise a warning?
5. **Stage emails can come out of order after a relay's outage.** "Acre has reached spray" came before
   "Acre has reached emergence", so the newest email names the older stage. Should they keep their order?

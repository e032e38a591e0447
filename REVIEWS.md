# Reviews

## 2027-01-07, of 41a87fc

No bug found.

### What I tried
All of this was on the built server, but for the cases that need the clock moved, which ran as scenes.

- 3,000 random readings, corrections, new and moved stations, planting dates, `warn_days`, removals
  and kills, against a model of my own. It had tied distances, a pole and the date line. Every total,
  day, stage, date and all 598 emails' subjects agreed.
- The edges of dates, temperatures and thresholds, and page cursors that were stale or another list's.
- Each field route as a stranger, a station, another grower and the office. Eight key swaps at once,
  2,000 readings and planting dates from 16 callers, handovers, and removing and reinviting a grower.
- A relay over TLS that was down, deferred one grower's mail, or refused it, and names with line
  breaks, control characters and a lone dot. No header was injected, and no two Message-IDs matched.
- A kill during an extra hour, a second server on the same data, and data files cut short or missing.
  It either had the field as it was or refused to start.
- Five years of days at 500 stations, 498 of them silent, with 500 fields. A grower's calls took at
  most 50 ms. Correcting the position of their main source took 19 s, while other writes waited, and
  that route's limit is 20 s of CPU. I don't think that a real network would look like that.

### For the owner to decide
README.md or NOTES.md allows each of these, and I saw each happen. The worst is first. Unless it says
otherwise, the variety has base 10, cap 30, and stages at 30, 65 and 150.

1. **Correcting a planting date doesn't undo the stages that the wrong one brought on.** I added a
   field as planted on 2026-01-10, and corrected that to 2027-01-10. It has 0 degree-days and isn't
   yet drilled, but it shows `harvest`, with no next stage, and will get no email or warning all
   season. Drilling three days late can do the same for emergence. Those are the ticket's own two
   reasons for the route. Should a corrected date start the stages afresh?
2. **When the service itself is down, the stations get no time to catch up.** Here spray is at 30.
   Valley sends 16 and 26 for three late days, and the service stops for two hours. Hill sends 10 and
   20 for them ten seconds after it's back. Its field has 15 degree-days, but is already in spray,
   and the email has gone. It's the same if the service stops just after one station posts in time,
   and returns after noon. Should estimates wait for an hour after a start?
3. **A reading or an estimate that's later put right still uses up a stage.** Two days of 60 and 60,
   both corrected to 2 and 5, left a field in emergence with 0 degree-days. Two days that were
   estimated from a station about 3,000 km away left one there with 7. No email takes that back, and
   none comes when the crop really gets there. Should one, and should a neighbour's distance be limited?
4. **A relay's passing refusal can lose a stage email for good.** The relay answered `550 quota
   exceeded`, as some do at a sending limit. The email was given up after one try, with only a line
   in the log, and neither a working relay nor a restart sent it. Should the office be able to resend?
5. **A stage email doesn't mention unmeasured days,** though a warning does. With 6 of its 9 days
   unmeasured, a field's email gave emergence "on 2027-01-06" and a total of 30, with no sign that
   the crop probably got there days earlier. While every station is silent, no email of either kind
   comes. Should growers be told?
6. **A delayed repeat undoes a correction.** A station sent 60 and 60, then 2 and 5 for the same date,
   and then the first again, which counted. Should a reading say when it was taken?

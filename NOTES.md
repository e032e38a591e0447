# Notes

## Open questions
- Should correcting a planting date to a later one take back a stage that the field entered only
  because of the wrong date? For now it doesn't, since a stage never moves backwards (rule 3). So the
  field goes on showing that stage, and gets no new email or warning when the crop really comes to
  it. Its `reached_on` and `expected_on` are right. To start its stages afresh, add the field again.

## What must always hold
1. A single day adds no less than zero to my field, and no more than the cap minus the base.
2. When the real reading replaces an estimate, my total changes by exactly that day's difference.
3. My crop's stage never moves backwards.
4. Each calendar day counts once for my field, however many times it's posted.
5. A missed day is filled from the nearest station that measured it, and is marked as estimated.
   An estimate never replaces a real reading.
6. Only a station's current key can post its readings, and no other grower can see or change my
   fields.
7. I get an email when my field reaches a new stage.
8. If all stations were down, and all send their backlogs within the hour, no field enters a stage
   on an estimate of the days that they missed. The exception is around noon UTC: if one returns just
   before it and another just after, yesterday is estimated at noon, and that can bring on a stage.
9. Each date of my field that's past its deadline is exactly one of measured, estimated or
   unmeasured.
10. A change of office never leaves the service without one.
11. I'm warned at most once of each stage of a field, however its forecast or `warn_days` moves, and
    no warning is raised for a stage that it has entered.
12. A forecast never changes my total or my stage.
13. Each stage has a `reached_on` exactly when my total reaches it, and no later stage has an earlier
    date.
14. My total is just what my station's days add from the planting date that my field shows.
15. Only I can change my field's planting date, and that changes no other field and no station's days.
16. While the clock is right, no date begins to be estimated before its noon, or before the service has
    been back for the whole of `BACKLOG_WAIT`.
17. Nothing that the relay answers makes my stage email or warning be given up before its 14 days.
18. A start that's refused for a bad setting leaves every account as it was.

## Other rules
- A field is one crop for one season, at one station. For the next crop, add it again.
- The day of planting counts. It may be in the future.
- A planting date can be corrected to an earlier or a later one. The total, the days, their counts and
  the stages' dates follow at once, and a stage that the new total reaches gets the usual email. The
  stages that were entered or warned of stay so.
- An email gives the planting date that its field had when it was raised. That goes for one that was
  already waiting when planting dates became correctable, too.
- A field keeps its variety as it was when the field was added, even if the office removes that.
- A station's record starts 365 days before it's added, and is filled from its neighbours. A reading
  or a planting date before that is refused, and so is a reading for a day that hasn't begun anywhere.
- Temperatures run from -90 to 60 °C, with at most two decimal places. Nothing is rounded.
- A day that's posted again is a correction: the later reading to arrive counts.
- A day is missed at noon UTC on the following day, when it has ended everywhere.
- If a date's first reading from any station comes after that, the others get an extra hour. Each
  reading counts for its own station at once, but the date is estimated for no station, even one
  that's added or corrected meanwhile. Then each that lacks it is filled from the nearest that has it.
- Each date's hour runs from its first reading, and further posts don't change it.
- For `BACKLOG_WAIT` after every start, no date's wait ends. A date whose noon or extra hour passed
  while the service was down, or passes in that time, is in its extra hour until that time is up. So a
  restart may lengthen an hour, but doesn't shorten one, even with a smaller `BACKLOG_WAIT`. Estimates
  that were already made go on following readings and positions meanwhile. If the service stopped
  partway through a noon, the stations that it hadn't reached wait for that time too.
- An extra hour that would end over a day from now was timed by a wrong clock. That's looked for at
  each start, and when the start's wait is up. The hour then begins again, and lasts at least until its
  date's noon. Moving the clock doesn't shorten a start's wait.
- A date that any station sent in time gets no extra hour, even if it came at 11:50 UTC at the start
  of a backlog. It's estimated at noon, and that estimate can bring on a stage.
- Estimates advance stages, and a neighbour may be at any distance.
- No email is sent when a total falls back below a stage. The stage stays.
- An estimate copies a real reading, and never another estimate. Of two stations that are as near, to
  the metre, the one that was added first is used.
- An estimate follows a nearer station's late reading, and a correction to its source's reading.
- A new position is a correction, so it counts for all of the past too. Estimates and totals change
  at once, and a field enters only the stages that its new total reaches. A mast that moves is a new
  station.
- A day that no station measured adds nothing, and isn't listed, until one does.
- After downtime and its wait, the days that were missed are filled one at a time while requests are
  served, so a total can lag briefly, and stages that are passed on different days get separate emails.
- Stations are never removed. One that falls silent goes on being estimated.
- Stages that a field passes at once share one email, as do those it has already passed when it's
  added. A failing email is tried for 14 days, and is dropped if its field is removed. After a crash
  it may be sent twice, with the same Message-ID.
- An email that keeps being refused holds up no other grower's. So a relay that refuses the service's
  login is tried again for each grower who has mail waiting.
- A stage's `reached_on` is the first date on which the field's days, added in date order, reach its
  threshold. It follows every late reading, estimate and correction, and is null while the total is
  below the threshold, even for a stage that was entered.
- A stage email gives each `reached_on` as it stood when the field entered the stage. One that was
  already waiting when these dates were introduced goes as it was, without them.
- The pace is the unrounded mean of what the station's last week would add for the variety, even
  before planting. That week ends on its latest date with a reading or an estimate, and a date with
  neither is left out of the mean.
- A stage's `expected_on` is the first date on which the total would reach it, if each day added the
  pace, from the day after that week or from planting if that's later. It may be past. It's null if
  the total already reaches the stage, the week has fewer than four days, the pace is 0, or it would
  be over 60 days after the week.
- A stage is due a warning if it isn't entered, has had none, and is expected from today (UTC) to
  `warn_days` days later, inclusive. With `warn_days` 0 there are none, even for today.
- A warning is raised only if the station's latest date with a reading or an estimate is at most two
  days before today. One that's withheld isn't used up, and the expected dates are shown all the same.
- Both are checked when a field is added, when `warn_days` or the planting date is set, even to what it
  was, and when its station's days change, by how things stand after the whole change. Time passing
  isn't a change, and nor is a reading that's posted again unchanged. Each date of a backlog, and each
  that's filled at noon or after its extra hour, is a change of its own.
- Stages that fall due together share one warning, apart from any stage email. It gives their
  expected dates, the total and the counts of estimated and unmeasured days as they stood then.
- A warning is kept and retried as a stage email is, and is also dropped if the field has entered
  every stage that it names, even by a corrected planting date. Otherwise it goes as it was, even if
  `warn_days` is now 0. One that's given up still counts as its stages' warning.
- Once `OFFICE_EMAIL` has named an account, even a grower's, no later start makes one with that
  address after it's removed. So going back to a removed office takes a new address.
- An office that lost the role before former offices were recorded counts as an ordinary grower. So
  does one that was removed and then invited.
- A `HOST` and `PORT` that can't be listened on count as a bad setting. A request that comes while the
  data is loading waits for it.
- An address whose form rules out sending to it is refused, in an invitation or as `OFFICE_EMAIL`.
- The office can't see growers' fields. No reply tells anyone of another's field, except the 409 that
  says the cooperative has reached its quota of them.
- There may be 500 stations, 1,000 varieties of up to 30 stages, and 10,000 fields, of which 500 may
  be one grower's. Past that, a request gets 409. A name has at most 100 bytes.

# Notes

## What must always hold
1. A single day adds no less than zero to my field, and no more than the cap minus the base.
2. When the real reading replaces an estimate, my total changes by exactly that day's difference.
3. My crop's stage never moves backwards.
4. Each calendar day counts once for my field, however many times it's posted.
5. A missed day is filled from the nearest station that measured it, and is marked as estimated.
   An estimate never replaces a real reading.
6. Only a station's current key can post its readings, and no other grower can see or change my
   fields.
7. I get an email when my field reaches a new stage.
8. If all stations were down, and all send their backlogs within the hour, no field enters a stage
   on an estimate of the days that they missed. The exception is around noon UTC: if one returns just
   before it and another just after, yesterday is estimated at noon, and that can bring on a stage.
9. Each date of my field that's past its deadline is exactly one of measured, estimated or
   unmeasured.
10. A change of office never leaves the service without one.
11. I'm warned at most once of each stage of a field, however its forecast or `warn_days` moves, and
    no warning is raised for a stage that it has entered.
12. A forecast never changes my total or my stage.
13. Each stage has a `reached_on` exactly when my total reaches it, and no later stage has an earlier
    date.
14. My total is just what my station's days add from the planting date that my field shows.
15. Only I can change my field's planting date, and that changes no other field and no station's days.
16. While the clock is right, no date begins to be estimated before its deadline, or before the service
    has been back for the whole of `BACKLOG_WAIT`.
17. Nothing that the relay answers makes my stage email or warning be given up before its 14 days.
18. A start that's refused for a bad setting leaves every account as it was.

## Other rules
These are the ones that neither SPEC.md nor README.md gives.

### Days and estimates
- A day that's posted again is a correction: the later reading to arrive counts.
- An estimate copies a real reading from any distance, and follows late readings and corrections. Of
  two stations that are as near, to the metre, the one that was added first is used. A day that no
  station measured isn't listed until one does.
- A new station's past year is filled from its neighbours. Stations are never removed, so one that
  falls silent goes on being estimated.
- A corrected position changes past estimates and totals at once, and a field enters only the stages
  that its new total reaches. A mast that really moves is a new station.

### Holds
- A start may lengthen a hold, but doesn't shorten one, even with a smaller `BACKLOG_WAIT`, and moving
  the clock doesn't shorten that wait. Meanwhile, estimates that were already made go on following
  readings and positions. If the service stopped partway through a deadline, the stations that it
  hadn't reached are filled only afterwards.
- A hold that would end over a day from now was timed by a wrong clock. That's looked for at each
  start, and again after `BACKLOG_WAIT`. The hold then begins again, and lasts at least until its
  date's deadline.
- Dates are filled one at a time while requests are served, and each is a change of its own, as is each
  reading of a backlog. So after downtime a total can lag briefly, and stages that are passed on
  different days get separate emails.

### Fields and forecasts
- A field keeps its variety as it was when the field was added, even if the office removes that.
- A stage's `reached_on` is the first date on which the field's days, as they now stand, add up to its
  threshold. So it's null while the total is below that, even for a stage that was entered.
- A forecast adds the unrounded mean of the station's last week for each day after that week, or from
  planting if that's later, so its date may be past. The week ends on the station's latest date with a
  reading or an estimate. It includes days before planting, and leaves out dates that have neither.
  There's no forecast if it has fewer than four days or adds nothing.

### Emails
- Warnings are checked when a field is added, when its `warn_days` or planting date is set, even to
  what it was, and when its station's days change, by how things stand after the whole change. Time
  passing isn't a change, and nor is a reading that's posted again unchanged.
- Stages that a field enters at once, or has already passed when it's added, share one email. Stages
  that fall due together share one warning, apart from any stage email.
- An email gives the planting date, the stages' dates and the figures as they stood when it was
  raised. One that was queued before stages had dates goes without those.
- A waiting email is dropped if its field or grower is removed. A warning is also dropped once the field
  has entered every stage that it names, but not because `warn_days` is now 0. One that's given up still
  counts as its stages' warning.
- Each grower's mail is retried by itself, so a relay that refuses the service's login is tried again
  for each grower who has mail waiting.

### Accounts and starting
- The office can't see growers' fields.
- An address whose form rules out sending to it is refused, in an invitation or as `OFFICE_EMAIL`.
- An office that lost the role before former offices were recorded counts as an ordinary grower. So
  does one that was removed and then invited.
- A `HOST` and `PORT` that can't be listened on count as a bad setting. A request that comes while the
  data is loading waits for it.

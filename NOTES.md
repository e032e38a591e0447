# Notes

## Open questions
- **Should a short-lived estimate be able to advance a stage?** It can now. After an outage that
  spans noon UTC, the first station to send its backlog fills those days for all the others, however
  far away it is. Their own readings may come seconds later, but a stage that was reached meanwhile
  stays, and its email is sent early and never again. The alternatives are to wait an hour or so
  before a late reading fills other stations, or to advance stages on real readings alone.
- **How far away may a neighbour be?** SPEC.md gives no limit, so there's none: if only a distant
  station has a reading for the day, it's used. A stage that such an estimate brings on stays.
- **Which reading counts when a station posts one day twice, with different temperatures?** The
  later to arrive does, as a correction.
- **Should a grower be told when a total falls back below a stage that was announced?** It can
  happen when an estimate was too warm. The stage stays, as SPEC.md says, and no email is sent.
- **When is a day missed?** The service knows no time zone, so it waits until noon UTC on the
  following day, when that day has ended everywhere.
- **Can a station really move, as opposed to having its position corrected?** A new position is
  taken as a correction, so past estimates are made again. For a mast that moves, add a new station.
  The alternative is for a position to have a date from which it counts.
- **Should a field show how many of its days no station measured?** They add nothing and aren't in
  `estimated_days`, so the total is low and its stages are late, with no sign but a gap in its days.
- **Should an email be tried for longer than three days?** After that it's lost, with only a line in
  the log, and no route sends it again.
- **How is the office's account handed over?** A new `OFFICE_EMAIL` adds a second one. The first
  keeps all its rights, and neither can remove the other.

## What must always hold
1. A single day adds no less than zero to my field, and no more than the cap minus the base.
2. When the real reading replaces an estimate, my total changes by exactly that day's difference.
3. My crop's stage never moves backwards.
4. Each calendar day counts once for my field, however many times it's posted.
5. A missed day is filled from the nearest station that measured it, and is marked as estimated.
   An estimate never replaces a real reading.
6. Only a station's current key can post its readings, and no other grower can see or change my
   fields.
7. I get an email when my field reaches a new stage.

## Other rules
- A field is one crop for one season, at one station. For the next crop, add it again.
- The day of planting counts. It may be in the future.
- A field keeps its variety as it was when the field was added, even if the office removes that.
- A station's record starts 365 days before it's added, and is filled from its neighbours. A reading
  or a planting date before that is refused, and so is a reading for a day that hasn't begun anywhere.
- Temperatures run from -90 to 60 °C, with at most two decimal places. Nothing is rounded.
- An estimate copies a real reading, and never another estimate. Of two stations that are as near, to
  the metre, the one that was added first is used.
- An estimate follows a nearer station's late reading, and a correction to its source's reading.
- A corrected position counts for all of the past too. Estimates and totals change at once, and a
  field enters only the stages that its new total reaches.
- A day that no station measured adds nothing, and isn't listed, until one does.
- After downtime, the days that were missed are filled one at a time while requests are served, so
  a total can lag briefly, and stages that are passed on different days get separate emails.
- Stations are never removed. One that falls silent goes on being estimated.
- Stages that a field passes at once share one email, as do those it has already passed when it's
  added. A failing email is tried for three days, unless the relay rejects its address or its text
  for good, and is dropped if its field is removed. After a crash it may be sent twice, with the
  same Message-ID.
- An address whose form rules out sending to it is refused, in an invitation or as `OFFICE_EMAIL`.
- The office can't see growers' fields. No reply tells anyone of another's field, except the 409 that
  says the cooperative has reached its quota of them.
- There may be 500 stations, 1,000 varieties of up to 30 stages, and 10,000 fields, of which 500 may
  be one grower's. Past that, a request gets 409. A name has at most 100 bytes.

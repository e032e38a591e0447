# Notes

## Open questions
- **How far away may a neighbour be?** SPEC.md gives no limit, so there's none: if only a distant
  station has a reading for the day, it's used.
- **Which reading counts when a station posts one day twice, with different temperatures?** The
  later to arrive does, as a correction.
- **Should a grower be told when a total falls back below a stage that was announced?** It can
  happen when an estimate was too warm. The stage stays, as SPEC.md says, and no email is sent.
- **When is a day missed?** The service knows no time zone, so it waits until noon UTC on the
  following day, when that day has ended everywhere.

## What must always hold
1. A single day adds no less than zero to my field, and no more than the cap minus the base.
2. When the real reading replaces an estimate, my total changes by exactly that day's difference.
3. My crop's stage never moves backwards.
4. Each calendar day counts once for my field, however many times it's posted.
5. A missed day is filled from the nearest station that measured it, and is marked as estimated.
   An estimate never replaces a real reading.
6. Only a station's current key can post its readings, and no other grower can see or change my
   fields.
7. I get an email when my field reaches a new stage.

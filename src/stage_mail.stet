// Emails a grower when one of their fields reaches a new stage.
import json { Json }
import smtp
import time { Date }
import server/jobs
import server/mail
import server/saved_state { Tx }
import ./field_mail { in_words, recipient }
import ./heat { DegreeDays }
import ./state { Field, State, database }

// A field's move from one count of stages to a higher one. It has the figures from that moment, so
// that every try sends the same email.
data Advance {
  field: Text,
  from: Size,
  to: Size,
  total: DegreeDays,
  estimated_days: Int,
  reached_on: List<Date> = [],  // for each of those stages, unless an older release queued it
  planted_on: Date? = none,     // none if an older release queued it
}

Advance is Json { is_saved = true }

data Advances {}

Advances is jobs.Queue {
  name = "stage_mail"
  Value = Advance
}

// Queues an email for each field that a change has advanced. It's saved with that change, so a
// crash can't lose it.
pub fn queue_for_change(before: State, after: State, edit tx: Tx) {
  // No advance goes untold, and nobody is told of anything else.
  claim every id: Text {
    if has_advanced(before, after, id) {
      any queue(_, _, advance) returned _ { advance.field == id }
    }
  }

  claim before queue(_, grower, advance) { is_news(before, after, grower, advance) }

  ids = advanced_fields(before, after).keys()
  reached = after.reached_dates_of(ids)
  for id in ids {
    from = before.fields.get(id)?.crop.stages_reached else 0
    if after.fields.get(id) is some(Field { grower, crop, .. }) and crop.stages_reached > from {
      dates = reached.get(id) else panic("it's one of the ids")
      queue(edit tx, grower, Advance {
        field: id,
        from,
        to: crop.stages_reached,
        total: crop.total,
        estimated_days: crop.estimated_days,
        reached_on: dates[from..crop.stages_reached],
        planted_on: crop.planted_on,
      })
    }
  }
}

// A claim can't read the arguments of the library's `add`, so it reads this function's.
fn queue(edit tx: Tx, grower: Str, advance: Advance) {
  claim jobs.Queue.add called

  Advances {}.add(edit tx, grower, advance)
}

// The first part says that both states are from one change, which `add_to_change` proves.
spec fn has_advanced(before: State, after: State, id: Str) -> Bool {
  after.fields.has_same_origin(before.fields)
    and after.fields.row(id) is some(field)
    and field.crop.stages_reached > (before.fields.row(id)?.crop.stages_reached else 0)
}

// Whether a change has made just this advance, in one of this grower's fields.
spec fn is_news(before: State, after: State, grower: Str, advance: Advance) -> Bool {
  after.fields.row(advance.field) is some(field)
    and grower == field.grower
    and advance.from == (before.fields.row(advance.field)?.crop.stages_reached else 0)
    and advance.from < advance.to
    and advance.to == field.crop.stages_reached
    and advance.total == field.crop.total
    and advance.estimated_days == field.crop.estimated_days
    and advance.planted_on == field.crop.planted_on
}

fn advanced_fields(before: State, after: State) -> Set<Text> {
  claim every id: Text {
    if has_advanced(before, after, id) { result.has(id) }
  }

  var found = Set<Text>()
  _ = after.fields.all_changes(before.fields, (id, was, now) => {
    if stages_of(now) > stages_of(was) { found.add(id) }
    true
  })

  // A proof only knows that `all_changes` visits every row if its closure edits nothing.
  has_all = after.fields.all_changes(before.fields, (id, was, now) => {
    stages_of(now) <= stages_of(was) or found.has(id)
  })

  if not has_all { panic("each changed field was visited") }
  found
}

fn stages_of(field: Field?) -> Size { field?.crop.stages_reached else 0 }

// Sends the queued emails until the server stops.
pub fn send_queued(sender: smtp.Address) {
  Advances {}.run_calls(database, field_mail.pace, job => send(sender, job), field_mail.retries())
}

fn send(sender: smtp.Address, job: jobs.Job<Advance>) {
  // The job is finished only once the relay has taken the email, or there's nobody to tell.
  claim if succeeds { mail.try_send returned :done(_) or recipient returned none }

  // It goes to that field's grower alone.
  claim before mail.try_send(_, email) {
    last recipient(job.value.field) returned some((_, grower))
      and email.to.size == 1
      and smtp.Address.parse_international(grower.name) == email.to[0].address
  }

  (field, grower) = recipient(job.value.field) else return
  (subject, text) = wording(field, job.value)
  field_mail.send(sender, grower, job.idempotency_key, subject, text)
}

// Returns the email's subject and text.
fn wording(field: Field, advance: Advance) -> (Text, Text) {
  stages = field.crop.variety.stages[advance.from..advance.to]
  latest = stages.last() else panic("an advance has at least one stage")

  var text = "{field_mail.heading(field, advance.planted_on)} has reached:\n\n"
  for i, stage in stages {
    text.add("- {stage.name}, at {in_words(stage.threshold)}")
    if advance.reached_on.get(i) is some(date) { text.add(", on {date}") }
    text.add("\n")
  }

  text.add("\nIts total came to {in_words(advance.total)}.\n")
  if advance.estimated_days > 0 {
    days = advance.estimated_days.with_noun("day", "days")
    text.add("That includes {days} estimated from a neighbouring station.\n")
  }

  ("{field.name} has reached {latest.name}", text)
}

// Emails a grower when a stage is expected within the days of notice that they've asked for.
import json { Json }
import smtp
import time { Date }
import server/jobs
import server/mail
import server/saved_state { Tx }
import ./field_mail { in_words, recipient }
import ./heat { DegreeDays }
import ./state { DueStage, Field, State, database }

// It has the figures from when it was raised, so that every try sends the same email.
data Warning {
  field: Text,
  stages: List<DueStage>,
  total: DegreeDays,
  estimated_days: Int,
  unmeasured_days: Int,
  planted_on: Date? = none,  // none if an older release queued it
}

Warning is Json { is_saved = true }

data Warnings {}

Warnings is jobs.Queue {
  name = "warning_mail"
  Value = Warning
}

// Checks the fields at each station whose days a change has edited.
pub fn warn_for_change(before: State, edit after: State, edit tx: Tx) {
  claim after.only_adds_warnings(old after)

  for id in after.fields_to_check(before) { warn_if_due(edit after, edit tx, id) }
}

// Queues one email for all of a field's stages that are due a warning. Call it only once the rest
// of the change is made.
pub fn warn_if_due(edit state: State, edit tx: Tx, id: Str) {
  claim state.only_adds_warnings(old state)
  claim queue.calls.size <= 1
  claim if queue returned _ {
    any queue(_, _, warning) returned _ {
      warning.field == id
        and every (stage, _) in warning.stages { state.is_first_warning(old state, id, stage) }
    }
  }

  stages = state.take_due_stages(id, time.date(tx.now))
  if stages.is_empty() { return }

  field = state.field(id)
  queue(edit tx, field.grower, Warning {
    field: id,
    stages,
    total: field.crop.total,
    estimated_days: field.crop.estimated_days,
    unmeasured_days: state.unmeasured_days(field, tx.now),
    planted_on: field.crop.planted_on,
  })
}

// A claim can't read the arguments of the library's `add`, so it reads this function's.
fn queue(edit tx: Tx, grower: Str, warning: Warning) { Warnings {}.add(edit tx, grower, warning) }

// Sends the queued emails until the server stops.
pub fn send_queued(sender: smtp.Address) {
  Warnings {}.run_calls(database, field_mail.pace, job => send(sender, job), field_mail.retries())
}

fn send(sender: smtp.Address, job: jobs.Job<Warning>) {
  // The job is finished only once the relay has taken the email, or there's nothing to warn of.
  claim if succeeds {
    mail.try_send returned :done(_)
      or recipient returned none
      or any recipient(id) returned some((field, _)) {
        id == job.value.field
          and every (stage, _) in job.value.stages { stage < field.crop.stages_reached }
      }
  }

  // It goes to that field's grower alone, and only while one of its stages is still to come.
  claim before mail.try_send(_, email) {
    last recipient(job.value.field) returned some((field, grower))
      and email.to.size == 1
      and smtp.Address.parse_international(grower.name) == email.to[0].address
      and any (stage, _) in job.value.stages { stage >= field.crop.stages_reached }
  }

  (field, grower) = recipient(job.value.field) else return
  if is_overtaken(job.value, field) { return }

  (subject, text) = wording(field, job.value)
  field_mail.send(sender, grower, job.idempotency_key, subject, text)
}

fn is_overtaken(warning: Warning, field: Field) -> Bool {
  warning.stages.all(((stage, _)) => stage < field.crop.stages_reached)
}

// Returns the email's subject and text.
fn wording(field: Field, warning: Warning) -> (Text, Text) {
  stages = field.crop.variety.stages
  (first, _) = warning.stages.first() else panic("a warning has at least one stage")

  var text = "{field_mail.heading(field, warning.planted_on)} is nearing:\n\n"
  for (number, date) in warning.stages {
    stage = stages[number]
    text.add("- {stage.name}, at {in_words(stage.threshold)}, expected on {date}\n")
  }

  estimated = warning.estimated_days.with_noun("estimated day", "estimated days")
  unmeasured = warning.unmeasured_days.with_noun("unmeasured day", "unmeasured days")
  text.add("\nIts total came to {in_words(warning.total)}, with {estimated} and {unmeasured}.\n")
  text.add("This is a forecast from the last week's heat.\n")

  ("{field.name} is nearing {stages[first].name}", text)
}

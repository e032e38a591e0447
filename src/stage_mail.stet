// Emails a grower when one of their fields reaches a new stage.
import error
import json { Json }
import smtp
import server/jobs
import server/mail
import server/saved_state { Tx }
import ./heat { DegreeDays }
import ./state { Field, State, database }

// A field's move from one count of stages to a higher one. It has the figures from that moment, so
// that every try sends the same email.
data Advance { field: Text, from: Size, to: Size, total: DegreeDays, estimated_days: Int }
Advance is Json { is_saved = true }

data Advances {}

Advances is jobs.Queue {
  name = "stage_mail"
  Value = Advance
}

// Queues an email for each field that a change has advanced. It's saved with that change, so a
// crash can't lose it.
pub fn queue_for_change(before: State, after: State, edit tx: Tx) {
  _ = after.fields.all_changes(before.fields, (id, old_field, new_field) => {
    from = old_field?.crop.stages_reached else 0
    if new_field is some(Field { grower, crop, .. }) and crop.stages_reached > from {
      Advances {}.add(edit tx, grower, Advance {
        field: id,
        from,
        to: crop.stages_reached,
        total: crop.total,
        estimated_days: crop.estimated_days,
      })
    }

    true
  })
}

// Sends the queued emails until the server stops.
pub fn send_queued(sender: smtp.Address) {
  Advances {}.run_calls(database, :one_peer, job => send(sender, job))
}

fn send(sender: smtp.Address, job: jobs.Job<Advance>) {
  // The field or its grower may have been removed since, and then there's nothing to tell.
  field = database.state().fields.get(job.value.field) else return
  grower = database.members().get(field.grower) else return
  address = smtp.Address.parse_international(grower.name)
    else fail jobs.give_up(error.other("the grower's address isn't valid"))

  (subject, text) = wording(field, job.value)
  email = smtp.Mail {
    sender: smtp.Mailbox { name: "", address: sender },
    to: [smtp.Mailbox { name: "", address }],
    subject,
    text,
  }

  jobs.require_sent(mail.try_send(job.idempotency_key, email))
}

// Returns the email's subject and text.
fn wording(field: Field, advance: Advance) -> (Text, Text) {
  variety = field.crop.variety
  stages = variety.stages[advance.from..advance.to]
  latest = stages.last() else panic("an advance has at least one stage")

  var text = "{field.name} ({variety.name}, planted on {field.crop.planted_on}) has reached:\n\n"
  for stage in stages { text.add("- {stage.name}, at {in_words(stage.threshold)}\n") }
  text.add("\nIts total came to {in_words(advance.total)}.\n")
  if advance.estimated_days > 0 {
    days = advance.estimated_days.with_noun("day", "days")
    text.add("That includes {days} estimated from a neighbouring station.\n")
  }

  ("{field.name} has reached {latest.name}", text)
}

fn in_words(amount: DegreeDays) -> Text { "{amount.text().without_trailing_zeros()} degree-days" }

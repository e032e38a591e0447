// Queues, sends and words what's common to the emails about a field: stage emails and warnings.
import error
import smtp
import time { Date }
import server/jobs
import server/mail
import server/members
import server/saved_state { Tx }
import ./heat { DegreeDays, Stage }
import ./state { Field, database }

// What's saved of an email while it waits. It has the figures from when it was raised, so that
// every try sends the same words.
pub trait Notice {
  field_id(self) -> Text

  // Whether the field has moved on so far that the email is no longer worth sending.
  is_overtaken(self, field: Field) -> Bool

  // Returns the email's subject and text.
  wording(self, field: Field) -> (Text, Text)
}

// A claim can't read the arguments of the library's `add`, so it reads this function's.
pub fn queue<N: jobs.Saved, Q: jobs.Queue of N>(kind: Q, edit tx: Tx, grower: Str, notice: N) {
  claim jobs.Queue.add called

  kind.add(edit tx, grower, notice)
}

// ## Sending

// Sends one kind's queued emails until the server stops. Each grower's mail is paced by itself, so
// that the relay's answer to one holds up no other.
pub fn send_queued<Q: jobs.Queue of Notice>(kind: Q, sender: smtp.Address) {
  // They still share one relay, which gets eight tries at a time. No grower can take them all.
  retries = jobs.Options {
    give_up: :after(24h * 14),
    max_concurrent: 8,
    max_concurrent_per_owner: 4,
  }

  kind.run_calls(database, jobs.Pace.peer_per_owner, job => send(sender, job), retries)
}

fn send<N: Notice + jobs.Saved>(sender: smtp.Address, job: jobs.Job<N>) {
  // The job is finished only once the relay has taken the email, or there's nothing left to tell.
  claim if succeeds {
    mail.try_send returned :done(_)
      or recipient returned none
      or any recipient(id) returned some((field, _)) {
        id == job.value.field_id() and job.value.is_overtaken(field)
      }
  }

  // It goes to that field's grower alone, and only if it isn't overtaken.
  claim before mail.try_send(_, email) {
    last recipient(job.value.field_id()) returned some((field, grower))
      and email.to.size == 1
      and smtp.Address.parse_international(grower.name) == email.to[0].address
      and not job.value.is_overtaken(field)
  }

  (field, grower) = recipient(job.value.field_id()) else return
  if job.value.is_overtaken(field) { return }

  (subject, text) = job.value.wording(field)
  verdict = mail.try_send(job.idempotency_key, email_to(grower, sender, subject, text))

  // A relay may word a sending limit as a final refusal, so none is taken as one.
  if verdict is :give_up(refusal, _) { fail refusal }
  jobs.require_sent(verdict)
}

// Returns a field and its grower, unless either has been removed since the email was queued.
fn recipient(id: Str) -> (Field, members.Member)? {
  field = try database.state().fields.get(id)
  (field, try database.members().get(field.grower))
}

fn email_to(grower: members.Member, sender: smtp.Address, subject: Str, text: Str) -> smtp.Mail {
  address = smtp.Address.parse_international(grower.name)
    else fail jobs.give_up(error.other("the grower's address isn't valid"))

  smtp.Mail {
    sender: smtp.Mailbox { name: "", address: sender },
    to: [smtp.Mailbox { name: "", address }],
    subject,
    text,
  }
}

// ## Wording

// `planted_on` is the date that was saved with the email. One that has none was queued before any
// date could be corrected, so it gives the date that the field was added with.
pub fn heading(field: Field, planted_on: Date?) -> Text {
  "{field.name} ({field.crop.variety.name}, planted on {planted_on else field.first_planted_on()})"
}

// `label` says what kind of date it is, as in "expected on".
pub fn stage_line(stage: Stage, label: Str, date: Date?) -> Text {
  var line = "- {stage.name}, at {in_words(stage.threshold)}"
  if date is some(known) { line.add(", {label} {known}") }
  line + "\n"
}

pub fn in_words(amount: DegreeDays) -> Text {
  "{amount.text().without_trailing_zeros()} degree-days"
}

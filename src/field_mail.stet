// What the emails about a field have in common.
import error
import smtp
import time { Date }
import server/jobs
import server/mail
import server/members
import ./heat { DegreeDays }
import ./state { Field, database }

// Each grower's mail is paced by itself, so that the relay's answer to one holds up no other.
pub const pace = jobs.Pace.peer_per_owner

// They still share one relay, which gets eight tries at a time. No grower can take them all.
pub fn retries() -> jobs.Options {
  jobs.Options { give_up: :after(24h * 14), max_concurrent: 8, max_concurrent_per_owner: 4 }
}

// Returns a field and its grower, unless either has been removed since the email was queued.
pub fn recipient(id: Str) -> (Field, members.Member)? {
  field = try database.state().fields.get(id)
  (field, try database.members().get(field.grower))
}

// Fails unless the relay takes the email. Each try of it has to have the same `key` and wording.
pub fn send(sender: smtp.Address, grower: members.Member, key: Str, subject: Str, text: Str) {
  address = smtp.Address.parse_international(grower.name)
    else fail jobs.give_up(error.other("the grower's address isn't valid"))

  email = smtp.Mail {
    sender: smtp.Mailbox { name: "", address: sender },
    to: [smtp.Mailbox { name: "", address }],
    subject,
    text,
  }

  verdict = mail.try_send(key, email)

  // A relay may word a sending limit as a final refusal, so none is taken as one.
  if verdict is :give_up(refusal, _) { fail refusal }
  jobs.require_sent(verdict)
}

// `planted_on` is the date that was saved with the email. One that has none was queued before any
// date could be corrected, so it gives the date that the field was added with.
pub fn heading(field: Field, planted_on: Date?) -> Text {
  "{field.name} ({field.crop.variety.name}, planted on {planted_on else field.first_planted_on()})"
}

pub fn in_words(amount: DegreeDays) -> Text {
  "{amount.text().without_trailing_zeros()} degree-days"
}

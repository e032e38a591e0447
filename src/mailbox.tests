// Reads the emails that a scene's relay has taken.
import server/scenarios { Checkpoint, OutgoingCall, checkpoint, wait }

// Collects every email, to anyone, from when it's opened. Reading it takes none out.
pub data Mailbox { since: Checkpoint }

pub fn open_mailbox() -> Mailbox { Mailbox { since: checkpoint() } }

// Gives queued emails five seconds to go out, and returns them all in the order that they went. One
// that's waiting to be tried again may need longer. `to` is a grower's name.
pub fn Mailbox.emails(self, to: Str? = none) -> List<OutgoingCall> {
  wait(5s)
  @since.outgoing_calls(if to is some(name) { "MAIL {name}@example.com" } else { "MAIL" })
}

pub fn Mailbox.subjects(self) -> List<Text> { @emails().map(subject) }

// Returns only the warnings that Ann has been sent.
pub fn Mailbox.warnings(self) -> List<OutgoingCall> {
  @emails(to: "ann").filter(email => subject(email).contains("is nearing"))
}

pub fn Mailbox.warning_subjects(self) -> List<Text> { @warnings().map(subject) }

fn subject(email: OutgoingCall) -> Text { email.header("subject") }

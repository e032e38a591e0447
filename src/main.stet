// A service that times crops by growing degree-days. NOTES.md lists what must always hold, and
// README.md says what checks each of those rules.

import cores
import settings
import smtp
import system
import server/auth
import server/config
import server/http
import server/mail
import server/members
import server/saved_state
import ./accounts
import ./fields
import ./readings
import ./stage_mail
import ./state { State, database }
import ./stations
import ./varieties
import ./warning_mail

// A real reading is saved only by its route, and any other day only as an estimate.
claim never uses State.record_reading except [readings.post]
claim never uses State.put_day except [State.record_reading, State.fill]

fn add_routes(edit router: http.Router<Text>, sender: smtp.Address) {
  accounts.add_routes(edit router)
  varieties.add_routes(edit router)
  stations.add_routes(edit router)
  readings.add_routes(edit router)
  fields.add_routes(edit router)
  router.background(() => state.keep_deadlines())
  router.background(() => accounts.mail_codes(sender.as_str()))
  router.background(() => stage_mail.send_queued(sender))
  router.background(() => warning_mail.send_queued(sender))
  router.health("/healthz", () => true)
}

fn sign_in(request: http.SignInRequest) -> auth.SignIn<Text> {
  members.identify_caller(request, database.members())
}

fn mail_relay() -> mail.Relay {
  relay = mail.relay("SMTP")
  if settings.has("SMTP_LOGIN") { relay.with_login_from_env("SMTP_LOGIN") } else { relay }
}

pub fn main() {
  system.private_file_modes()  // so that this machine's other users can't read what it saves
  host = settings.host("HOST") else "127.0.0.1"
  port = settings.port("PORT") else 8080
  sender = settings.parsed("MAIL_FROM", smtp.Address.parse, "an email address")
    else fail settings.invalid("MAIL_FROM", "it isn't set")
  _ = settings.parsed("OFFICE_EMAIL", smtp.Address.parse_international, "an email address")
  backlog_wait = state.backlog_wait_from_env()

  http_config = http.Config {
    max_body: 65_536,
    staff_role: accounts.office_role,
    logged_params: ["id"],  // The log shows each write's :id, so it mustn't be a secret.
  }

  // Check every setting first, since what follows may upgrade the data and hand the office over.
  http_config.validate(host)
  _ = mail_relay()
  core_count = config.core_count(port)
  config.reserve_port(host, port)

  store_options = saved_state.Options {
    members: members.Options { names: :emails },

    // At the quotas, a corrected position can write 60 MiB for one year's days, fields and emails.
    max_change_bytes: 128 << 20,
  }

  with saved_state.Store = database.open(store_options) {
    accounts.appoint_office()
    cores.each(core_count, _ => {
      with mail.Transport = mail_relay(), settings.Given = settings.give(backlog_wait) {
        http.serve(
          host,
          port,
          http_config,
          sign_in,
          http.coded_errors,
          router => add_routes(edit router, sender),
          store: database.upkeep(),
        )
      }
    })
  }
}

// The accounts of the cooperative's office and its growers. Nobody joins by themselves: the office
// invites a grower, who chooses a password with an emailed code. So the service only writes to
// addresses that the office has entered.
import error
import json { Json }
import settings
import smtp
import server/account
import server/http { Anyone, Created, NoLimit, Reply, Request, Response, SignedIn, Staff }
import server/members
import server/password_reset
import server/rules
import server/saved_state { Tx }
import server/verbs { Verbs }
import ./paging { Page, Wanted }
import ./state { State, database }

const grower_role = 0
pub const office_role = 1

// Adds the account that OFFICE_EMAIL names, if it's new. If it's then an office, or once was, it
// becomes the only one. Otherwise no roles change, so that a wrong setting can't leave the service
// with no office.
pub fn appoint_office() {
  members.add_admin_from_env("OFFICE_EMAIL", "OFFICE_PASSWORD", database, office_role)
  email = settings.text("OFFICE_EMAIL") else return

  database.change(rules.no_caller(), (state, tx) => {
    match tx.members.by_name(email) {
      some(office) if office.role == office_role or state.former_offices.has(office.id) =>
        hand_over(edit state, edit tx, office)
      some(_) => tx.log_after_commit("no roles change, since OFFICE_EMAIL names an ordinary grower")
      none => {
        tx.log_after_commit("no roles change, since OFFICE_EMAIL's account can't be made")
        tx.log_after_commit("a new office needs a valid OFFICE_PASSWORD and an unused OFFICE_EMAIL")
      }
    }
  })
}

fn hand_over(edit state: State, edit tx: Tx, office: members.Member) {
  tx.allow_when_full()
  if office.role != office_role {
    members.set_role(edit tx, office.id, office_role, members.allowed_by_app(), database)
    state.former_offices.remove(office.id)
    tx.log_after_commit("{office.id} is the office again, since OFFICE_EMAIL names it")
  }

  for member in tx.members.list().items {
    if member.role == office_role and member.id != office.id {
      members.set_role(edit tx, member.id, grower_role, members.allowed_by_app(), database)
      state.former_offices.put(member.id, ())
      tx.log_after_commit("{member.id} is no longer the office, since OFFICE_EMAIL names another")
    }
  }
}

pub fn add_routes(edit router: http.Router<Text>) {
  router.read("GET /growers", list)
  router.write("POST /growers", invite)
  router.write("DELETE /growers/:id", remove)
  router.write("POST /password-codes", request_code)
  router.write("POST /logout", log_out)

  // These hash a password, so they get a longer time limit.
  router.with(members.slow, group => {
    group.write("POST /password", choose_password)
    group.write("POST /login", log_in)
  })
}

data GrowerView is Json { id: Text, email: Text, has_password: Bool }

fn view(member: members.Member) -> GrowerView {
  GrowerView { id: member.id, email: member.name, has_password: not member.invited }
}

fn list(_: Staff<Text>, wanted: Wanted) -> Page<GrowerView> {
  page = database.members().list(wanted.from, wanted.limit)
  Page { items: page.items.map(view), next: page.next }
}

data Address is Json { email: Text }

fn invite(office: Staff<Text>, request: Request, address: Address) -> Response {
  // An account's name may be an address that mail can't be sent to, so that's checked here.
  mailable = smtp.Address.parse_international(address.email)
  _ = error.check_field("email", mailable, "isn't an address that mail can be sent to")

  database.write(request, office, (_, tx) => {
    grower = password_reset.invite(edit tx, address.email, members.as_staff(office), database)
    Created(view(grower)).respond()
  })
}

fn remove(office: Staff<Text>, request: Request, id: Str) -> Response {
  database.write(request, office, (state, tx) => {
    members.remove_account(edit tx, id, members.as_staff(office), database)
    state.former_offices.remove(id)
    http.empty(204)
  })
}

// The library limits how often these three public routes can be called.
fn request_code(_: Anyone<NoLimit>, request: Request, address: Address) -> Response {
  password_reset.request_code(request, address.email, database)
  http.empty(202)
}

data NewPassword is Json { code: Text, password: account.Password }

fn choose_password(_: Anyone<NoLimit>, request: Request, new: NewPassword) -> Response {
  password_reset.finish(request, new.code, new.password, database, (_, _) => http.empty(204))
}

data Login is Json { email: Text, password: account.Password }

fn log_in(_: Anyone<NoLimit>, request: Request, login: Login) -> Response {
  members.log_in(request, members.Login(login.email, login.password), database, (_, member) => {
    http.json_of(200, view(member))
  })
}

fn log_out(caller: SignedIn<Text>, request: Request) -> Response {
  members.log_out(request, caller, database)
}

// Emails invitations and password codes until the server stops.
pub fn mail_codes(sender: Str) {
  password_reset.mail_codes(
    sender,
    database,
    code_text,
    subject: "Choose your password for the degree-day tracker",
  )
}

fn code_text(code: Str) -> Text {
  "To choose your password, send it to POST /password with this code:\n\n{code}\n"
}

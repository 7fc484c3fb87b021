// The routes for a laboratory's account.
import json { Json }
import server/account
import server/http { Anyone, NoLimit, Request, Response, SignedIn }
import server/members
import server/private_rows { Private }
import server/saved_state { Draft }
import server/verbs { Verbs }
import /src/access
import /src/names { Name }
import /src/state { Contact, Lab, database }
import ./labs { LabReply }

pub fn add_routes(edit router: http.Router<Text>) {
  router.read("GET /me", show_own_lab)
  router.write("PUT /me/contact", set_contact)
  router.write("POST /logout", log_out)

  // These hash a password, so they get a longer time limit.
  router.with(members.slow, group => {
    group.write("POST /join", join)
    group.write("POST /login", log_in)
    group.write("POST /me/password", change_password)
  })
}

// `name` is only for logging in, and `lab` is the name that an introduction gives.
data Application is Json { name: Text, password: account.Password, lab: Name, contact: Contact }

// server/members limits how often this and `log_in` are called.
fn join(_: Anyone<NoLimit>, request: Request, form: Application) -> Response {
  login = members.Login(form.name, form.password)
  members.sign_up_and_log_in(request, login, database, (Draft { state, tx }, _) => {
    lab = Lab { name: form.lab, contact: form.contact }
    state.labs.put(tx.user_id, Private(tx.user_id, lab))
    http.json_of(201, LabReply(tx.user_id, lab, is_member: false))
  })
}

fn log_in(_: Anyone<NoLimit>, request: Request) -> Response {
  members.log_in_by_name(request, database)
}

fn log_out(caller: SignedIn<Text>, request: Request) -> Response {
  members.log_out(request, caller, database)
}

fn show_own_lab(caller: SignedIn<Text>) -> LabReply {
  state = database.state()
  LabReply(caller.id, access.own_lab(state, caller), state.members.has(caller.id))
}

data NewContact is Json { contact: Contact }

// The name can't be changed, since it's what the curator admitted.
fn set_contact(caller: SignedIn<Text>, request: Request, new: NewContact) -> Response {
  database.write(request, caller, (state, tx) => {
    lab = Lab { ..access.own_lab(state, caller), contact: new.contact }
    state.labs.put(tx.user_id, Private(tx.user_id, lab))
    http.empty(204)
  })
}

data PasswordChange is Json { password: account.Password, new_password: account.Password }

// This ends all of the caller's sessions, and the response has the token of a new one.
fn change_password(caller: SignedIn<Text>, request: Request, form: PasswordChange) -> Response {
  members.new_password(request, caller, form.password, form.new_password, database, (_, member) => {
    member.to_response()
  })
}

// Who the curator is. Whoever starts the service decides that, and no route can.
import settings
import server/members
import server/rules
import ./state { curator_role, database }

// Adds the curator whom CURATOR_NAME names, if the name is new. If it's then that of a working
// curator, every other is shut out for good. Call this before serving.
pub fn appoint_from_env() {
  members.add_admin_from_env("CURATOR_NAME", "CURATOR_PASSWORD", database, curator_role)
  name = settings.text("CURATOR_NAME") else return
  named = database.members().by_name(name) else return
  if not is_working_curator(named) { return }

  for other in database.members().list().items {
    if is_working_curator(other) and other.id != named.id { shut_out(other.id) }
  }
}

fn is_working_curator(account: members.Member) -> Bool {
  account.role >= curator_role and not account.disabled
}

// The account stays, so that nobody can join under its name. Its password goes, so that a login
// gets 401 as any wrong one does.
fn shut_out(id: Str) {
  database.change(rules.no_caller(), (_, tx) => {
    tx.allow_when_full()
    members.set_password(edit tx, id, members.no_password(), members.allowed_by_app(), database)
    members.disable(edit tx, id, members.allowed_by_app(), database)
    tx.log_after_commit("the curator {id} has been replaced, and is shut out")
  })
}

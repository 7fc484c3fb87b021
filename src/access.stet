// Who may see what. Handlers look inside private rows only through these functions.
import error
import server/http { SignedIn }
import server/private_rows
import ./state { Lab, State }

pub fn own_lab(state: State, caller: SignedIn<Text>) -> Lab {
  claim before private_rows.read_as(owner) { owner == caller.id }

  stored = error.found(state.labs.get(caller.id))
  error.found(stored.read(private_rows.read_as(caller.id)))
}

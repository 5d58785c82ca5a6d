// Who may do what. Handlers look inside rows only through these functions, and don't test the
// caller themselves.
import error
import server/http
import server/private_rows { Private, Reader }
import server/saved_state { Tx }
import ./state { Role, State }

// A member of one laboratory's staff. To anyone else, the laboratory doesn't seem to exist.
pub check Viewer { reader: Reader, pub readonly role: Role }

pub fn viewer_for(state: State, caller: http.SignedIn<Text>, lab: Str) -> Viewer {
  claim if succeeds { state.role(result.reader.owner, caller.id) == result.role }

  role = error.found(state.role(lab, caller.id))
  Viewer { reader: private_rows.read_as(lab), role }
}

// The same for the member that a change is made for, whom a handler can't choose.
pub fn writer_for(state: State, tx: Tx, lab: Str) -> Viewer {
  claim if succeeds { state.role(result.reader.owner, tx.user_id) == result.role }

  role = error.found(state.role(lab, tx.user_id))
  Viewer { reader: private_rows.read_as(lab), role }
}

pub fn Viewer.require_manager(self) {
  if @role is not :manager {
    fail error.forbidden("Only a manager can do that.", code: "managers_only")
  }
}

// Fails with 404 if the row is missing, or belongs to another laboratory.
pub fn Viewer.open<T: Copy>(self, stored: Private<T>?) -> T {
  row = error.found(stored)
  row.read(@reader) else fail error.not_found()
}

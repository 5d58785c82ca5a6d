// The routes for laboratories.
import json { Json }
import server/http { Created, Reply, Request, Response, SignedIn }
import server/private_rows { Private }
import server/verbs { Verbs }
import ./state { database, Lab }

pub fn add_routes(edit router: http.Router<Text>) { router.write("POST /labs", create) }

type LabName = Text where not it.is_blank() and it.size <= 200, "must have 1 to 200 bytes"
data NewLab is Json { name: LabName }
data LabView is Json { id: Text, name: Text }

fn create(caller: SignedIn<Text>, request: Request, new: NewLab) -> Response {
  database.write(request, caller, (state, tx) => {
    id = tx.new_id()
    state.labs.insert(id, Private(id, Lab { name: new.name, founder: tx.user_id }))
    Created(LabView { id, name: new.name }).respond()
  })
}

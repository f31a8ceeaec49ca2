// The consortium's member labs.
import json { Json }
import server/http { Created, Reply, Request, Response }
import server/verbs { Verbs }
import ./access { Admin }
import ./state { database, Lab, LabName }

pub fn add_routes(edit router: http.Router<Text>) { router.write("POST /labs", create) }

data NewLab is Json { name: LabName }
data LabView is Json { id: Text, name: Text }

fn create(admin: Admin, request: Request, new: NewLab) -> Response {
  database.write(request, admin.caller, (state, tx) => {
    id = tx.new_id()
    state.labs.insert(id, Lab { name: new.name })
    Created(LabView { id, name: new.name }).respond()
  })
}

// The routes for the register of parts.
import error
import json { Json }
import server/http { Created, Reply, Request, Response, Staff }
import server/verbs { Verbs }
import ./access
import ./hardware { NewPart, Part }
import ./labels { Code, Serial }
import ./state { database, PartRecord }

pub fn add_routes(edit router: http.Router<Text>) {
  router.write("POST /parts", register_spare)
  router.write("PUT /parts/:id", correct)
  router.read("GET /parts/:id", show)
}

data PartResponse { id: Code, kind: Code, batch: Code, machine: Serial? }
PartResponse is Json { writes_null = true }

fn describe(id: Code, record: PartRecord) -> PartResponse {
  PartResponse { id, kind: record.kind, batch: record.batch, machine: record.machine }
}

fn register_spare(caller: Staff<Text>, request: Request, part: Part) -> Response {
  database.write(request, caller, (state, tx) => {
    access.permit(tx.role, :add_spare)
    state.add_parts([error.check_field("id", NewPart.of(part), "can't be . or ..")], none)
    Created(PartResponse { id: part.id, kind: part.kind, batch: part.batch, machine: none })
      .respond()
  })
}

data Correction is Json { kind: Code, batch: Code }

fn correct(caller: Staff<Text>, request: Request, id: Code, correction: Correction) -> Response {
  database.write(request, caller, (state, tx) => {
    access.permit(tx.role, :keep_register)
    var record = error.found(state.parts.get(id))
    record.kind = correction.kind
    record.batch = correction.batch
    state.parts.put(id, record)
    http.json_of(200, describe(id, record))
  })
}

fn show(_: Staff<Text>, id: Code) -> PartResponse {
  describe(id, error.found(database.state().parts.get(id)))
}

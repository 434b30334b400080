// The routes for the register of parts.
import error
import json { Json }
import server/http { Created, Reply, Request, Response, Staff }
import server/verbs { Verbs }
import ./access
import ./hardware { NewPart, Part }
import ./labels { Code, Serial }
import ./state { database, PartRecord, State }

pub fn add_routes(edit router: http.Router<Text>) {
  router.write("POST /parts", register_spare)
  router.write("PUT /parts/:id", correct)
  router.read("GET /parts/:id", show)
}

data PartResponse { id: Code, kind: Code, batch: Code, machine: Serial? }
PartResponse is Json { writes_null = true }

fn describe(id: Code, record: PartRecord) -> PartResponse {
  PartResponse { id, kind: record.kind, batch: record.batch, machine: record.machine }
}

fn register_spare(caller: Staff<Text>, request: Request, part: Part) -> Response {
  database.write(request, caller, (state, tx) => {
    access.permit(tx.role, :add_spare)
    add_parts(edit state, [error.check_field("id", NewPart.of(part), "can't be . or ..")], none)
    Created(PartResponse { id: part.id, kind: part.kind, batch: part.batch, machine: none })
      .respond()
  })
}

// Registers new parts, in a machine or as spares.
pub fn add_parts(edit state: State, new: [NewPart], machine: Serial?) {
  claim identical(state, State { ..old state, parts: state.parts })
  claim only_adds_parts(old state, state, machine)
  claim if succeeds { adds_just(old state, state, new, machine) }

  // It's refused only if an id is taken, or is given twice.
  claim succeeds == are_new(old state, new)

  for part in new {
    if state.parts.has(part.id) {
      fail error.conflict("A part with that id is already registered.", code: "part_taken")
    }

    state.parts.insert(part.id, PartRecord { kind: part.kind, batch: part.batch, machine })
  }
}

spec fn only_adds_parts(before: State, after: State, machine: Serial?) -> Bool {
  every id: Code {
    after.parts.row(id) == before.parts.row(id)
      or (before.parts.row(id) is none
        and after.parts.row(id) is some(added)
        and added.machine == machine)
  }
}

// Each of the parts is saved with its own kind and batch, and no other row changes.
spec fn adds_just(before: State, after: State, parts: [Part], machine: Serial?) -> Bool {
  (every part in parts {
    after.parts.row(part.id) == some(PartRecord { kind: part.kind, batch: part.batch, machine })
  })
    and (every id: Code {
      after.parts.row(id) == before.parts.row(id) or any part in parts { part.id == id }
    })
}

spec fn are_new(state: State, parts: [Part]) -> Bool {
  every i in 0..parts.size {
    state.parts.row(parts[i].id) is none and every j in 0..i { parts[j].id != parts[i].id }
  }
}

data Correction is Json { kind: Code, batch: Code }

fn correct(caller: Staff<Text>, request: Request, id: Code, correction: Correction) -> Response {
  database.write(request, caller, (state, tx) => {
    access.permit(tx.role, :keep_register)
    var record = error.found(state.parts.get(id))
    record.kind = correction.kind
    record.batch = correction.batch
    state.parts.put(id, record)
    http.json_of(200, describe(id, record))
  })
}

fn show(_: Staff<Text>, id: Code) -> PartResponse {
  describe(id, error.found(database.state().parts.get(id)))
}

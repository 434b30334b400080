// The routes for the register of machines and their owners.
import error
import json { Json }
import server/http { Created, Reply, Request, Response, SignedIn, Staff }
import server/saved_state { Tx }
import server/verbs { Verbs }
import ./access
import ./hardware { NewPart, Part }
import ./labels { Code, Serial }
import ./lookups
import ./paging { Paging }
import ./parts
import ./state { database, Machine, State }

pub fn add_routes(edit router: http.Router<Text>) {
  router.write("POST /machines", register)
  router.write("PATCH /machines/:serial", change)
  router.read("GET /machines/:serial", show)
  router.read("GET /machines/:serial/owner", show_owner)
  router.read("GET /my/machines", list_own)
}

data MachineResponse is Json { serial: Serial, model: Code, parts: List<Part> }

fn describe(state: State, serial: Serial, machine: Machine) -> MachineResponse {
  fitted = lookups.parts_in(state, serial).map(((id, record)) => record.as_part(id))
  MachineResponse { serial, model: machine.model, parts: fitted }
}

// Returns the id of the member who has this name, or none if no name is given.
fn owner_named(tx: Tx, name: Text?) -> Text? {
  error.check_field("owner", tx.members.by_name(try name), "isn't a member's name").id
}

data NewMachine is Json { serial: Serial, model: Code, owner: Text?, parts: List<NewPart> = [] }

fn register(caller: Staff<Text>, request: Request, new: NewMachine) -> Response {
  database.write(request, caller, (state, tx) => {
    access.permit(tx.role, :keep_register)
    if state.machines.has(new.serial) {
      fail error.conflict("That serial number is already registered.", code: "serial_taken")
    }

    machine = Machine { model: new.model, owner: owner_named(tx, new.owner) }
    state.machines.insert(new.serial, machine)
    parts.add_parts(edit state, new.parts, new.serial)
    Created(describe(state, new.serial, machine)).respond()
  })
}

// A field that's left out stays as it is, and a null owner means that nobody owns the machine.
data Changes is Json { model: Code?, owner: Text?? }

fn change(caller: Staff<Text>, request: Request, serial: Serial, changes: Changes) -> Response {
  database.write(request, caller, (state, tx) => {
    access.permit(tx.role, :keep_register)
    var machine = error.found(state.machines.get(serial))
    if changes.model is some(model) { machine.model = model }
    if changes.owner is some(name) { machine.owner = owner_named(tx, name) }
    state.machines.put(serial, machine)
    http.json_of(200, describe(state, serial, machine))
  })
}

fn show(caller: SignedIn<Text>, request: Request, serial: Serial) -> MachineResponse {
  database.read(request, state => describe(state, serial, access.machine(state, caller, serial)))
}

data OwnerResponse { owner: Text? }
OwnerResponse is Json { writes_null = true }

fn show_owner(caller: Staff<Text>, serial: Serial) -> OwnerResponse {
  access.permit(caller.role, :keep_register)
  machine = error.found(database.state().machines.get(serial))
  id = machine.owner else return OwnerResponse { owner: none }
  OwnerResponse { owner: database.members().get(id)?.name }
}

data MachinesResponse { machines: List<MachineResponse>, next: Text? }
MachinesResponse is Json { writes_null = true }

fn list_own(caller: SignedIn<Text>, request: Request, wanted: Paging) -> MachinesResponse {
  database.read(request, state => {
    owned = state.machines.all_with_key(it => it.owner, caller.id)
    page =
      owned.page(wanted.from, wanted.limit, (serial, machine) => describe(state, serial, machine))
    MachinesResponse { machines: page.items, next: page.next }
  })
}

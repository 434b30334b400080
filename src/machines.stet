// The routes for the register of machines.
import error
import json { Json }
import server/http { Created, Reply, Request, Response, Staff }
import server/verbs { Verbs }
import ./access
import ./labels { Code, Serial }
import ./state { database, Machine }

pub fn add_routes(edit router: http.Router<Text>) { router.write("POST /machines", register) }

data MachineResponse is Json { serial: Serial, model: Code }

data NewMachine is Json { serial: Serial, model: Code }

fn register(caller: Staff<Text>, request: Request, new: NewMachine) -> Response {
  database.write(request, caller, (state, tx) => {
    access.permit(tx.role, :keep_register)
    if state.machines.has(new.serial) {
      fail error.conflict("That serial number is already registered.", code: "serial_taken")
    }

    state.machines.insert(new.serial, Machine { model: new.model })
    Created(MachineResponse { serial: new.serial, model: new.model }).respond()
  })
}

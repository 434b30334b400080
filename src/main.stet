// Shows a computer maker's customers the service bulletins that apply to their machines, as those
// are now fitted. NOTES.md lists the rules that must always hold.

import cores
import settings
import system
import server/auth
import server/config
import server/http
import server/members
import server/rules
import server/saved_state
import ./access { Role }
import ./accounts
import ./bulletins
import ./campaigns
import ./editions
import ./machines
import ./notices
import ./parts
import ./remedies
import ./state { database }
import ./swaps

fn add_routes(edit router: http.Router<Text>) {
  accounts.add_routes(edit router)
  machines.add_routes(edit router)
  parts.add_routes(edit router)
  swaps.add_routes(edit router)
  bulletins.add_routes(edit router)
  remedies.add_routes(edit router)
  notices.add_routes(edit router)
  campaigns.add_routes(edit router)
  router.health("/healthz", () => true)
}

fn sign_in(request: http.SignInRequest) -> auth.SignIn<Text> {
  members.identify_caller(request, database.members())
}

// Data from before there were stamps has none for its edition, and a reading needs one. Other
// starts make no change, so that they can still serve reads from a full disk.
fn stamp_older_data() {
  if editions.is_stamped(database.state()) { return }
  database.change(rules.no_caller(), (state, tx) => {
    tx.allow_when_full()
    editions.stamp_edition(edit state)
  })
}

// HOSTS lists the names that the server answers to, and DATA is the folder for its data.
fn main() {
  system.private_file_modes()  // so that this machine's other users can't read what it saves
  host = settings.host("HOST") else "127.0.0.1"
  port = settings.port("PORT") else 8080

  http_config = http.Config { max_body: 65_536, staff_role: Role.shop.rank }

  // Check the settings first, since opening the data may upgrade it, and that can't be undone.
  http_config.validate(host)
  with saved_state.Store = database.open() {
    members.add_admin_from_env("ADMIN_NAME", "ADMIN_PASSWORD", database, Role.admin.rank)
    stamp_older_data()
    cores.each(config.core_count(port), _ => {
      http.serve(
        host,
        port,
        http_config,
        sign_in,
        http.coded_errors,
        add_routes,
        store: database.upkeep(),
      )
    })
  }
}

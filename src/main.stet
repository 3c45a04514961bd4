// A service that turns enrollment into each school's allowance of staff positions, and checks
// hires, conversions and recounts against it.

import cores
import settings
import system
import server/auth
import server/config
import server/http
import server/members
import server/saved_state
import ./access { NamedAdmin, Rank }
import ./accounts
import ./allotments
import ./assignment_lists
import ./balances
import ./converting
import ./employees
import ./funds
import ./hiring
import ./leaves
import ./privacy
import ./recounts
import ./schools
import ./state { database, Employees }
import ./vacating
import ./years

// The employees and their assignments only grow, so nothing walks them all but their paged list.
claim before Employees.all(_) inside employees.list { true }

fn add_routes(edit router: http.Router<Text>) {
  accounts.add_routes(edit router)
  schools.add_routes(edit router)
  years.add_routes(edit router)
  allotments.add_routes(edit router)
  employees.add_routes(edit router)
  assignment_lists.add_routes(edit router)
  hiring.add_routes(edit router)
  vacating.add_routes(edit router)
  leaves.add_routes(edit router)
  balances.add_routes(edit router)
  funds.add_routes(edit router)
  converting.add_routes(edit router)
  recounts.add_routes(edit router)
  router.health("/healthz", () => true)
}

fn sign_in(request: http.SignInRequest) -> auth.SignIn<Text> {
  members.identify_caller(request, database.members())
}

pub fn main() {
  system.private_file_modes()  // so that this machine's other users can't read what it saves
  host = settings.host("HOST") else "127.0.0.1"
  port = settings.port("PORT") else 8080
  named_admin = NamedAdmin { name: settings.text("ADMIN_NAME").map(name => "{name}") }
  http_config = http.Config {
    max_body: 65_536,
    staff_role: Int(Rank.office),
    logged_params: ["year", "school", "fund", "employee", "id", "leave"],
  }

  // Check the settings first, since opening the data may upgrade it, and that can't be undone.
  http_config.validate(host)
  with saved_state.Store = database.open(), settings.Given = settings.give(named_admin) {
    members.add_admin_from_env("ADMIN_NAME", "ADMIN_PASSWORD", database, role: Int(Rank.admin))
    cores.each(config.core_count(port), _ => {
      http.serve(
        host,
        port,
        http_config,
        sign_in,
        http.coded_errors,
        add_routes,
        store: database.upkeep(),
      )
    })
  }
}

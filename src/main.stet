// A service where suppliers declare what their packaging is made of, and designers total it up.
// NOTES.md lists the rules that must always hold, and README.md says how each is checked.
import cores
import settings
import system
import server/config
import server/http
import server/saved_state
import server/saved_state_disk
import ./access
import ./assemblies
import ./assembly_totals
import ./components
import ./declarations
import ./filing
import ./material_list
import ./privacy
import ./report_totals
import ./reports
import ./state { database }

fn add_routes(edit router: http.Router<Text>) {
  // A supplier can call only the routes that privacy.stet covers, and the health check.
  claim before http.Router.adds(_, route, _) {
    route.entry is :staff or privacy.covered_routes.has(route.text) or route.text == "GET /healthz"
  }

  components.add_routes(edit router)
  declarations.add_routes(edit router)
  material_list.add_routes(edit router)
  assemblies.add_routes(edit router)
  assembly_totals.add_routes(edit router)
  reports.add_routes(edit router)
  report_totals.add_routes(edit router)
  filing.add_routes(edit router)
  router.health("/healthz", () => true)
}

fn main() {
  system.private_file_modes()  // so that this machine's other users can't read what it saves
  host = settings.host("HOST") else "127.0.0.1"
  port = settings.port("PORT") else 8080
  directory = access.Directory.from_settings()
  http_config = http.Config {
    max_body: 262_144,
    // Any write may have to rewrite a part of the journal, and that can hold 64 MiB of totals.
    // The largest totals and the longest list of materials need more than the usual 250 ms too.
    cpu: 1s,
    staff_role: access.designer_role,
    logged_params: ["supplier", "code", "id"],
  }

  // Check the settings first, since opening the data may upgrade it, and that can't be undone.
  http_config.validate(host)
  with saved_state.Store = saved_state_disk.open(database),
      settings.Given = settings.give(directory) {
    cores.each(config.core_count(port), _ => {
      http.serve(
        host,
        port,
        http_config,
        access.sign_in,
        http.coded_errors,
        add_routes,
        store: database.upkeep(),
      )
    })
  }
}

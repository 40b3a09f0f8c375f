// The Hidden Mural: painters design neighboring panels, seeing only each other's edges.

import cores
import settings
import system
import server/auth
import server/config
import server/http
import server/members
import server/saved_state
import ./accounts
import ./admission { Admission }
import ./drawings { Drawings }
import ./mural_routes
import ./order_routes
import ./panel_routes
import ./picture_routes
import ./privacy  // Nothing calls this or `progress`. They're imported so that they're proved.
import ./progress
import ./state { State, database }
import ./supplies_routes
import ./unveiling_routes

// Only this handler makes an account, and it claims to do so for those who have the join code.
claim never uses members.sign_up_and_log_in except [accounts.join]

// A drawing only reaches a reply through the functions that privacy.stet covers.
claim never uses Drawings.easel except [panel_routes.easel_reply]
claim never uses Drawings.add except [panel_routes.finish_panel]
claim never uses Drawings.design except [unveiling_routes.unveiling, order_routes.paint_order]
claim never uses Drawings.view except [picture_routes.wall_picture]

// And only these handlers call those, each with a claim that it does so for its own caller.
claim never uses panel_routes.easel_reply except [panel_routes.show]
claim never uses panel_routes.finish_panel except [panel_routes.finish]
claim never uses unveiling_routes.unveiling except [unveiling_routes.show]
claim never uses order_routes.paint_order except [order_routes.show]
claim never uses picture_routes.wall_picture except [picture_routes.show]

// Deleting many murals in one change would hold up every writer. These two only delete a few.
claim never uses State.remove_mural except [mural_routes.delete, State.remove_member]

fn add_routes(edit router: http.Router<Text>) {
  accounts.add_routes(edit router)
  mural_routes.add_routes(edit router)
  panel_routes.add_routes(edit router)
  unveiling_routes.add_routes(edit router)
  supplies_routes.add_routes(edit router)
  order_routes.add_routes(edit router)
  picture_routes.add_routes(edit router)
  router.health("/healthz", () => true)
}

fn sign_in(request: http.SignInRequest) -> auth.SignIn<Text> {
  members.identify_caller(request, database.members())
}

// HOSTS lists the names that the server answers to, DATA is the folder for its data, and JOIN_CODE
// is what a newcomer has to send.
fn main() {
  system.private_file_modes()  // so that this machine's other users can't read what it saves
  host = settings.host("HOST") else "127.0.0.1"
  port = settings.port("PORT") else 8080

  http_config = http.Config {
    max_body: 65_536,
    logged_params: ["id"],  // The log shows each write's :id, so it mustn't be a secret.
  }

  // Check the settings first, since opening the data may upgrade it, and that can't be undone.
  http_config.validate(host)
  admission = Admission.from_settings()
  with settings.Given = settings.give(admission), saved_state.Store = database.open() {
    cores.each(config.core_count(port), _ => {
      http.serve(
        host,
        port,
        http_config,
        sign_in,
        http.coded_errors,
        add_routes,
        store: database.upkeep(),
      )
    })
  }
}

// A console that replays kiln controllers' link traffic, and serves a page for each link. Nobody
// signs in. NOTES.md lists what must always hold, and README.md says what checks each rule.

import cores
import settings
import system
import server/attachments
import server/auth
import server/config
import server/http
import server/saved_state
import server/saved_state_disk
import ./layout
import ./links
import ./replays
import ./state { database }
import ./uploads

// This is for every route but the upload's, which sets its own.
const max_body_bytes = 64 << 10

fn add_routes(edit router: http.Router<()>) {
  replays.add_routes(edit router)
  uploads.add_routes(edit router)
  links.add_routes(edit router)
  router.health("/healthz", () => true)
}

fn main() {
  serve(attachments.Options { max_bytes_per_owner: 1 << 30, max_files_per_owner: 100_000 })
}

// HOSTS lists the names that the server answers to, and DATA is the folder for its data.
fn serve(quota: attachments.Options) {
  system.private_file_modes()  // so that this machine's other users can't read what it saves
  host = settings.host("HOST") else "127.0.0.1"
  port = settings.port("PORT") else 8080
  http_config = http.Config { max_body: max_body_bytes }

  // Check the settings first, since opening the data may upgrade it, and that can't be undone.
  http_config.validate(host)

  // A replay is saved in one change, and its steps can take ten times the room of its capture.
  store_options = saved_state.Options { files: quota, max_change_bytes: 256 << 20 }
  with saved_state.Store = saved_state_disk.open(database, store_options) {
    cores.each(config.core_count(port), _ => {
      http.serve(
        host,
        port,
        http_config,
        auth.no_sign_in,
        (request, failure) => layout.error_page(uploads.explain_library_refusal(request, failure)),
        add_routes,
        store: database.upkeep(),
      )
    })
  }
}

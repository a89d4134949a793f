// The routes for uploaded captures and their replays.
import markup
import server/http { Anyone, Request, Response }
import server/verbs { Verbs }
import ./layout
import ./state { database, Replay }

pub fn add_routes(edit router: http.Router<()>) { router.read("GET /", list) }

const replays_per_page = 50

data Listing is http.Query { from: Text = "" }

fn list(_: Anyone, request: Request, listing: Listing) -> Response {
  found = database.read(request, state => {
    state.replays.all()
      .reversed()
      .page(listing.from, replays_per_page, (_, replay) => { some(replay_row(replay)) })
  })

  older: Html = if found.next is some(next) {
    "<nav><a href='/?from={next}'>Older</a></nav>"
  } else {
    ""
  }

  listed: Html = if found.items.is_empty() {
    "<p>There are no captures here.</p>"
  } else {
    """
      <table>
      <tr><th>Kiln</th><th>Uploaded</th></tr>
      {found.items}
      </table>
      """
  }

  layout.respond("Captures", "{listed}{older}")
}

fn replay_row(replay: Replay) -> Html {
  "<tr><td>{replay.kiln}</td><td>{replay.uploaded_at.text()}</td></tr>"
}

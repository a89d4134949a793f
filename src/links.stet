// The routes for one link of a replay.
import error
import server/http { Anyone, Request, Response }
import server/sheets
import server/verbs { Verbs }
import ./event_sheet
import ./layout
import ./link_page
import ./report { LinkSummary }
import ./state { database, State }

pub fn add_routes(edit router: http.Router<()>) {
  router.read("GET /replays/:id/links/:name", show)
  router.stream("GET /replays/:id/links/:name/events.csv", download)
}

// Returns the kiln's name and the link's summary, or fails with 404.
fn find_link(state: State, id: Str, name: Str) -> (Text, LinkSummary) {
  replay = error.found(state.replays.get(id))
  (replay.kiln, error.found(replay.links.first_where(link => link.name == name)))
}

data Wanted is http.Query { page: Int = 1 }

fn show(_: Anyone, request: Request, id: Str, name: Str, wanted: Wanted) -> Response {
  view = database.read(request, state => {
    (kiln, link) = find_link(state, id, name)
    steps = error.found(state.pages.get((id, name, wanted.page)))
    link_page.View { replay_id: id, kiln, link, page: wanted.page, steps }
  })

  layout.respond("{view.kiln}: {name}", view.html())
}

// A sheet can have millions of rows, so it's sent a page at a time. A replay never changes, so the
// pages fit together. If it's deleted meanwhile, the download fails.
fn download(_: Anyone, edit out: http.Stream, request: Request, id: Str, name: Str) {
  (_, link) = database.read(request, state => find_link(state, id, name))
  head = http.bytes(200, sheets.content_type, []).as_attachment("{name}-events.csv")
  out.send_with(head, body => {
    body.add("\u{feff}")  // Without this mark, Excel doesn't read the file as UTF-8.
    var sheet = event_sheet.with_header()
    for page in 1..=link.page_count() {
      steps = error.found(database.read(request, state => state.pages.get((id, name, page))))
      event_sheet.add_page(edit sheet, page, steps, link.config)
      body.add(sheet.take_text())
    }
  })
}

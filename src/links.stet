// The routes for one link of a replay.
import error
import server/exports
import server/http { Anyone, Request, Response }
import server/sheets
import server/verbs { Verbs }
import ./event_sheet
import ./layout
import ./link_page
import ./report { LinkSummary }
import ./state { database, State }

pub fn add_routes(edit router: http.Router<()>) {
  router.read("GET /replays/:id/links/:name", show)

  // The largest spreadsheet has millions of rows, which take longer than an export usually gets.
  export_limits = http.Options { ..exports.long, cpu: 60s }
  router.with(
    export_limits,
    group => group.stream("GET /replays/:id/links/:name/events.csv", download),
  )
}

// Returns the kiln's name and the link's summary, or fails with 404.
fn find_link(state: State, id: Str, name: Str) -> (Text, LinkSummary) {
  replay = error.found(state.replays.get(id))
  (replay.kiln, error.found(replay.links.first_where(link => link.name == name)))
}

data Wanted is http.Query { page: Int = 1 }

fn show(_: Anyone, request: Request, id: Str, name: Str, wanted: Wanted) -> Response {
  view = database.read(request, state => {
    (kiln, link) = find_link(state, id, name)
    steps = error.found(state.pages.get((id, name, wanted.page)))
    link_page.View { replay_id: id, kiln, link, page: wanted.page, steps }
  })

  layout.respond("{view.kiln}: {name}", view.html())
}

fn download(_: Anyone, edit out: http.Stream, request: Request, id: Str, name: Str) {
  // One version of the state serves the whole download, so a deletion can't cut it short.
  saved = database.state()
  (_, link) = find_link(saved.value, id, name)
  sheets.send(
    database.upload_folder().path,
    // A caller gets one export at a time. Nobody signs in, and engineers may share an address.
    request.request_id(),
    exports.File { name: "{name}-events.csv" },
    event_sheet.with_header(),
    saved,
    (state, rows) => rows.of(state.pages.all().under((id, name)), ((_, _, page), steps, sheet) => {
      event_sheet.add_page(edit sheet, page, steps, link.config)
    }),
    () => true,
    edit out,
  )
}

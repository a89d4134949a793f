// The routes for one link of a replay.
import csv
import error
import server/http { Anyone, Request, Response }
import server/sheets
import server/verbs { Verbs }
import ./cells
import ./event_sheet
import ./frame_page
import ./frames
import ./gap_page
import ./gaps { Gap }
import ./layout
import ./link_page
import ./listing
import ./narrowing { GapQuery, GapSettings, SpanQuery }
import ./notice
import ./report { LinkSummary }
import ./state { database, State }
import ./steps { Step }

pub fn add_routes(edit router: http.Router<()>) {
  router.read("GET /replays/:id/links/:name", show)
  router.stream("GET /replays/:id/links/:name/events.csv", download)

  // These go through all of a link's steps, and may find nothing to send for a long stretch.
  router.with(http.Options { cpu: 20s }, group => {
    group.read("GET /replays/:id/links/:name/frames", show_frames)
    group.stream("GET /replays/:id/links/:name/frames.csv", download_frames)
    group.read("GET /replays/:id/links/:name/gaps", show_gaps)
    group.stream("GET /replays/:id/links/:name/gaps.csv", download_gaps)
  })
}

// Returns the kiln's name and the link's summary, or fails with 404.
fn find_link(state: State, id: Str, name: Str) -> (Text, LinkSummary) {
  replay = error.found(state.replays.get(id))
  (replay.kiln, error.found(replay.links.first_where(link => link.name == name)))
}

data Wanted is http.Query { page: Int = 1 }

fn show(_: Anyone, request: Request, id: Str, name: Str, wanted: Wanted) -> Response {
  view = database.read(request, state => {
    (kiln, link) = find_link(state, id, name)
    steps = error.found(state.pages.get((id, name, wanted.page)))
    link_page.View { replay_id: id, kiln, link, page: wanted.page, steps }
  })

  layout.respond("{view.kiln}: {name}", view.html())
}

// A replay never changes, so pages that are read one at a time fit together. If it's deleted
// meanwhile, this fails.
fn read_page(request: Request, id: Str, name: Str, page: Int) -> List<Step> {
  error.found(database.read(request, state => state.pages.get((id, name, page))))
}

// A sheet can have millions of rows, so `fill` sends it a part at a time.
fn send_sheet(
  edit out: http.Stream,
  file_name: Str,
  fill: fn(edit http.BodyWriter) fails error.Error,
) {
  out.send_with(http.bytes(200, sheets.content_type, []).as_attachment(file_name), body => {
    body.add("\u{feff}")  // Without this mark, Excel doesn't read the file as UTF-8.
    fill(edit body)
  })
}

fn download(_: Anyone, edit out: http.Stream, request: Request, id: Str, name: Str) {
  (_, link) = database.read(request, state => find_link(state, id, name))
  send_sheet(edit out, "{name}-events.csv", body => {
    var sheet = event_sheet.with_header()
    for page in 1..=link.page_count() {
      event_sheet.add_page(edit sheet, page, read_page(request, id, name, page), link.config)
      body.add(sheet.take_text())
    }
  })
}

// A payload comes from outside, so the row is written for people, which keeps a spreadsheet from
// running one as a formula.
fn send_row(edit body: http.BodyWriter, row: [Text]) {
  var sheet = csv.Writer.for_people(',')
  sheet.write_row(row)
  body.add(sheet.take_text())
}

fn show_frames(
  _: Anyone,
  request: Request,
  id: Str,
  name: Str,
  query: SpanQuery,
  wanted: Wanted,
) -> Response {
  (kiln, link) = database.read(request, state => find_link(state, id, name))
  var view = frame_page.View(query.read(), wanted.page)
  frames.for_each(
    link.page_count(),
    page => read_page(request, id, name, page),
    frame => view.add(frame),
  )
  if not view.page.exists() { fail error.not_found() }
  warning = notice.html(link, page => read_page(request, id, name, page))
  layout.respond("{kiln}: {name}'s frames", view.html(id, link, warning))
}

fn download_frames(
  _: Anyone,
  edit out: http.Stream,
  request: Request,
  id: Str,
  name: Str,
  query: SpanQuery,
) {
  (_, link) = database.read(request, state => find_link(state, id, name))
  span = query.read()
  send_sheet(edit out, "{name}-frames.csv", body => {
    send_row(edit body, cells.frame_columns)
    frames.for_each(
      link.page_count(),
      page => read_page(request, id, name, page),
      frame => {
        if span.has(frame.offered.at) {
          send_row(edit body, cells.of_frame(frame, link.config).map(cell => cell.text()))
        }
      },
    )
  })
}

// Gaps are found among all of the frames and then narrowed, so each is whole.
fn for_each_gap(
  request: Request,
  id: Str,
  link: LinkSummary,
  given: GapSettings,
  visit: fn(Gap) fails error.Error,
) {
  late = given.late_on(link.config)
  gaps.for_each(
    late,
    link.page_count(),
    page => read_page(request, id, link.name, page),
    gap => {
      if given.span.overlaps(gap) { visit(gap) }
    },
  )
}

fn show_gaps(
  _: Anyone,
  request: Request,
  id: Str,
  name: Str,
  query: GapQuery,
  wanted: Wanted,
) -> Response {
  (kiln, link) = database.read(request, state => find_link(state, id, name))
  given = query.read()
  var page = listing.page<Gap>(wanted.page)
  for_each_gap(request, id, link, given, gap => page.add(gap))
  if not page.exists() { fail error.not_found() }
  warning = notice.html(link, number => read_page(request, id, name, number))
  layout.respond("{kiln}: {name}'s gaps", gap_page.html(id, link, warning, given, page))
}

fn download_gaps(
  _: Anyone,
  edit out: http.Stream,
  request: Request,
  id: Str,
  name: Str,
  query: GapQuery,
) {
  (_, link) = database.read(request, state => find_link(state, id, name))
  given = query.read()
  send_sheet(edit out, "{name}-gaps.csv", body => {
    send_row(edit body, cells.gap_columns)
    for_each_gap(request, id, link, given, gap => {
      send_row(edit body, cells.of_gap(gap).map(cell => cell.text()))
    })
  })
}

// The routes for one link of a replay. It has three views, of its steps, its frames and its gaps,
// and each is a page and a spreadsheet.
import csv
import error
import server/http { Anyone, Request, Response }
import server/sheets
import server/verbs { Verbs }
import ./cells
import ./event_sheet
import ./frame_page { FramePage }
import ./frames { Frame }
import ./gap_page { GapPage }
import ./gaps { Gap }
import ./layout
import ./listing
import ./narrowing { GapQuery, SpanQuery }
import ./notice
import ./step_page { StepPage }
import ./stored_link

pub fn add_routes(edit router: http.Router<()>) {
  router.read("GET /replays/:id/links/:name", show_steps)
  router.stream("GET /replays/:id/links/:name/events.csv", download_steps)

  // These go through all of a link's steps, and may find nothing to send for a long stretch.
  router.with(http.Options { cpu: 20s }, group => {
    group.read("GET /replays/:id/links/:name/frames", show_frames)
    group.stream("GET /replays/:id/links/:name/frames.csv", download_frames)
    group.read("GET /replays/:id/links/:name/gaps", show_gaps)
    group.stream("GET /replays/:id/links/:name/gaps.csv", download_gaps)
  })
}

data PageQuery is http.Query { page: Int = 1 }

fn show_steps(_: Anyone, request: Request, id: Str, name: Str, wanted: PageQuery) -> Response {
  link = stored_link.find(request, id, name)
  steps = link.read_page(wanted.page)
  shown = StepPage { replay_id: link.replay_id, link: link.summary, page: wanted.page, steps }
  layout.respond("{link.kiln}: {name}", shown.html())
}

// A sheet can have millions of rows, so `fill` sends it a part at a time.
fn send_sheet(
  edit out: http.Stream,
  file_name: Str,
  fill: fn(edit http.BodyWriter) fails error.Error,
) {
  out.send_with(http.bytes(200, sheets.content_type, []).as_attachment(file_name), body => {
    body.add("\u{feff}")  // Without this mark, Excel doesn't read the file as UTF-8.
    fill(edit body)
  })
}

fn download_steps(_: Anyone, edit out: http.Stream, request: Request, id: Str, name: Str) {
  link = stored_link.find(request, id, name)
  send_sheet(edit out, "{name}-events.csv", body => {
    var sheet = event_sheet.with_header()
    for page in 1..=link.summary.page_count() {
      event_sheet.add_page(edit sheet, page, link.read_page(page), link.summary.config)
      body.add(sheet.take_text())
    }
  })
}

// A payload comes from outside, so the row is written for people, which keeps a spreadsheet from
// running one as a formula.
fn send_row(edit body: http.BodyWriter, row: [Text]) {
  var sheet = csv.Writer.for_people(',')
  sheet.write_row(row)
  body.add(sheet.take_text())
}

fn show_frames(
  _: Anyone,
  request: Request,
  id: Str,
  name: Str,
  query: SpanQuery,
  wanted: PageQuery,
) -> Response {
  link = stored_link.find(request, id, name)
  span = query.read()
  var page = listing.page<Frame>(wanted.page)
  fates = link.for_each_frame(span, frame => page.add(frame))
  if not page.exists() { fail error.not_found() }
  shown = FramePage {
    replay_id: link.replay_id,
    link: link.summary,
    notice: notice.html(link),
    span,
    fates,
    page,
  }

  layout.respond("{link.kiln}: {name}'s frames", shown.html())
}

fn download_frames(
  _: Anyone,
  edit out: http.Stream,
  request: Request,
  id: Str,
  name: Str,
  query: SpanQuery,
) {
  link = stored_link.find(request, id, name)
  span = query.read()
  send_sheet(edit out, "{name}-frames.csv", body => {
    send_row(edit body, cells.frame_columns)
    _ = link.for_each_frame(span, frame => {
      send_row(edit body, cells.of_frame(frame, link.summary.config).map(cell => cell.text()))
    })
  })
}

fn show_gaps(
  _: Anyone,
  request: Request,
  id: Str,
  name: Str,
  query: GapQuery,
  wanted: PageQuery,
) -> Response {
  link = stored_link.find(request, id, name)
  given = query.read()
  var page = listing.page<Gap>(wanted.page)
  link.for_each_gap(given, gap => page.add(gap))
  if not page.exists() { fail error.not_found() }
  shown = GapPage {
    replay_id: link.replay_id,
    link: link.summary,
    notice: notice.html(link),
    given,
    page,
  }

  layout.respond("{link.kiln}: {name}'s gaps", shown.html())
}

fn download_gaps(
  _: Anyone,
  edit out: http.Stream,
  request: Request,
  id: Str,
  name: Str,
  query: GapQuery,
) {
  link = stored_link.find(request, id, name)
  given = query.read()
  send_sheet(edit out, "{name}-gaps.csv", body => {
    send_row(edit body, cells.gap_columns)
    link.for_each_gap(given, gap => {
      send_row(edit body, cells.of_gap(gap).map(cell => cell.text()))
    })
  })
}

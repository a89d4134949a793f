// The routes for one link of a replay. It has three views, of its steps, its frames and its gaps,
// and each is a page and a spreadsheet.
import error
import server/http { Anyone, Request, Response }
import server/verbs { Verbs }
import ./cells { FrameColumn, GapColumn }
import ./event_sheet
import ./frame_page { FramePage }
import ./frames { Frame }
import ./gap_page { GapPage }
import ./gaps { Gap }
import ./layout
import ./narrowing { GapQuery, SpanQuery }
import ./notice
import ./paging
import ./spreadsheet
import ./step_page { StepPage }
import ./stored_link

pub fn add_routes(edit router: http.Router<()>) {
  router.read("GET /replays/:id/links/:name", show_steps)
  router.stream("GET /replays/:id/links/:name/events.csv", download_steps)

  // These go through all of a link's steps, and may find nothing to send for a long stretch.
  router.with(http.Options { cpu: 20s }, group => {
    group.read("GET /replays/:id/links/:name/frames", show_frames)
    group.stream("GET /replays/:id/links/:name/frames.csv", download_frames)
    group.read("GET /replays/:id/links/:name/gaps", show_gaps)
    group.stream("GET /replays/:id/links/:name/gaps.csv", download_gaps)
  })
}

data PageQuery is http.Query { page: Int = 1 }

fn show_steps(_: Anyone, request: Request, id: Str, name: Str, wanted: PageQuery) -> Response {
  link = stored_link.find(request, id, name)
  steps = link.read_page(wanted.page)
  shown = StepPage { address: link.address, link: link.summary, page: wanted.page, steps }
  layout.respond("{link.kiln}: {name}", shown.html())
}

fn download_steps(_: Anyone, edit out: http.Stream, request: Request, id: Str, name: Str) {
  link = stored_link.find(request, id, name)
  spreadsheet.send(edit out, "{name}-events.csv", event_sheet.header, add_row => {
    link.for_each_step(
      (number, step) => add_row(event_sheet.row(number, step, link.summary.config))
    )
  })
}

fn show_frames(
  _: Anyone,
  request: Request,
  id: Str,
  name: Str,
  query: SpanQuery,
  wanted: PageQuery,
) -> Response {
  link = stored_link.find(request, id, name)
  span = query.read()
  var page = paging.page<Frame>(wanted.page)
  fates = link.for_each_frame(span, frame => page.add(frame))
  if not page.exists() { fail error.not_found() }
  shown = FramePage {
    address: link.address,
    link: link.summary,
    notice: notice.html(link),
    span,
    fates,
    page,
  }

  layout.respond("{link.kiln}: {name}'s frames", shown.html())
}

fn download_frames(
  _: Anyone,
  edit out: http.Stream,
  request: Request,
  id: Str,
  name: Str,
  query: SpanQuery,
) {
  link = stored_link.find(request, id, name)
  span = query.read()
  header = FrameColumn.all.map(column => copy column.name)
  spreadsheet.send(edit out, "{name}-frames.csv", header, add_row => {
    _ = link.for_each_frame(span, frame => {
      add_row(FrameColumn.all.map(column => column.cell(frame, link.summary.config).text()))
    })
  })
}

fn show_gaps(
  _: Anyone,
  request: Request,
  id: Str,
  name: Str,
  query: GapQuery,
  wanted: PageQuery,
) -> Response {
  link = stored_link.find(request, id, name)
  given = query.read()
  var page = paging.page<Gap>(wanted.page)
  link.for_each_gap(given, gap => page.add(gap))
  if not page.exists() { fail error.not_found() }
  shown = GapPage {
    address: link.address,
    link: link.summary,
    notice: notice.html(link),
    given,
    page,
  }

  layout.respond("{link.kiln}: {name}'s gaps", shown.html())
}

fn download_gaps(
  _: Anyone,
  edit out: http.Stream,
  request: Request,
  id: Str,
  name: Str,
  query: GapQuery,
) {
  link = stored_link.find(request, id, name)
  given = query.read()
  header = GapColumn.all.map(column => copy column.name)
  spreadsheet.send(edit out, "{name}-gaps.csv", header, add_row => {
    link.for_each_gap(given, gap => add_row(GapColumn.all.map(column => column.cell(gap).text())))
  })
}

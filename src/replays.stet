// The routes for uploaded captures and their replays.
import codec
import error
import markup
import multipart
import sha256
import tasks
import unicode
import server/attachments
import server/blobs
import server/http { Anyone, NoLimit, Request, Response }
import server/rules
import server/slots
import server/verbs { Verbs }
import ./layout
import ./report { LinkSummary }
import ./state { database, KilnName, Replay, max_kiln_name_size }

const max_capture_mib = 16
const max_capture_bytes = max_capture_mib << 20

// An upload's body has a little more than the capture: the kiln's name and the form's own framing.
const max_body_bytes = max_capture_bytes + 65_536

pub fn add_routes(edit router: http.Router<()>) {
  router.read("GET /", list)
  router.read("GET /replays/:id", show)
  router.stream("GET /replays/:id/capture", download_capture)

  upload_limits = http.Options { max_body: max_body_bytes, memory: 1 << 30, cpu: 20s }
  router.with(upload_limits, group => group.write("POST /replays", upload))
  router.with(
    http.Options { memory: 1 << 30, cpu: 20s },
    group => group.write("POST /replays/:id/delete", delete),
  )
}

const replays_per_page = 50

data Listing is http.Query { from: Text = "" }

fn list(_: Anyone, request: Request, listing: Listing) -> Response {
  found = database.read(request, state => {
    state.replays.all()
      .reversed()
      .page(listing.from, replays_per_page, (id, replay) => some(replay_row(id, replay)))
  })

  older: Html = if found.next is some(next) {
    "<nav><a href='/?from={next}'>Older</a></nav>"
  } else {
    ""
  }

  listed: Html = if found.items.is_empty() {
    "<p>There are no captures here.</p>"
  } else {
    """
      <table>
      <tr><th>Kiln</th><th>Uploaded</th><th>Links</th><th>Anomalies</th></tr>
      {found.items}
      </table>
      """
  }

  layout.respond(
    "Captures",
    """
      <form method="post" action="/replays" enctype="multipart/form-data">
      <label>Kiln <input name="kiln" required maxlength="{max_kiln_name_size}"></label>
      <label>Capture <input name="capture" type="file" required></label>
      <button>Upload and replay</button>
      </form>
      {listed}{older}
      """,
  )
}

fn replay_row(id: Str, replay: Replay) -> Html {
  """
    <tr><td><a href="/replays/{id}">{replay.kiln}</a></td><td>{layout.time(replay.uploaded_at)}</td>
    <td>{replay.links.size}</td>{anomaly_cell(replay.links.sum(link => link.anomalies))}</tr>
    """
}

fn anomaly_cell(count: Int) -> Html {
  if count == 0 { "<td>0</td>" } else { "<td class='anomaly'>{count.with_commas()}</td>" }
}

fn too_large() -> error.Error {
  error.new(413, "A capture may have {max_capture_mib} MiB at most.")
}

fn no_memory() -> error.Error {
  failure = error.new(507, "there's no memory for an upload, so nothing was saved")
  error.with_client_message(failure, "there's no room to save it")
}

// The server library may refuse an upload by itself. This gives such a refusal the answer that
// `upload` would, and returns any other failure as it is.
pub fn reworded(request: Request, failure: error.Error) -> error.Error {
  if not (request.method == "POST" and request.route() == "/replays") { return failure }
  if failure.status == 503 and failure.cause is :no_memory { return no_memory() }
  if not (failure.status == 413 and failure.cause is :request_check) { return failure }

  // Under a very low memory limit, the library takes less than the route allows.
  length = request.header("content-length") catch _ { none }
  if length?.to_int() is some(bytes) and bytes <= max_body_bytes {
    no_memory()
  } else {
    too_large()
  }
}

// If the request itself ran out of memory, its caller would be told that it may have been done. So
// all of the work is in a task of its own, whose report says whether it had saved anything.
fn upload(_: Anyone<NoLimit>, request: Request, form: http.Later<multipart.Form>) -> Response {
  tasks.isolated(() => take_upload(request, form.read())) catch tasks.StopReport(stop) {
    if stop.had_side_effect {
      fail error.outcome_unknown("a save was stopped", :other, :app)
    }

    fail match stop.reason {
      :memory => no_memory()
      :panic | :cpu => error.new(500, "an upload was stopped: {stop.reason}")
      :canceled | :shutdown => error.stopped("an upload was canceled")
    }
  }
}

fn take_upload(request: Request, form: multipart.Form) -> Response {
  kiln = KilnName.of(unicode.trim(form.fields.get("kiln") else ""))
    else fail error.bad_request("The kiln's name must have 1 to {max_kiln_name_size} characters.")
  file = form.file("capture") else fail error.bad_request("Choose a capture to upload.")
  if file.content.size > max_capture_bytes { fail too_large() }

  // A replay takes many times its capture's size in memory, so large ones take turns.
  slots.run_when_free_by_size("replays", file.content.size, max_capture_bytes, 20s, () => {
    replay_and_save(request, kiln, file.content)
  }) else fail error.new(429, "Other captures are being replayed. Try again in a minute.")
}

fn replay_and_save(request: Request, kiln: KilnName, contents: [u8]) -> Response {
  reports = request.compute(() => Frozen.of(report.of_capture(contents)))
  if damaged_replay(request, kiln, contents) is some(damaged) {
    return layout.refusal(409, """
      <p class='anomaly'>This capture is already here, but its stored copy can't be read. Delete its replay, and upload it again.</p>
      <p>Its replay is at <a href="/replays/{damaged}">/replays/{damaged}</a></p>
      """)
  }

  // With no accounts, every capture counts against one quota.
  id = attachments.create_many(
    rules.no_caller(),
    "console",
    database.upload_folder(),
    [contents],
    database,
    (state, tx, files) => state.add_replay(edit tx, kiln, files[0], reports.value),
  ) catch error.Error { code: "over_quota" | "too_many_files", .. } {
    fail error.new(
      403,
      "There's no room for this capture. Delete some others first.",
      code: "over_quota",
    )
  }

  http.redirect("/replays/{id}")
}

// Returns the id of the kiln's replay of this capture, if its stored copy is missing or damaged.
fn damaged_replay(request: Request, kiln: KilnName, contents: [u8]) -> Text? {
  sum = request.compute(() => codec.hex(sha256.sha256(contents)))
  (id, replay) =
    try database.read(request, state => state.replays.find(it => it.upload, (kiln, sum)))

  // Reading the copy checks it, as a download does. server/attachments can only send one, so this
  // uses server/blobs, which it keeps its files with.
  blob = replay.capture.blob
  blobs.read(database.upload_folder(), blob, 0, blob.size, _ => {}) catch error.Error {
    cause: :missing | :damaged,
    ..,
  } {
    // It may be missing because the replay has just been deleted.
    if database.read(request, state => state.replays.has(id)) { return id }
  }

  none
}

fn show(_: Anyone, request: Request, id: Str) -> Response {
  replay = error.found(database.read(request, state => state.replays.get(id)))
  layout.respond(replay.kiln, """
    <p>Uploaded {layout.time(replay.uploaded_at)}.
    <a href="/replays/{id}/capture">Download the capture</a></p>
    <table>
    <tr><th>Link</th><th>Window size</th><th>Frames</th><th>Sent</th><th>Passed on</th>
    <th>Timeouts</th><th>Retransmissions</th><th>Anomalies</th><th>Views</th></tr>
    {replay.links.map(link => link_row(id, link))}
    </table>
    <form method="post" action="/replays/{id}/delete">
    <label><input type="checkbox" required> I no longer need this capture or its replay</label>
    <button>Delete</button>
    </form>
    """)
}

fn link_row(id: Str, link: LinkSummary) -> Html {
  counts = [
    link.final.offered,
    link.final.sent,
    link.final.passed,
    link.timeouts,
    link.retransmissions,
  ]
  cells: List<Html> = counts.map(count => "<td>{count.with_commas()}</td>")
  """
    <tr><td><a href="/replays/{id}/links/{link.name}">{link.name}</a></td>
    <td>{link.config.window}</td>{cells}{anomaly_cell(link.anomalies)}
    <td><a href="/replays/{id}/links/{link.name}/frames">Frames</a> <a href="/replays/{id}/links/{link.name}/gaps">Gaps</a></td></tr>
    """
}

fn download_capture(_: Anyone, edit out: http.Stream, request: Request, id: Str) {
  file = error.found(database.read(request, state => state.replays.get(id))).capture
  folder = database.upload_folder()
  attachments.send(request, folder, file, "text/plain; charset=utf-8", "capture.txt", edit out)
}

fn delete(_: Anyone<NoLimit>, request: Request, id: Str) -> Response {
  database.write(request, rules.no_caller(), (state, _) => {
    if not state.replays.has(id) { fail error.not_found() }
    state.remove_replay(id)
    http.redirect("/")
  })
}

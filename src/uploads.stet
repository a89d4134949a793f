// Takes an uploaded capture, replays it and saves both.
import codec
import error
import markup
import multipart
import sha256
import tasks
import unicode
import server/attachments
import server/blobs
import server/http { Anyone, NoLimit, Request, Response }
import server/rules
import server/slots
import server/verbs { Verbs }
import ./addresses
import ./layout
import ./report { LinkReport }
import ./state { database, KilnName, max_kiln_name_size }

const route = "POST /replays"

const max_capture_mib = 16
const max_capture_bytes = max_capture_mib << 20

// Besides the capture, a form has the kiln's name and its own framing.
const max_form_overhead_bytes = 64 << 10
const max_form_bytes = max_capture_bytes + max_form_overhead_bytes

pub fn add_routes(edit router: http.Router<()>) {
  limits = http.Options { max_body: max_form_bytes, memory: 1 << 30, cpu: 20s }
  router.with(limits, group => group.write(route, upload))
}

pub fn form_html() -> Html {
  """
    <form method="post" action="/replays" enctype="multipart/form-data">
    <label>Kiln <input name="kiln" required maxlength="{max_kiln_name_size}"></label>
    <label>Capture <input name="capture" type="file" required></label>
    <button>Upload and replay</button>
    </form>
    """
}

fn upload(_: Anyone<NoLimit>, request: Request, unread: http.Later<multipart.Form>) -> Response {
  in_own_task(() => {
    form = unread.read()
    (kiln, capture) = (kiln_in(form), capture_in(form))
    in_turn(capture.size, () => {
      reports = request.compute(() => Frozen.of(report.of_capture(capture)))
      if damaged_replay(request, kiln, capture) is some(id) { return refuse_damaged(id) }
      http.redirect(addresses.of_replay(save(kiln, capture, reports.value)))
    })
  })
}

// If the request itself ran out of memory, its caller would be told that it may have been done. So
// all of the work is in a task of its own, whose report says whether it had saved anything.
fn in_own_task(work: fn() -> Response fails error.Error) -> Response {
  tasks.isolated(work) catch tasks.StopReport(stop) {
    if stop.had_side_effect {
      fail error.outcome_unknown("a save was stopped", :other, :app)
    }

    fail match stop.reason {
      :memory => no_memory()
      :panic | :cpu => error.new(500, "an upload was stopped: {stop.reason}")
      :canceled | :shutdown => error.stopped("an upload was canceled")
    }
  }
}

fn kiln_in(form: multipart.Form) -> KilnName {
  KilnName.of(unicode.trim(form.fields.get("kiln") else ""))
    else fail error.bad_request("The kiln's name must have 1 to {max_kiln_name_size} characters.")
}

fn capture_in(form: multipart.Form) -> [u8] {
  file = form.file("capture") else fail error.bad_request("Choose a capture to upload.")
  if file.content.size > max_capture_bytes { fail too_large() }
  file.content
}

// A replay takes many times its capture's size in memory, so large ones take turns.
fn in_turn(capture_bytes: Size, work: fn() -> Response fails error.Error) -> Response {
  slots.run_when_free_by_size("replays", capture_bytes, max_capture_bytes, 20s, work)
    else fail error.new(429, "Other captures are being replayed. Try again in a minute.")
}

// Returns the id of the kiln's replay of this capture, if its stored copy is missing or damaged.
fn damaged_replay(request: Request, kiln: KilnName, capture: [u8]) -> Text? {
  sum = request.compute(() => codec.hex(sha256.sha256(capture)))
  (id, replay) =
    try database.read(request, state => state.replays.find(it => it.upload, (kiln, sum)))

  // Reading all of the copy checks it, as a download does. server/attachments can only send one, so
  // this uses server/blobs, which the kit leaves out. NOTES.md has that as an open question.
  blob = replay.capture.blob
  blobs.read(database.upload_folder(), blob, 0, blob.size, _ => {}) catch error.Error {
    cause: :missing | :damaged,
    ..,
  } {
    // It may be missing because the replay has just been deleted.
    if database.read(request, state => state.replays.has(id)) { return id }
  }

  none
}

fn refuse_damaged(id: Str) -> Response {
  address = addresses.of_replay(id)
  layout.refusal(409, """
    <p class='anomaly'>This capture is already here, but its stored copy can't be read. Delete its replay, and upload it again.</p>
    <p>Its replay is at <a href="{address}">{address}</a></p>
    """)
}

// Returns the replay's id. With no accounts, every capture counts against one quota.
fn save(kiln: KilnName, capture: [u8], reports: [LinkReport]) -> Text {
  attachments.create_many(
    rules.no_caller(),
    "console",
    database.upload_folder(),
    [capture],
    database,
    (state, tx, files) => state.add_replay(edit tx, kiln, files[0], reports),
  ) catch error.Error { code: "over_quota" | "too_many_files", .. } {
    fail error.new(
      403,
      "There's no room for this capture. Delete some others first.",
      code: "over_quota",
    )
  }
}

fn too_large() -> error.Error {
  error.new(413, "A capture may have {max_capture_mib} MiB at most.")
}

fn no_memory() -> error.Error {
  failure = error.new(507, "there's no memory for an upload, so nothing was saved")
  error.with_client_message(failure, "there's no room to save it")
}

// The server library may refuse an upload for its size or for lack of memory, before `upload` runs.
// Only the whole server's handler of failures sees that, so it has to call this, which gives such a
// refusal the answer that `upload` would. Any other failure is returned as it is.
pub fn explain_library_refusal(request: Request, failure: error.Error) -> error.Error {
  if "{request.method} {request.route()}" != route { return failure }
  if failure.status == 503 and failure.cause is :no_memory { return no_memory() }
  if not (failure.status == 413 and failure.cause is :request_check) { return failure }

  // Under a very low memory limit, the library takes less than the route allows.
  length = request.header("content-length") catch _ { none }
  if length?.to_int() is some(bytes) and bytes <= max_form_bytes {
    no_memory()
  } else {
    too_large()
  }
}

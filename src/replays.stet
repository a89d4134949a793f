// The routes that list the stored replays, and that show, download or delete one.
import error
import markup
import server/attachments
import server/http { Anyone, NoLimit, Request, Response }
import server/rules
import server/verbs { Verbs }
import ./addresses { LinkAddress }
import ./layout
import ./report { LinkSummary }
import ./state { database, Replay }
import ./uploads

pub fn add_routes(edit router: http.Router<()>) {
  router.read("GET /", show_list)
  router.read("GET /replays/:id", show_replay)
  router.stream("GET /replays/:id/capture", download_capture)
  router.with(
    http.Options { memory: 1 << 30, cpu: 20s },
    group => group.write("POST /replays/:id/delete", delete),
  )
}

const replays_per_page = 50

data ListQuery is http.Query { from: Text = "" }

fn show_list(_: Anyone, request: Request, query: ListQuery) -> Response {
  found = database.read(request, state => {
    state.replays.all()
      .reversed()
      .page(query.from, replays_per_page, (id, replay) => some(replay_row(id, replay)))
  })

  older: Html = if found.next is some(next) {
    "<nav><a href='/?from={next}'>Older</a></nav>"
  } else {
    ""
  }

  listed: Html = if found.items.is_empty() {
    "<p>There are no captures here.</p>"
  } else {
    """
      <table>
      <tr><th>Kiln</th><th>Uploaded</th><th>Links</th><th>Anomalies</th></tr>
      {found.items}
      </table>
      """
  }

  layout.respond("Captures", "{uploads.form_html()}\n{listed}{older}")
}

fn replay_row(id: Str, replay: Replay) -> Html {
  """
    <tr><td><a href="{addresses.of_replay(id)}">{replay.kiln}</a></td><td>{layout.time(replay.uploaded_at)}</td>
    <td>{replay.links.size}</td>{anomaly_cell(replay.links.sum(link => link.anomalies))}</tr>
    """
}

fn anomaly_cell(count: Int) -> Html {
  if count == 0 { "<td>0</td>" } else { "<td class='anomaly'>{count.with_commas()}</td>" }
}

fn show_replay(_: Anyone, request: Request, id: Str) -> Response {
  replay = error.found(database.read(request, state => state.replays.get(id)))
  layout.respond(replay.kiln, """
    <p>Uploaded {layout.time(replay.uploaded_at)}.
    <a href="{addresses.of_replay(id)}/capture">Download the capture</a></p>
    <table>
    <tr><th>Link</th><th>Window size</th><th>Frames</th><th>Sent</th><th>Passed on</th>
    <th>Timeouts</th><th>Retransmissions</th><th>Anomalies</th><th>Views</th></tr>
    {replay.links.map(link => link_row(id, link))}
    </table>
    <form method="post" action="{addresses.of_replay(id)}/delete">
    <label><input type="checkbox" required> I no longer need this capture or its replay</label>
    <button>Delete</button>
    </form>
    """)
}

fn link_row(id: Str, link: LinkSummary) -> Html {
  counts = [
    link.final.offered,
    link.final.sent,
    link.final.passed,
    link.timeouts,
    link.retransmissions,
  ]
  cells: List<Html> = counts.map(count => "<td>{count.with_commas()}</td>")
  address = LinkAddress { replay_id: id, name: link.name }
  """
    <tr><td><a href="{address.page(:steps)}">{link.name}</a></td>
    <td>{link.config.window}</td>{cells}{anomaly_cell(link.anomalies)}
    <td>{address.anchor(:frames)} {address.anchor(:gaps)}</td></tr>
    """
}

fn download_capture(_: Anyone, edit out: http.Stream, request: Request, id: Str) {
  file = error.found(database.read(request, state => state.replays.get(id))).capture
  folder = database.upload_folder()
  attachments.send(request, folder, file, "text/plain; charset=utf-8", "capture.txt", edit out)
}

fn delete(_: Anyone<NoLimit>, request: Request, id: Str) -> Response {
  database.write(request, rules.no_caller(), (state, _) => {
    if not state.replays.has(id) { fail error.not_found() }
    state.remove_replay(id)
    http.redirect("/")
  })
}

// The stored data, and the rules that every change to it has to pass.
import server/attachments
import server/saved_state { Tx }
import server/store
import ./report { LinkReport, LinkSummary }
import ./steps { Step }

pub const max_kiln_name_size = 100

pub type KilnName = Text where 1 <= it.char_count() <= max_kiln_name_size

// One uploaded capture, and what its replay found.
pub data Replay {
  kiln: KilnName,
  uploaded_at: Moment,
  capture: attachments.File,
  links: List<LinkSummary>,
}

pub data ReplayIndexes { upload: store.Index<(Text, Text)> }

ReplayIndexes is store.Indexes<Text, Replay> {
  fn add_keys(edit self, _id: Text, replay: Replay) {
    @upload.add_unique((replay.kiln, replay.capture.sha256))
  }
}

pub type State {
  // By id, which is oldest first.
  pub replays: store.Table<Text, Replay, store.InMemory, ReplayIndexes> = store.Table(),
  // By replay id, link name and page number.
  pub pages: store.Table<(Text, Text, Int), List<Step>, store.OnDisk> = store.Table(),
}

pub State is store.Tables

pub const database = saved_state.Database<State>.new()

// Returns the replay's id. A kiln's capture that's already here keeps its replay, so it's safe to
// send an upload again.
pub fn State.add_replay(
  edit self,
  edit tx: Tx,
  kiln: KilnName,
  capture: attachments.File,
  reports: [LinkReport],
) -> Text {
  if @replays.find(it => it.upload, (kiln, capture.sha256)) is some((id, _)) { return id }

  id = tx.new_id()
  links = reports.map(report => copy report.summary)
  @replays.insert(id, Replay { kiln, uploaded_at: tx.now, capture, links })
  for report in reports {
    for index, page in report.pages { @pages.insert((id, report.summary.name, index + 1), page) }
  }

  id
}

// The capture's file goes too, since no other row holds it.
pub fn State.remove_replay(edit self, id: Str) {
  for key in @pages.all().under(id).keys() { @pages.remove(key) }
  @replays.remove(id)
}

pub State is saved_state.Stored {
  keeps_files = true

  fn rules(before: State, after: State, edit tx: Tx) {
    State { replays, pages } = after

    // A page comes and goes only with its replay.
    is_fixed = replays.all_changes(before.replays, (_, was, now) => was is none or now is none)
      and pages.all_changes(
        before.pages,
        ((id, _, _), _, _) => before.replays.has(id) != replays.has(id),
      )
    tx.guard_rule("a replay never changes", is_fixed)

    is_whole = replays.all_changes(before.replays, (id, _, now) => {
      replay = now else return pages.count_under(id) == 0
      replay.links.all(link => pages.count_under((id, link.name)) == link.page_count())
    })

    tx.guard_rule("a replay is saved whole or not at all", is_whole)
  }
}

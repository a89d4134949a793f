// The stored data, and the rules that every change to it has to pass.
import server/attachments
import server/saved_state { Tx }
import server/store
import ./report { LinkReport, LinkSummary }
import ./steps { Step }

pub const max_kiln_name_size = 100

pub type KilnName = Text where 1 <= it.char_count() <= max_kiln_name_size

// One uploaded capture, and what its replay found.
pub data Replay {
  kiln: KilnName,
  uploaded_at: Moment,
  capture: attachments.File,
  links: List<LinkSummary>,
}

pub data ReplayIndexes { upload: store.Index<(Text, Text)> }

ReplayIndexes is store.Indexes<Text, Replay> {
  fn add_keys(edit self, _id: Text, replay: Replay) {
    @upload.add_unique((replay.kiln, replay.capture.sha256))
  }
}

pub type State {
  // By id, which is oldest first.
  pub replays: store.Table<Text, Replay, store.InMemory, ReplayIndexes> = store.Table(),
  // By replay id, link name and page number.
  pub pages: store.Table<(Text, Text, Int), List<Step>, store.OnDisk> = store.Table(),
}

pub State is store.Tables

pub const database = saved_state.Database<State>.new()

// Returns the replay's id. A kiln's capture that's already here keeps its replay, so it's safe to
// send an upload again.
pub fn State.add_replay(
  edit self,
  edit tx: Tx,
  kiln: KilnName,
  capture: attachments.File,
  reports: [LinkReport],
) -> Text {
  // A new replay has this capture, and just these links and pages.
  claim if (old @replays).row(result) is none {
    @replays.row(result) is some(replay)
      and replay.kiln == kiln
      and identical(replay.capture, capture)
      and replay.links == reports.map(report => report.summary)
      and @replays.differs_only_at(old @replays, result)
      and (every report in reports { @has_pages(result, report, report.pages.size) })
      and adds_only(old self, self, result, reports)
  } else {
    identical(self, old self)
      and @replays.row(result) is some(replay)
      and replay.kiln == kiln
      and replay.capture.sha256 == capture.sha256
  }

  if @replays.find(it => it.upload, (kiln, capture.sha256)) is some((id, _)) { return id }

  id = tx.new_id()
  links = reports.map(report => copy report.summary)
  @replays.insert(id, Replay { kiln, uploaded_at: tx.now, capture, links })
  for done, report in reports {
    for index, page in report.pages {
      invariant every i in 0..done { @has_pages(id, reports[i], reports[i].pages.size) }
      invariant @has_pages(id, report, index)
      invariant adds_only(old self, self, id, reports)

      @pages.insert((id, report.summary.name, index + 1), page)
    }
  }

  id
}

// Whether the first `count` of a link's pages are saved, each under its own number.
spec fn State.has_pages(self, id: Text, report: LinkReport, count: Int) -> Bool {
  every number in 1..=count {
    @pages.row((id, report.summary.name, number)) == report.pages.get(number - 1)
  }
}

// Whether every page that differs is a new one from these reports.
spec fn adds_only(before: State, after: State, id: Text, reports: [LinkReport]) -> Bool {
  every key: (Text, Text, Int) {
    identical(after.pages.row(key), before.pages.row(key))
      or (before.pages.row(key) is none
        and key.0 == id
        and after.pages.row(key) is some(steps)
        and any report in reports { is_page_of(report.summary, key.1, key.2, steps) })
  }
}

// The capture's file goes too, since no other row holds it.
pub fn State.remove_replay(edit self, id: Str) {
  claim @replays.row(id) is none and @replays.differs_only_at(old @replays, id)
  claim every key: (Text, Text, Int) {
    identical(@pages.row(key), if key.0 == id { none } else { (old @pages).row(key) })
  }

  claim @pages.count_in(:under(id)) == 0

  keys = @pages.all().under(id).keys()
  for done, key in keys {
    invariant every other: (Text, Text, Int) {
      identical(
        @pages.row(other),
        if keys[..done].has(other) { none } else { (old @pages).row(other) },
      )
    }

    @pages.remove(key)
  }

  @replays.remove(id)
}

pub State is saved_state.Stored {
  keeps_files = true

  fn rules(before: State, after: State, edit tx: Tx) {
    State { replays, pages } = after

    // A page comes and goes only with its replay.
    is_fixed = replays.all_changes(before.replays, (_, was, now) => was is none or now is none)
      and pages.all_changes(
        before.pages,
        ((id, _, _), _, _) => before.replays.has(id) != replays.has(id),
      )
    kept_fixed = tx.keeps_rule("a replay never changes", is_fixed)
    proved require kept_fixed

    is_whole = replays.all_changes(before.replays, (id, _, now) => {
      replay = now else return pages.count_under(id) == 0
      replay.links.all(link => has_every_page(after, id, link))
    })

    kept_whole = tx.keeps_rule("a replay is saved whole or not at all", is_whole)
    proved require kept_whole

    pages_fit = pages.all_changes(before.pages, ((id, name, number), _, now) => {
      steps = now else return true
      replays.read(id, replay => replay.links.any(link => is_page_of(link, name, number, steps)))
        else false
    })

    kept_fit = tx.keeps_rule("a page has the number and size that its link gives it", pages_fit)
    proved require kept_fit
  }
}

fn has_every_page(state: State, id: Str, link: LinkSummary) -> Bool {
  claim result == every number in 1..=link.page_count() {
    state.pages.row((id, link.name, number)) is not none
  }

  for number in 1..=link.page_count() {
    if not state.pages.has((id, link.name, number)) { return false }
  }

  true
}

fn is_page_of(link: LinkSummary, name: Str, number: Int, steps: [Step]) -> Bool {
  link.name == name and 1 <= number <= link.page_count() and steps.size == link.steps_on(number)
}

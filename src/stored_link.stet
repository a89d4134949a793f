// One link of a stored replay, and the steps, frames and gaps that a request reads from it.
import error
import server/http { Request }
import ./addresses { LinkAddress }
import ./frames { Fate, Frame }
import ./gaps { Gap }
import ./narrowing { GapSettings, Span }
import ./report { LinkSummary, step_number }
import ./state { database }
import ./steps { Step }

pub type StoredLink {
  request: read Request,
  pub readonly address: LinkAddress,
  pub readonly kiln: Text,
  pub readonly summary: LinkSummary,
}

// Fails with 404 if there's no such replay or link.
pub fn find(request: Request, replay_id: Str, name: Str) -> StoredLink {
  (kiln, summary) = database.read(request, state => {
    replay = error.found(state.replays.get(replay_id))
    (replay.kiln, error.found(replay.links.first_where(link => link.name == name)))
  })

  StoredLink { request, address: LinkAddress { replay_id, name }, kiln, summary }
}

// A replay never changes, so pages that are read one at a time fit together. This fails with 404 if
// there's no such page, or the replay has been deleted meanwhile.
pub fn StoredLink.read_page(self, page: Int) -> List<Step> {
  key = (@address.replay_id[..], @address.name[..], page)
  error.found(database.read(@request, state => state.pages.get(key)))
}

// Visits each step, with its number.
pub fn StoredLink.for_each_step(self, visit: fn(Int, Step) fails error.Error) {
  for page in 1..=@summary.page_count() {
    for index, step in @read_page(page) { visit(step_number(page, index), step) }
  }
}

// Visits the frames that were offered in the span, and returns how many frames of the whole link
// have each fate.
pub fn StoredLink.for_each_frame(
  self,
  span: Span,
  visit: fn(Frame) fails error.Error,
) -> FateCounts {
  var counts = FateCounts {}
  frames.for_each(
    @summary.page_count(),
    page => @read_page(page),
    frame => {
      counts.by_fate[Int(frame.fate())] += 1
      if span.has(frame.offered.at) { visit(frame) }
    },
  )

  counts
}

pub type FateCounts { by_fate: List<Size> = List.filled(Fate.all.size, 0) }

pub fn FateCounts.of(self, fate: Fate) -> Size { @by_fate[Int(fate)] }

// Gaps are found among all of the frames and then narrowed, so each is whole.
pub fn StoredLink.for_each_gap(self, given: GapSettings, visit: fn(Gap) fails error.Error) {
  late = given.late_on(@summary.config)
  gaps.for_each(
    late,
    @summary.page_count(),
    page => @read_page(page),
    gap => {
      if given.span.overlaps(gap) { visit(gap) }
    },
  )
}

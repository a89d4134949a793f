// The page that shows what became of a link's frames.
import markup
import ./cells
import ./frames { Fate, Frame }
import ./listing { Listing, Page }
import ./narrowing { Span }
import ./report { LinkSummary }

pub type View { span: Span, pub readonly page: Page<Frame>, fate_counts: List<Size> }

pub fn View.new(span: Span, page: Int) -> View {
  View { span, page: listing.page<Frame>(page), fate_counts: List.filled(Fate.all.size, 0) }
}

// Takes each of the link's frames in turn. Fates are counted however the rows are narrowed.
pub fn View.add(edit self, frame: Frame) {
  @fate_counts[Int(frame.fate())] += 1
  if @span.has(frame.offered.at) { @page.add(frame) }
}

const headings: List<Text> = [
  "Frame", "Seq", "Payload", "Offered (ms)", "Sent (ms)", "Arrived (ms)", "Passed on (ms)",
  "Released (ms)", "Delay (ms)", "Retransmissions", "Fate",
]

pub fn View.html(self, replay_id: Str, link: LinkSummary, warning: Html) -> Html {
  counts = Fate.all.map(fate => "{@fate_counts[Int(fate)].with_commas()} {fate.label}")
  summary: Html = "{warning}<p>Over the whole link: {counts.join(", ")}.</p>"
  settings = listing.span_settings(@span)
  Listing { replay_id, link_name: link.name, view: "frames", settings }.html(
    summary,
    headings,
    @page,
    frame => cells.of_frame(frame, link.config),
  )
}

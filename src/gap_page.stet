// The page that lists a link's gaps.
import markup
import ./addresses { LinkAddress }
import ./cells { GapColumn }
import ./gaps { Cause, Gap }
import ./listing { Listing, Setting }
import ./narrowing { GapSettings }
import ./paging { Page }
import ./report { LinkSummary }

pub data GapPage {
  address: LinkAddress,
  link: LinkSummary,
  notice: Html,
  given: GapSettings,
  page: Page<Gap>,
}

pub fn GapPage.html(self) -> Html {
  var causes = List<Cause>()
  for gap in @page.rows { causes.push_unique(gap.cause) }
  explained: List<Html> = causes.map(cause => "<p><b>{cause.label()}</b>: {explanation(cause)}</p>")

  summary: Html = """
    {@notice}<p>A frame is missing if it wasn't passed on, and late if that took over {@given.late_on(@link.config)} ms from its offer.</p>
    {explained}
    """

  late = Setting {
    name: "late",
    label: "Late after",
    value: @given.late,
    fallback: "{@link.config.timeout}",
  }

  settings = listing.span_settings(@given.span) + [late]
  Listing { address: @address, view: :gaps, settings }.html(
    summary,
    GapColumn.all.map(column => copy column.heading),
    @page,
    gap => GapColumn.all.map(column => column.cell(gap)),
  )
}

fn explanation(cause: Cause) -> Str {
  match cause {
    :window_full => "The gap's first frame waited longer for room in the window than it then took to be passed on."
    :retransmitted => "The gap's first frame timed out, and was sent again before it was passed on."
    :slow_line =>
      "The gap's first frame was slow to get through, though it wasn't sent again before it did."
    :fate(:dropped) => "The gap's first frame arrived only while it was beyond the receiver's window, so the receiver threw it away."
    :fate(:lost) => "The gap's first frame never arrived, but an acknowledgment released it, so the controller stopped sending it."
    :fate(:unanswered) => "The gap's first frame was sent, but had neither arrived nor been acknowledged when the capture ended."
    :fate(:queued) =>
      "The gap's first frame was still waiting for room in the window when the capture ended."
    :fate(:passed_on | :held) =>
      panic("a missing gap starts with the frame that the receiver awaits")
  }
}

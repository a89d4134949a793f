// The page that shows what became of a link's frames.
import markup
import ./addresses { LinkAddress }
import ./cells { FrameColumn }
import ./frames { Fate, Frame }
import ./listing { Listing }
import ./narrowing { Span }
import ./paging { Page }
import ./report { LinkSummary }
import ./stored_link { FateCounts }

pub data FramePage {
  address: LinkAddress,
  link: LinkSummary,
  notice: Html,
  span: Span,
  fates: FateCounts,
  page: Page<Frame>,
}

pub fn FramePage.html(self) -> Html {
  counts = Fate.all.map(fate => "{@fates.of(fate).with_commas()} {fate.label}")
  summary: Html = "{@notice}<p>Over the whole link: {counts.join(", ")}.</p>"
  settings = listing.span_settings(@span)
  Listing { address: @address, view: :frames, settings }.html(
    summary,
    FrameColumn.all.map(column => copy column.heading),
    @page,
    frame => FrameColumn.all.map(column => column.cell(frame, @link.config)),
  )
}

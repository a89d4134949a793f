// The warning that a link's frames may be missing only because its capture missed a line.
import markup
import ./report { LinkSummary }
import ./sequence
import ./steps { Step }

// This is empty unless the link's first missing frame was released. `read_page` returns a page of
// its steps.
pub fn html<E>(link: LinkSummary, read_page: fn(Int) -> List<Step> fails E) -> Html {
  frame = link.final.passed
  if frame >= link.final.released { return "" }

  // Frames are released in order, so only a few pages have to be read.
  pages = List.filled_by(link.page_count(), i => i + 1)
  earlier = pages.partition_point(page => release_in(read_page(page), frame) is none)
  release = release_in(read_page(earlier + 1), frame) else panic("the totals count it as released")
  """
    <p class='anomaly'>Frame {frame} (seq {sequence.number_of(link.config.first, frame)}) was released at {release.at} ms but never passed on, so every later frame counts as missing, and later gaps are hidden. If the capture missed its recv line, add that line and upload it again.</p>
    """
}

// Returns the first of these steps by which the frame has been released.
fn release_in(steps: [Step], frame: Size) -> Step? {
  steps.first_where(step => step.after.released > frame)
}

// The notice that a link's frames may be missing only because its capture missed a line.
import markup
import ./sequence
import ./steps { Step }
import ./stored_link { StoredLink }

// This is empty unless the link's first missing frame was released.
pub fn html(link: StoredLink) -> Html {
  frame = link.summary.final.passed
  if frame >= link.summary.final.released { return "" }

  // Frames are released in order, so only a few pages have to be read.
  pages = List.filled_by(link.summary.page_count(), i => i + 1)
  earlier = pages.partition_point(page => release_in(link.read_page(page), frame) is none)
  release =
    release_in(link.read_page(earlier + 1), frame) else panic("the totals count it as released")
  """
    <p class='anomaly'>Frame {frame} (seq {sequence.number_of(link.summary.config.first, frame)}) was released at {release.at} ms but never passed on, so every later frame counts as missing, and later gaps are hidden. If the capture missed its recv line, add that line and upload it again.</p>
    """
}

// Returns the first of these steps by which the frame has been released.
fn release_in(steps: [Step], frame: Size) -> Step? {
  steps.first_where(step => step.after.released > frame)
}

// The columns of a link's frames and gaps. A page and its spreadsheet show the same cells.
import ./frames { Frame, Mark }
import ./gaps { Gap }
import ./retransmitter { Config }
import ./sequence
import ./wording { or_blank }

pub type Cell = plain(Text) | payload(Text) | time(Mark?)

pub fn Cell.text(self) -> Text {
  match self {
    :plain(text) | :payload(text) => text
    :time(mark) => or_blank(mark?.at)
  }
}

// A column's name heads it in the spreadsheet, and its heading does on the page.
pub table FrameColumn | heading: Str {
  frame               | "Frame"
  seq                 | "Seq"
  payload             | "Payload"
  offered_ms          | "Offered (ms)"
  sent_ms             | "Sent (ms)"
  arrived_ms          | "Arrived (ms)"
  passed_ms           | "Passed on (ms)"
  released_ms         | "Released (ms)"
  delay_ms            | "Delay (ms)"
  retransmissions     | "Retransmissions"
  fate                | "Fate"
}

pub fn FrameColumn.cell(self, frame: Frame, config: Config) -> Cell {
  match self {
    :frame => :plain("{frame.number}")
    :seq => :plain("{sequence.number_of(config.first, frame.number)}")
    :payload => :payload(frame.payload)
    :offered_ms => :time(frame.offered)
    :sent_ms => :time(frame.journey.sent)
    :arrived_ms => :time(frame.journey.arrived)
    :passed_ms => :time(frame.journey.passed)
    :released_ms => :time(frame.journey.released)
    :delay_ms => :plain(or_blank(frame.delay()))
    :retransmissions => :plain("{frame.journey.retransmissions}")
    :fate => :plain(frame.fate().label)
  }
}

pub table GapColumn | heading: Str {
  kind              | "Kind"
  first_frame       | "First frame"
  last_frame        | "Last frame"
  frames            | "Frames"
  from_ms           | "From (ms)"
  to_ms             | "To (ms)"
  worst_delay_ms    | "Worst delay (ms)"
  cause             | "Cause"
}

pub fn GapColumn.cell(self, gap: Gap) -> Cell {
  match self {
    :kind => :plain(gap.kind.name)
    :first_frame => :plain("{gap.first}")
    :last_frame => :plain("{gap.last}")
    :frames => :plain("{gap.last - gap.first + 1}")
    :from_ms => :time(gap.from)
    :to_ms => :time(gap.to)
    :worst_delay_ms => :plain(or_blank(gap.worst_delay))
    :cause => :plain(gap.cause.label())
  }
}

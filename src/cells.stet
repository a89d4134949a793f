// The rows of a link's frames and gaps. A page and its spreadsheet show the same cells.
import ./frames { Frame, Mark }
import ./gaps { Gap }
import ./retransmitter { Config }
import ./sequence
import ./wording { or_blank }

pub type Cell = plain(Text) | payload(Text) | time(Mark?)

pub fn Cell.text(self) -> Text {
  match self {
    :plain(text) | :payload(text) => text
    :time(mark) => or_blank(mark?.at)
  }
}

pub const frame_columns: List<Text> = [
  "frame", "seq", "payload", "offered_ms", "sent_ms", "arrived_ms", "passed_ms", "released_ms",
  "delay_ms", "retransmissions", "fate",
]

pub fn of_frame(frame: Frame, config: Config) -> List<Cell> {
  [
    :plain("{frame.number}"),
    :plain("{sequence.number_of(config.first, frame.number)}"),
    :payload(frame.payload),
    :time(frame.offered),
    :time(frame.journey.sent),
    :time(frame.journey.arrived),
    :time(frame.journey.passed),
    :time(frame.journey.released),
    :plain(or_blank(frame.delay())),
    :plain("{frame.journey.retransmissions}"),
    :plain(frame.fate().label),
  ]
}

pub const gap_columns: List<Text> = [
  "kind", "first_frame", "last_frame", "frames", "from_ms", "to_ms", "worst_delay_ms", "cause",
]

pub fn of_gap(gap: Gap) -> List<Cell> {
  [
    :plain(gap.kind.name),
    :plain("{gap.first}"),
    :plain("{gap.last}"),
    :plain("{gap.last - gap.first + 1}"),
    :time(gap.from),
    :time(gap.to),
    :plain(or_blank(gap.worst_delay)),
    :plain(gap.cause.label()),
  ]
}

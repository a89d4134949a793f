// The rows of a link's frames and gaps. A page and its spreadsheet show the same cells.
import ./frames { Frame, Mark }
import ./retransmitter { Config }
import ./sequence
import ./wording { or_blank }

pub type Cell = plain(Text) | payload(Text) | time(Mark?)

pub fn Cell.text(self) -> Text {
  match self {
    :plain(text) | :payload(text) => text
    :time(mark) => or_blank(mark?.at)
  }
}

pub const frame_columns: List<Text> = [
  "frame", "seq", "payload", "offered_ms", "sent_ms", "arrived_ms", "passed_ms", "released_ms",
  "delay_ms", "retransmissions", "fate",
]

pub fn of_frame(frame: Frame, config: Config) -> List<Cell> {
  [
    :plain("{frame.number}"),
    :plain("{sequence.number_of(config.first, frame.number)}"),
    :payload(frame.payload),
    :time(frame.offered),
    :time(frame.journey.sent),
    :time(frame.journey.arrived),
    :time(frame.journey.passed),
    :time(frame.journey.released),
    :plain(or_blank(frame.delay())),
    :plain("{frame.journey.retransmissions}"),
    :plain(frame.fate().label),
  ]
}

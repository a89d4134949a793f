// A link's steps as the rows of a spreadsheet.
import ./retransmitter { Config }
import ./steps { Step }
import ./wording { or_blank }

pub const header: List<Text> = [
  "step", "time_ms", "line", "event", "seq", "frame", "payload", "window", "unacknowledged",
  "waiting", "timeouts", "retransmissions", "anomaly", "detail",
]

pub fn row(number: Int, step: Step, config: Config) -> [Text; 14] {
  [
    "{number}",
    "{step.at}",
    or_blank(step.line),
    wording.name(step.event),
    or_blank(wording.number(step.event, config)),
    or_blank(step.event.frame()),
    step.event.payload() else "",
    wording.window(step.after, config),
    "{step.after.in_window()}",
    "{step.after.waiting()}",
    "{step.timeouts()}",
    "{step.retransmissions()}",
    if step.event.is_anomaly() { "yes" } else { "no" },
    wording.detail(step, config),
  ]
}

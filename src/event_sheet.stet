// A link's steps as a spreadsheet.
import csv
import ./report { step_number }
import ./retransmitter { Config }
import ./steps { Step }
import ./wording { or_blank }

// Returns a sheet that has only its header. A payload comes from outside, so this is a sheet for
// people, which keeps a spreadsheet from running one as a formula.
pub fn with_header() -> csv.Writer {
  var sheet = csv.Writer.for_people(',')
  sheet.write_row([
    "step", "time_ms", "line", "event", "seq", "frame", "payload", "window", "unacknowledged",
    "waiting", "timeouts", "retransmissions", "anomaly", "detail",
  ])

  sheet
}

pub fn add_page(edit sheet: csv.Writer, page: Int, shown: [Step], config: Config) {
  for index, step in shown {
    sheet.write_row([
      "{step_number(page, index)}",
      "{step.at}",
      or_blank(step.line),
      wording.name(step.event),
      or_blank(wording.number(step.event, config)),
      or_blank(step.event.frame()),
      step.event.payload() else "",
      wording.window(step.after, config),
      "{step.after.in_window()}",
      "{step.after.waiting()}",
      "{step.timeouts()}",
      "{step.retransmissions()}",
      if step.event.is_anomaly() { "yes" } else { "no" },
      wording.detail(step, config),
    ])
  }
}

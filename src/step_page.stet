// The page that shows a stretch of a link's steps.
import markup
import ./addresses { LinkAddress }
import ./paging { Jump }
import ./report { LinkSummary, step_number }
import ./steps { Step }
import ./timeline
import ./wording

pub data StepPage { address: LinkAddress, link: LinkSummary, page: Int, steps: List<Step> }

pub fn StepPage.html(self) -> Html {
  config = @link.config
  overview: Html = """
    {@address.bar(:steps)}
    <p>Window size {config.window}, timeout {config.timeout} ms.
    The receiver passed on {@link.final.passed.with_commas()} of {@link.final.offered.with_noun("frame", "frames")},
    with {@link.timeouts.with_noun("timeout", "timeouts")},
    {@link.retransmissions.with_noun("retransmission", "retransmissions")}
    and {@link.anomalies.with_noun("anomaly", "anomalies")}.</p>
    """

  if @steps.is_empty() {
    return "{overview}<p>The capture has no traffic on this link.</p>"
  }

  rows = List.filled_by(@steps.size, index => @row(index))
  """
    {overview}
    {@navigation()}
    {timeline.figure(@steps, @page, config)}
    <table>
    <tr><th>Step</th><th>Time (ms)</th><th>Line</th><th>Event</th><th>Seq</th><th>Frame</th>
    <th>Window</th><th>Unacknowledged</th><th>Waiting</th><th>Detail</th></tr>
    {rows}
    </table>
    {@navigation()}
    """
}

fn StepPage.navigation(self) -> Html {
  anomalies = @link.pages_with_anomalies
  timeouts = @link.pages_with_timeouts
  jumps = [
    Jump { label: "Earlier anomalies", to: anomalies.last_where(page => page < @page) },
    Jump { label: "Later anomalies", to: anomalies.first_where(page => page > @page) },
    Jump { label: "Earlier timeouts", to: timeouts.last_where(page => page < @page) },
    Jump { label: "Later timeouts", to: timeouts.first_where(page => page > @page) },
  ]

  paging.navigation(
    @page,
    @link.page_count(),
    jumps,
    (label, to) => "<a href='?page={to}'>{label}</a>",
  )
}

fn StepPage.row(self, index: Int) -> Html {
  step = @steps[index]
  config = @link.config
  number = step_number(@page, index)
  used = step.after.in_window()
  size = step.window_size(config)
  class = if step.event.is_anomaly() {
    "anomaly"
  } else if step.event is :timed_out(_) {
    "timeout"
  } else {
    "usual"
  }

  payload: Html = if step.event.payload() is some(text) { "<code>{text}</code> " } else { "" }
  cells: List<Html> = [
    "{number}",
    "{step.at}",
    wording.or_blank(step.line),
    wording.name(step.event),
    wording.or_blank(wording.number(step.event, config)),
    wording.or_blank(step.event.frame()),
    wording.window(step.after, config),
  ].map(text => "<td>{text}</td>")

  """
    <tr id="step-{number}" class="{class}">{cells}
    <td><meter max="{size}" value="{used}"></meter> {used} of {size}</td>
    <td>{step.after.waiting()}</td><td>{payload}{wording.detail(step, config)}</td></tr>
    """
}

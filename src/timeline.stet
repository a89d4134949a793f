// Draws a page of steps: one column for each step, with the frames counting upward. The columns are
// evenly spaced, since on a scale of time one long silence would squeeze out all the traffic.
import markup
import ./report { step_number }
import ./retransmitter { Config }
import ./sequence
import ./steps { Step }
import ./wording

const plot_left = 40.0
const plot_top = 10.0
const plot_width = 1_000.0
const plot_height = 260.0
const time_label_width = 130.0
const most_time_labels = 7
const most_frame_labels = 12

// The plot has the frames from `low` up to `high`, and a column for each of its steps.
data Grid { columns: Int, low: Size, high: Size }

fn Grid.of(shown: [Step]) -> Grid {
  var low = shown[0].after.released, high = low + 1
  for step in shown {
    high = max(high, step.after.sent)
    if marked_frame(step) is some(frame) { low = min(low, frame) }
  }

  Grid { columns: shown.size, low, high }
}

fn Grid.column_width(self) -> F64 { plot_width / F64(@columns) }
fn Grid.row_height(self) -> F64 { plot_height / F64(@high - @low) }
fn Grid.left(self, column: Int) -> F64 { plot_left + F64(column) * @column_width() }
fn Grid.bottom(self, frame: Int) -> F64 { plot_top + F64(@high - frame) * @row_height() }
fn Grid.middle(self, frame: Int) -> F64 { @bottom(frame) - @row_height() / 2.0 }

fn units(length: F64) -> Text { length.to_fixed(1) }

// A queued frame isn't marked, since it may be any distance above the window.
fn marked_frame(step: Step) -> Size? {
  if step.event is :queued(_, _) { none } else { step.event.frame() }
}

pub fn figure(shown: [Step], page: Int, config: Config) -> Html {
  require not shown.is_empty()

  grid = Grid.of(shown)
  var parts = List<Html>()
  for index, step in shown {
    number = step_number(page, index)
    parts.push("""
      <a href="#step-{number}"><title>Step {number}, {step.at} ms: {wording.name(step.event)}</title>{column(grid, index, step)}</a>
      """)
  }

  """
    <figure>
    <svg viewBox="0 0 1050 295" role="img" aria-label="The window at each step">{parts}{labels(grid, shown, config)}</svg>
    <figcaption>Each column is a step, and sequence numbers run upward.
    <span class="window">■</span> in the window <span class="resent">■</span> retransmitted
    <span class="sent">●</span> sent <span class="passed">●</span> passed on
    <span class="acked">●</span> acknowledged <span class="other">●</span> other traffic
    <span class="alarm">■</span> anomaly</figcaption>
    </figure>
    """
}

fn column(grid: Grid, index: Int, step: Step) -> Html {
  // The overlay covers the whole column, so that a full window can't hide an anomaly.
  overlay_class = if step.event.is_anomaly() { "alarm" } else { "clear" }
  band_class = if step.event is :timed_out(_) { "resent" } else { "window" }
  overlay = bar(grid, index, overlay_class, grid.low, grid.high)
  band = bar(grid, index, band_class, step.after.released, step.after.sent)
  dot: Html = if marked_frame(step) is some(frame) { mark(grid, index, step, frame) } else { "" }
  "{band}{overlay}{dot}"
}

fn bar(grid: Grid, index: Int, class: Str, low: Size, high: Size) -> Html {
  x = units(grid.left(index))
  y = units(grid.bottom(high))
  height = units(F64(high - low) * grid.row_height())
  "<rect class='{class}' x='{x}' y='{y}' width='{units(grid.column_width())}' height='{height}'/>"
}

fn mark(grid: Grid, index: Int, step: Step, frame: Size) -> Html {
  class = match step.event {
    :sent(_, _) => "sent"
    :passed_on(_, _) => "passed"
    :acknowledged(_) => "acked"
    else => "other"
  }

  x = units(grid.left(index) + grid.column_width() / 2.0)
  radius = units(min(grid.column_width() / 2.0, 5.0))
  "<circle class='{class}' cx='{x}' cy='{units(grid.middle(frame))}' r='{radius}'/>"
}

fn labels(grid: Grid, shown: [Step], config: Config) -> List<Html> {
  var found = List<Html>()
  for frame in grid.low..grid.high by (grid.high - grid.low).ceil_div(most_frame_labels) {
    y = units(grid.middle(frame) + 4.0)
    found.push("<text x='8' y='{y}'>{sequence.number_of(config.first, frame)}</text>")
  }

  for index in 0..shown.size by shown.size.ceil_div(most_time_labels) {
    x = grid.left(index)
    if x + time_label_width > plot_left + plot_width { break }
    found.push("<text x='{units(x)}' y='288'>{shown[index].at} ms</text>")
  }

  found
}

// The settings that narrow a link's frames and gaps.
import error
import server/http
import ./capture
import ./gaps { Gap }
import ./retransmitter { Config, Millis, max_millis }

pub data SpanQuery is http.Query { from: Text = "", to: Text = "" }

// Both ends are included, and either may be left out.
pub data Span { from: Millis? = none, to: Millis? = none }

// Fails with a 400 that names the setting at fault.
pub fn SpanQuery.read(self) -> Span {
  span = Span { from: read_time("from", @from), to: read_time("to", @to) }
  if span.from is some(from) and span.to is some(to) and from > to {
    fail error.bad_request("The from setting can't be after the to setting.")
  }

  span
}

fn read_time(name: Literal, text: Str) -> Millis? {
  if text.is_blank() { return none }
  capture.parse_time(text)
    else fail error.bad_request("The {name} setting must be a time from 0 to {max_millis} ms.")
}

pub fn Span.has(self, time: Millis) -> Bool { (@from else 0) <= time <= (@to else max_millis) }

pub fn Span.overlaps(self, gap: Gap) -> Bool {
  gap.from.at <= (@to else max_millis) and (@from else 0) <= (gap.to?.at else max_millis)
}

pub data GapQuery is http.Query { from: Text = "", to: Text = "", late: Text = "" }
pub data GapSettings { span: Span, late: Millis? }

pub fn GapQuery.read(self) -> GapSettings {
  GapSettings { span: SpanQuery { from: @from, to: @to }.read(), late: read_time("late", @late) }
}

// Returns the delay that a late frame's is over.
pub fn GapSettings.late_on(self, config: Config) -> Millis { @late else config.timeout }

test "a setting is a time as a capture writes it, or is blank" {
  (text, time): (Str, Millis?) =
    each(("", none), (" ", none), ("0", 0), ("007", 7), ("999999999999999", max_millis))
  expect SpanQuery { from: text, to: text }.read() == Span { from: time, to: time }
}

test "any other setting is refused" {
  text = each("x", "-1", "1.5", "1e3", "1 2", "5ms", "1000000000000000", "9".repeat(30))
  expect SpanQuery { to: text }.read() fails error.Error { status: 400, .. }
}

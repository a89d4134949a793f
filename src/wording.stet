// How a step is put to an engineer, on a page or in a spreadsheet.
import ./retransmitter { Config }
import ./sequence
import ./steps { Event, Progress, Step }

pub fn name(event: Event) -> Str {
  match event {
    :queued(_, _) => "queued"
    :sent(_, _) => "sent"
    :timed_out(_) => "timeout"
    :held(_) => "held"
    :duplicate(_) => "duplicate"
    :passed_on(_, _) => "passed on"
    :acknowledged(_) => "ack"
    :repeated_ack(_) => "repeated ack"
    :ack_unsent(_) => "ack of unsent frame"
    :ack_stale(_) => "stale ack"
    :ack_undelivered(_) => "ack of undelivered frame"
    :recv_unsent(_) => "arrival of unsent frame"
    :recv_beyond_window(_) => "arrival beyond window"
    :resized(_, _) => "window size"
  }
}

// Returns the sequence number that an event is about. A timeout is about the whole window.
pub fn number(event: Event, config: Config) -> u8? {
  if event is :ack_unsent(unsent) | :recv_unsent(unsent) { return unsent }
  sequence.number_of(config.first, try event.frame())
}

// Returns the sequence numbers of the frames in the window, as in "254 to 3".
pub fn window(progress: Progress, config: Config) -> Text {
  if progress.in_window() == 0 { return "empty" }
  oldest = sequence.number_of(config.first, progress.released)
  newest = sequence.number_of(config.first, progress.sent - 1)
  if oldest == newest { "{oldest}" } else { "{oldest} to {newest}" }
}

// Says what the step's name leaves out, if anything.
pub fn detail(step: Step, config: Config) -> Text {
  match step.event {
    :sent(_, _) | :passed_on(_, _) | :acknowledged(_) => ""
    :queued(_, _) => "The window is full."
    :timed_out(run) if run.count == 1 => "Retransmitted seq {window(step.after, config)}."
    :timed_out(run) => "Retransmitted seq {window(step.after, config)}, {run.count} times, every {config.timeout} ms until {run.last_at} ms."
    :held(_) => "The receiver is waiting for {awaited(step, config)}."
    :duplicate(_) => "The receiver already had it."
    :repeated_ack(_) => "Nothing was released."
    :ack_unsent(_) => "That frame hasn't been sent. Nothing was released."
    :ack_stale(_) => "A later frame was already acknowledged. Nothing was released."
    :ack_undelivered(_) =>
      "Released, though the receiver is still waiting for {awaited(step, config)}."
    :recv_unsent(_) => "That frame hasn't been sent. It was dropped."
    :recv_beyond_window(_) =>
      "The receiver is still waiting for {awaited(step, config)}. It was dropped."
    :resized(from, to) if to == step.window_size(config) => "The size goes from {from} to {to}."
    :resized(from, to) => "The size goes from {from} to {to} as frames are released, and is {step.window_size(config)} for now."
  }
}

fn awaited(step: Step, config: Config) -> Text {
  "frame {step.after.passed} (seq {sequence.number_of(config.first, step.after.passed)})"
}

pub fn or_blank<T: Shown>(value: T?) -> Text {
  if value is some(known) { "{known}" } else { "" }
}

const wrapping = Config { window: 8, timeout: 100, first: 254 }

expect window(Progress { offered: 9, sent: 6, released: 0 }, wrapping) == "254 to 3"
expect window(Progress { offered: 9, sent: 3, released: 2 }, wrapping) == "0"
expect window(Progress {}, wrapping) == "empty"
expect number(:held(3), wrapping) == 1 and number(:ack_unsent(3), wrapping) == 3

// What a replay finds on a link, one step at a time.
import ./retransmitter { Config, Millis, Timeouts, WindowSize, max_window }

// A frame is given by its count from 0, which doesn't wrap. One that was never sent has only a
// sequence number.
pub type Event =
  | queued(frame: Size, payload: Text)
  | sent(frame: Size, payload: Text)
  | timed_out(Timeouts)
  | held(frame: Size)
  | duplicate(frame: Size)
  | passed_on(frame: Size, payload: Text)
  | acknowledged(frame: Size)
  | repeated_ack(frame: Size)
  | ack_unsent(number: u8)
  | ack_stale(frame: Size)
  | ack_undelivered(frame: Size)
  | recv_unsent(number: u8)
  | recv_beyond_window(frame: Size)
  | resized(from: WindowSize, to: WindowSize)  // `to` is the size that was asked for.

pub fn Event.is_anomaly(self) -> Bool {
  match self {
    :queued(_, _) | :sent(_, _) | :timed_out(_) | :held(_) | :duplicate(_) | :passed_on(_, _) =>
      false
    :acknowledged(_) | :repeated_ack(_) | :resized(_, _) => false
    :ack_unsent(_) | :ack_stale(_) | :ack_undelivered(_) => true
    :recv_unsent(_) | :recv_beyond_window(_) => true
  }
}

pub fn Event.frame(self) -> Size? {
  match self {
    :queued(frame, _) | :sent(frame, _) | :passed_on(frame, _) => frame
    :held(frame) | :duplicate(frame) | :recv_beyond_window(frame) => frame
    :acknowledged(frame) | :repeated_ack(frame) | :ack_stale(frame) | :ack_undelivered(frame) =>
      frame
    :timed_out(_) | :ack_unsent(_) | :recv_unsent(_) | :resized(_, _) => none
  }
}

pub fn Event.payload(self) -> Str? {
  if self is :queued(_, text) | :sent(_, text) | :passed_on(_, text) { text } else { none }
}

// How many frames have got how far. The window holds the frames from `released` up to `sent`.
pub data Progress { offered: Size = 0, sent: Size = 0, released: Size = 0, passed: Size = 0 }

pub fn Progress.in_window(self) -> Int { @sent - @released }
pub fn Progress.waiting(self) -> Int { @offered - @sent }

// A link can have millions of steps, so each keeps its window's size in a byte.
pub type SizeByte = u8 where 1 <= it <= max_window

// `line` is the capture's line that led to the step, which a timeout doesn't have.
// `changed_size` is the window's size after the step, or none if that's the declared one.
pub data Step {
  at: Millis,
  line: Size?,
  event: Event,
  after: Progress,
  changed_size: SizeByte? = none,
}

pub fn Step.window_size(self, config: Config) -> WindowSize {
  if @changed_size is some(size) { size } else { config.window }
}

pub fn Step.timeouts(self) -> Int {
  if @event is :timed_out(run) { run.count } else { 0 }
}

// Each timeout retransmits every frame in the window.
pub fn Step.retransmissions(self) -> Int { @timeouts() * @after.in_window() }

// The rules for one step. Only these events move a frame on, and each moves the next in line.
pub spec fn may_follow(before: Progress, step: Step) -> Bool {
  after = step.after
  sends = match step.event {
    :sent(frame, _) => frame == before.sent and after.sent == frame + 1
    else => after.sent == before.sent
  }

  releases = match step.event {
    :acknowledged(frame) | :ack_undelivered(frame) =>
      before.released <= frame < before.sent and after.released == frame + 1
    else => after.released == before.released
  }

  passes = match step.event {
    :passed_on(frame, _) =>
      frame == before.passed and frame < before.sent and after.passed == frame + 1
    else => after.passed == before.passed
  }

  sends and releases and passes
}

pub spec fn progress_before(steps: [Step], index: Int) -> Progress {
  if 0 < index <= steps.size { steps[index - 1].after } else { Progress {} }
}

// Returns the frames that were passed on, in the order that they were.
pub spec fn passed_frames(steps: [Step]) -> [Int] {
  last = steps.last() else return []
  earlier = passed_frames(steps[..steps.size - 1])
  if last.event is :passed_on(frame, _) { earlier + [frame] } else { earlier }
}

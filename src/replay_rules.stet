// What a link's replay has to be, for the claims on `link.replay`. These rules read only the
// capture and the steps. They share no code with the retransmitter or the receiver, and mustn't, or
// one slip would change both.
import ./capture { LinkTraffic, Record }
import ./retransmitter { Config }
import ./steps { Progress, Step, may_follow, progress_before }

// What the steps so far say about a link.
pub spec data History {
  records_done: Int = 0,
  progress: Progress = Progress {},
  payloads: List<Text> = [],   // by frame
  came_early: List<Int> = [],  // every frame that the receiver has held
  asked_size: Int,             // by the link's declaration or its last `window` record
  widest_size: Int,            // of all that were asked for
  timer_started: Int = 0,
  at: Int = 0,         // of the last step
  line: Size? = none,  // of the last step
}

// The window has the size that was asked for, unless it still holds more frames than that.
pub spec fn size_of(past: History) -> Int {
  max(past.asked_size, past.progress.sent - past.progress.released)
}

// What a replay has to do next.
pub spec type Duty = pass_on | send | time_out(until: Int) | act_on(Record) | stop

// A record's consequences come first, then any timeouts up to the next record, and then that
// record.
pub spec fn next_duty(traffic: LinkTraffic, ends_at: Int, past: History) -> Duty {
  Progress { offered, sent, released, passed } = past.progress
  if past.came_early.has(passed) { return :pass_on }
  if sent < offered and sent - released < past.asked_size { return :send }

  record = traffic.records.get(past.records_done)
  until = if record is some(next) { Int(next.at) } else { ends_at }
  if released < sent and past.timer_started + traffic.config.timeout <= until {
    return :time_out(until)
  }

  if record is some(next) { :act_on(next) } else { :stop }
}

// Whether a step does its duty. How far it moves the frames is left to `steps.may_follow`.
pub spec fn fulfills(step: Step, duty: Duty, config: Config, past: History) -> Bool {
  is_consequence = step.at == past.at and step.line == past.line
  is_offer = duty is :act_on(record) and record.traffic is :send(_)
  step.after.offered == past.progress.offered + (if is_offer { 1 } else { 0 }) and match duty {
    :pass_on => is_consequence and passes_next_on(step, past)
    :send => is_consequence
      and step.event is :sent(frame, payload)
      and frame == past.progress.sent
      and past.payloads.get(frame) == some(payload)
    :time_out(until) => step.line is none
      and step.event is :timed_out(run)
      and step.at == run.first_at
      and run.first_at == past.timer_started + config.timeout
      and run.last_at == past.timer_started + run.count * config.timeout
      and run.last_at <= until < run.last_at + config.timeout
    :act_on(record) => step.at == record.at and step.line == record.line and match record.traffic {
      :send(payload) => answers_send(step, payload, past)
      :recv(number) => answers_recv(step, number, config, past)
      :ack(number) => answers_ack(step, number, config, past.progress)
      :window(size) => step.event is :resized(from, to) and from == size_of(past) and to == size
    }
    :stop => false
  }
}

pub spec fn passes_next_on(step: Step, past: History) -> Bool {
  step.event is :passed_on(frame, payload)
    and frame == past.progress.passed
    and past.payloads.get(frame) == some(payload)
}

pub spec fn answers_send(step: Step, payload: Text, past: History) -> Bool {
  before = past.progress
  if before.sent - before.released < past.asked_size {
    step.event == :sent(before.offered, payload)
  } else {
    step.event == :queued(before.offered, payload)
  }
}

// Returns the frame that has a number, among the 256 from `oldest` on. Early in a link it may be
// negative, and then there's no such frame.
pub spec fn frame_named(number: u8, config: Config, oldest: Int) -> Int {
  claim oldest <= result < oldest + 256 and (config.first + result).floor_mod(256) == number

  oldest + (number - config.first - oldest).floor_mod(256)
}

pub spec fn answers_recv(step: Step, number: u8, config: Config, past: History) -> Bool {
  Progress { sent, passed, .. } = past.progress
  oldest = max(min(sent - 128, passed - past.widest_size), sent - 256)
  frame = frame_named(number, config, oldest)
  if not (0 <= frame < sent) { return step.event == :recv_unsent(number) }
  if frame < passed or past.came_early.has(frame) {
    return step.event is :duplicate(named) and named == frame
  }

  if frame == passed { return passes_next_on(step, past) }
  if frame < passed + size_of(past) { return step.event is :held(named) and named == frame }
  step.event is :recv_beyond_window(named) and named == frame
}

pub spec fn answers_ack(step: Step, number: u8, config: Config, before: Progress) -> Bool {
  frame = frame_named(number, config, before.sent - 128)
  if not (0 <= frame < before.sent) { return step.event == :ack_unsent(number) }
  if frame < before.released - 1 { return step.event is :ack_stale(named) and named == frame }
  if frame == before.released - 1 { return step.event is :repeated_ack(named) and named == frame }
  if frame < before.passed { return step.event is :acknowledged(named) and named == frame }
  step.event is :ack_undelivered(named) and named == frame
}

pub spec fn history(traffic: LinkTraffic, ends_at: Int, steps: [Step]) -> History {
  declared = traffic.config.window
  step = steps.last() else return History { asked_size: declared, widest_size: declared }
  past = history(traffic, ends_at, steps[..steps.size - 1])
  var now = History { ..past, progress: step.after, at: step.at, line: step.line }
  if next_duty(traffic, ends_at, past) is :act_on(record) {
    now.records_done += 1
    if record.traffic is :send(payload) { now.payloads = past.payloads + [payload] }
    if record.traffic is :window(size) {
      now.asked_size = size
      now.widest_size = max(past.widest_size, size)
    }
  }

  match step.event {
    :held(frame) => now.came_early = past.came_early + [frame]
    :sent(_, _) if past.progress.sent == past.progress.released => now.timer_started = step.at
    :acknowledged(_) | :ack_undelivered(_) => now.timer_started = step.at
    :timed_out(run) => now.timer_started = run.last_at
    else => {}
  }

  now
}

// Whether each step does what was due after those before it, and gives the window's size.
pub spec fn is_faithful(traffic: LinkTraffic, ends_at: Int, steps: [Step]) -> Bool {
  step = steps.last() else return true
  earlier = steps[..steps.size - 1]
  past = history(traffic, ends_at, earlier)
  is_faithful(traffic, ends_at, earlier)
    and fulfills(step, next_duty(traffic, ends_at, past), traffic.config, past)
    and step.window_size(traffic.config) == size_of(history(traffic, ends_at, steps))
}

pub spec fn duty_after(traffic: LinkTraffic, ends_at: Int, steps: [Step]) -> Duty {
  next_duty(traffic, ends_at, history(traffic, ends_at, steps))
}

// The rest is what an engineer relies on, worded without the rules above, as a check on them.

// Whether some step is at the record's line and time, and reads its sequence number rightly.
pub spec fn has_answer(record: Record, config: Config, steps: [Step]) -> Bool {
  any i in 0..steps.size { is_answer(record, config, steps[..i], steps[i]) }
}

pub spec fn is_answer(record: Record, config: Config, earlier: [Step], step: Step) -> Bool {
  step.line == record.line and step.at == record.at and match record.traffic {
    :send(_) => true
    :recv(number) => reads_arrival(number, config, earlier, step)
    :ack(number) => reads_ack(number, config.first, progress_before(earlier, earlier.size), step)
    :window(size) => step.event is :resized(_, to) and to == size
  }
}

pub spec fn has_sequence_number(frame: Int, first: u8, number: u8) -> Bool {
  opaque
  (first + frame) % 256 == number
}

// Returns the largest size that the window has had.
pub spec fn widest_in(steps: [Step], config: Config) -> Int {
  step = steps.last() else return config.window
  max(widest_in(steps[..steps.size - 1], config), step.window_size(config))
}

pub spec fn was_held(frame: Int, steps: [Step]) -> Bool {
  steps.any(step => step.event is :held(named) and named == frame)
}

// A line keeps its frames in order, so what's on it is behind the receiver by no more than the
// window has ever held. Until its number is used again, such a frame is never mistaken for another.
// It's passed on if it's the one that's awaited, and is an anomaly just if it's beyond the
// receiver's window and wasn't taken while that was wider.
pub spec fn reads_arrival(number: u8, config: Config, earlier: [Step], step: Step) -> Bool {
  before = progress_before(earlier, earlier.size)
  every frame in max(before.sent - 256, 0)..before.sent {
    if frame >= before.passed - widest_in(earlier, config)
        and has_sequence_number(frame, config.first, number) {
      step.event.frame() is some(named)
        and named == frame
        and (step.event is :passed_on(_, _)) == (frame == before.passed)
        and step.event.is_anomaly()
          == (frame >= before.passed + step.window_size(config) and not was_held(frame, earlier))
    }
  }
}

pub spec fn reads_ack(number: u8, first: u8, before: Progress, step: Step) -> Bool {
  // It releases the frame that it names, and is an anomaly just if that hasn't been passed on.
  releases = every frame in before.released..before.sent {
    if has_sequence_number(frame, first, number) {
      step.after.released == frame + 1 and step.event.is_anomaly() == (frame >= before.passed)
    }
  }

  names_no_sent_frame = every frame in max(before.sent - 128, 0)..before.sent {
    not has_sequence_number(frame, first, number)
  }

  is_reported = step.event is :ack_unsent(_) and step.event.is_anomaly() and step.after == before
  releases and is_reported == names_no_sent_frame
}

// Returns the size that the capture has last asked for.
pub spec fn asked_in(steps: [Step], config: Config) -> Int {
  step = steps.last() else return config.window
  if step.event is :resized(_, to) { to } else { asked_in(steps[..steps.size - 1], config) }
}

// The window has the size that was last asked for. It may be wider only to keep frames that it
// already held, and then it takes no more.
pub spec fn has_asked_size(steps: [Step], index: Int, config: Config) -> Bool {
  step = steps.get(index) else return false
  asked = asked_in(steps[..index + 1], config)
  size = step.window_size(config)
  size == asked
    or (asked < size == step.after.sent - step.after.released
      and step.after.sent == progress_before(steps, index).sent)
}

pub spec fn has_room_for_queued(step: Step, config: Config) -> Bool {
  step.after.sent < step.after.offered
    and step.after.sent - step.after.released < step.window_size(config)
}

// Whether the step at `index` sends a frame, at the same time and line as the one before it.
pub spec fn sends_at_once(steps: [Step], index: Int) -> Bool {
  steps.get(index - 1) is some(cause)
    and steps.get(index) is some(step)
    and step.event is :sent(_, _)
    and step.at == cause.at
    and step.line == cause.line
}

proof fn arrival_is_read(number: u8, config: Config, past: History, earlier: [Step], step: Step) {
  require answers_recv(step, number, config, past)
  require past.progress == progress_before(earlier, earlier.size)
  require past.widest_size == widest_in(earlier, config)
    and step.window_size(config) == size_of(past)
  require size_of(past) >= 1
  require not past.came_early.has(past.progress.passed)
  require every frame: Int { past.came_early.has(frame) == was_held(frame, earlier) }
  claim reads_arrival(number, config, earlier, step)
}

proof fn ack_is_read(number: u8, config: Config, before: Progress, step: Step) {
  require answers_ack(step, number, config, before) and may_follow(before, step)
  require step.after.offered == before.offered and before.sent - before.released <= 127
  claim reads_ack(number, config.first, before, step)

  // This is the sent frame that has the number, if any does.
  named = frame_named(number, config, before.sent - 128)
  if 0 <= named < before.sent { prove has_sequence_number(named, config.first, number) }
}

pub proof fn every_record_is_answered(traffic: LinkTraffic, ends_at: Int, steps: [Step]) {
  require is_faithful(traffic, ends_at, steps)
  require every i in 0..steps.size { may_follow(progress_before(steps, i), steps[i]) }
  require every each in steps {
    0 <= each.after.sent - each.after.released <= each.window_size(traffic.config)
  }

  claim history(traffic, ends_at, steps).progress == progress_before(steps, steps.size)
  claim history(traffic, ends_at, steps).widest_size == widest_in(steps, traffic.config)
  claim 1 <= history(traffic, ends_at, steps).asked_size <= widest_in(steps, traffic.config)
  claim every frame: Int {
    history(traffic, ends_at, steps).came_early.has(frame) == was_held(frame, steps)
  }

  claim 0 <= history(traffic, ends_at, steps).records_done <= traffic.records.size
  claim every done in 0..history(traffic, ends_at, steps).records_done {
    has_answer(traffic.records[done], traffic.config, steps)
  }

  step = steps.last() else return
  earlier = steps[..steps.size - 1]
  every_record_is_answered(traffic, ends_at, earlier)

  past = history(traffic, ends_at, earlier)
  :act_on(record) = next_duty(traffic, ends_at, past) else return
  match record.traffic {
    :send(_) | :window(_) => {}
    :recv(number) => arrival_is_read(number, traffic.config, past, earlier, step)
    :ack(number) => ack_is_read(number, traffic.config, past.progress, step)
  }
}

pub proof fn sizes_are_as_asked(traffic: LinkTraffic, ends_at: Int, steps: [Step]) {
  require is_faithful(traffic, ends_at, steps)
  require every i in 0..steps.size { may_follow(progress_before(steps, i), steps[i]) }
  claim history(traffic, ends_at, steps).progress == progress_before(steps, steps.size)
  claim history(traffic, ends_at, steps).asked_size == asked_in(steps, traffic.config)
  claim every i in 0..steps.size { has_asked_size(steps, i, traffic.config) }

  if steps.size > 0 {
    sizes_are_as_asked(traffic, ends_at, steps[..steps.size - 1])
  }
}

pub proof fn room_is_used(traffic: LinkTraffic, ends_at: Int, steps: [Step]) {
  require is_faithful(traffic, ends_at, steps)
  require every i in 0..steps.size { may_follow(progress_before(steps, i), steps[i]) }
  claim if steps.last() is some(step) and has_room_for_queued(step, traffic.config) {
    duty_after(traffic, ends_at, steps) is :send
  }

  claim every i in 0..steps.size - 1 {
    if has_room_for_queued(steps[i], traffic.config) { sends_at_once(steps, i + 1) }
  }

  if steps.size > 0 { room_is_used(traffic, ends_at, steps[..steps.size - 1]) }
}

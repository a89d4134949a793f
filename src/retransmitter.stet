// The controller's end of a link. It counts frames from 0, and only their sequence numbers wrap.
import ./sequence

// A window spans less than half of the sequence space, so that its frames are always ordered.
pub const max_window = sequence.half_space - 1

pub type WindowSize = Int where 1 <= it <= max_window

// Fifteen digits is the most that a spreadsheet keeps exactly.
pub const max_millis = 999_999_999_999_999

pub type Millis = Int where 0 <= it <= max_millis
pub type Timeout = Int where 1 <= it <= max_millis

// `window` is the size that a link starts with, and `first` is the sequence number of frame 0.
pub data Config { window: WindowSize, timeout: Timeout, first: u8 }

// Frames before `released` are acknowledged, those from there to `sent` are in the window, and
// those from there to `offered` are waiting for room in it.
pub type Retransmitter {
  pub readonly config: Config,
  pub readonly size: WindowSize,
  pub readonly asked_size: WindowSize,  // the last that was asked for
  pub readonly offered: Size = 0,
  pub readonly sent: Size = 0,
  pub readonly released: Size = 0,
  pub readonly timer_started: Millis = 0,  // The timer runs only while the window has frames.
}
  // No frame is released before it's sent.
  claim @released <= @sent <= @offered
  // The window never holds more frames than its size.
  claim @sent - @released <= @size
  // It's wider than was asked for only while it's full.
  claim @size == @asked_size or @asked_size < @size == @sent - @released

pub fn Retransmitter.new(config: Config) -> Retransmitter {
  Retransmitter { config, size: config.window, asked_size: config.window }
}

// A frame can't be unsent, so a window that holds more than `size` closes in as they're released.
pub fn Retransmitter.resize(edit self, size: WindowSize) {
  @asked_size = size
  @size = max(size, @sent - @released)
}

pub fn Retransmitter.offer(edit self) { @offered += 1 }

// Sends the oldest waiting frame and returns it, if there's room in the window.
pub fn Retransmitter.send_next(edit self, now: Millis) -> Size? {
  claim (result is none) == (old @sent == @offered or old @sent - @released == @size)
  claim if result is some(frame) {
    frame == old @sent and @sent == frame + 1
  } else {
    self == old self
  }

  if @sent == @offered or @sent - @released == @size { return none }
  if @sent == @released { @timer_started = now }
  @sent += 1
  @sent - 1
}

// Returns the last frame that was sent with a sequence number.
pub fn Retransmitter.last_sent_with(self, number: u8) -> Size? {
  claim if result is some(frame) {
    @sent - 256 <= frame < @sent and (@config.first + frame) % 256 == number
  }

  claim every frame in max(@sent - 256, 0)..@sent {
    if (@config.first + frame) % 256 == number { result == frame }
  }

  newest = try Size.of(@sent - 1)
  Size.of(newest - sequence.distance(number, sequence.number_of(@config.first, newest)))
}

// Returns the sent frame that the controller takes a sequence number for, which is one of the
// latest 128. Any other number is ahead of what has been sent.
pub fn Retransmitter.frame_numbered(self, number: u8) -> Size? {
  claim if result is some(frame) {
    @sent - 128 <= frame < @sent and (@config.first + frame) % 256 == number
  }

  claim every frame in max(@sent - 128, 0)..@sent {
    if (@config.first + frame) % 256 == number { result == frame }
  }

  newest_number = sequence.number_of(@config.first, try Size.of(@sent - 1))
  if number != newest_number and not sequence.precedes(number, newest_number) { return none }
  @last_sent_with(number)
}

// What an acknowledgment turned out to be, with the frame that it names.
pub type Ack =
  | released(Size)
  | repeated(Size)  // It says the same as the last one that released frames.
  | stale(Size)     // It's older than that one.
  | unsent

// An acknowledgment is cumulative: it releases the frame that it names, and all before it.
pub fn Retransmitter.acknowledge(edit self, number: u8, now: Millis) -> Ack {
  claim @sent == old @sent

  // It releases frames exactly when it names one in the window.
  claim every frame in old @released..@sent {
    if (@config.first + frame) % 256 == number { result == :released(frame) }
  }

  claim if result is :released(frame) {
    old @released <= frame < @sent
      and (@config.first + frame) % 256 == number
      and @released == frame + 1
  } else {
    self == old self
  }

  // One for a frame that's yet to be sent is never taken for anything else.
  claim every frame in @sent..@sent + 128 {
    if (@config.first + frame) % 256 == number { result == :unsent }
  }

  frame = @frame_numbered(number) else return :unsent
  if frame + 1 < @released { return :stale(frame) }
  if frame + 1 == @released { return :repeated(frame) }
  @released = frame + 1
  @size = max(@asked_size, @sent - @released)
  @timer_started = now
  :released(frame)
}

// A run of timeouts with no traffic between them. Each one retransmits the whole window.
pub data Timeouts { count: Size, first_at: Millis, last_at: Millis }

// Runs the timer up to and including `now`. A silence of any length takes one call.
pub fn Retransmitter.run_timer(edit self, now: Millis) -> Timeouts? {
  claim (result is none) == (@sent == @released or now < old @timer_started + @config.timeout)
  claim if result is some(run) {
    run.first_at == old @timer_started + @config.timeout
      and run.last_at == old @timer_started + run.count * @config.timeout
      and run.last_at <= now < run.last_at + @config.timeout
      and @timer_started == run.last_at
  }

  if @sent == @released or now - @timer_started < @config.timeout { return none }
  count = (now - @timer_started) / @config.timeout
  first_at = @timer_started + @config.timeout
  @timer_started += count * @config.timeout
  Timeouts { count, first_at, last_at: @timer_started }
}

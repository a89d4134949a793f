import random
import ./capture
import ./retransmitter { Timeouts }

// Replays link a, whose settings and records are given as in a capture.
fn steps_of(settings: Str, records: Str) -> List<Step> {
  parsed = capture.parse("link a {settings}\n{records}")
  replay(parsed.links.get("a") else panic("a is declared"), parsed.ends_at)
}

fn events_of(settings: Str, records: Str) -> List<Event> {
  steps_of(settings, records).map(each => copy each.event)
}

test "a lost frame is retransmitted and passed on in order, across the wrap" {
  expect events_of(
    "window=2 timeout=100 first=255",
    """
      0 a send p
      10 a send q
      20 a send r
      30 a recv 0
      110 a recv 255
      120 a recv 0
      130 a ack 0
      140 a ack 0
      """,
  )
    == [
      :sent(0, "p"),
      :sent(1, "q"),
      :queued(2, "r"),
      :held(1),
      :timed_out(Timeouts { count: 1, first_at: 100, last_at: 100 }),
      :passed_on(0, "p"),
      :passed_on(1, "q"),
      :duplicate(1),
      :acknowledged(1),
      :sent(2, "r"),
      :repeated_ack(1),
    ]
}

test "traffic for a frame that's still waiting is an anomaly, and moves nothing" {
  found = steps_of("window=1 timeout=100", "0 a send p\n0 a send q\n5 a ack 1\n6 a recv 1")
  after = Progress { offered: 2, sent: 1 }
  expect found[2..] == [
    Step { at: 5, line: 4, event: :ack_unsent(1), after },
    Step { at: 6, line: 5, event: :recv_unsent(1), after },
  ]
}

test "a frame that's released without arriving leaves a gap that no later frame fills" {
  var records = "0 a send lost\n0 a ack 0\n"
  for frame in 1..=256 {
    records.add("0 a send x\n0 a recv {frame % 256}\n0 a ack {frame % 256}\n")
  }

  found = events_of("window=2 timeout=100", records)
  expect found[1] == :ack_undelivered(0)
  expect found.has(:held(1)) and found.has(:recv_beyond_window(256))
  expect not found.any(event => event is :passed_on(_, _))
}

test "an acknowledgment of a frame that's held behind a gap is an anomaly" {
  found = steps_of("window=2 timeout=100", "0 a send p\n0 a send q\n1 a recv 1\n2 a ack 1")
  after = Progress { offered: 2, sent: 2, released: 2, passed: 0 }
  expect found[2].event == :held(1)
  expect found[3..] == [Step { at: 2, line: 5, event: :ack_undelivered(1), after }]
  expect found[3].event.is_anomaly()
}

test "copies that are still on the line when the window moves on are duplicates" {
  window = each(1, 64, 65, 100, 127)
  arrivals = List.filled_by(window, frame => "a recv {frame}\n")

  // The first window's acknowledgment crosses its retransmission, and lets the next window out.
  var records = "0 a send\n".repeat(2 * window)
  for arrival in arrivals { records.add("50 {arrival}") }
  records.add("110 a ack {window - 1}\n")
  for arrival in arrivals { records.add("150 {arrival}") }

  found = events_of("window={window} timeout=100", records)
  expect found.last_items(window) == List.filled_by(window, frame => Event.duplicate(frame))
}

test "frames that a garbled acknowledgment released are still passed on when they arrive" {
  window = each(1, 64, 65, 100, 127)
  var records = "{"0 a send x\n".repeat(2 * window)}1 a ack {window - 1}\n"
  for frame in 0..2 * window { records.add("50 a recv {frame}\n") }

  found = events_of("window={window} timeout=100", records)
  expect found.last_items(2 * window)
    == List.filled_by(2 * window, frame => Event.passed_on(frame, "x"))
}

test "an arrival is of an unsent frame if it's neither recent nor near the receiver" {
  // 300 frames have been passed on, and a full window is out.
  (window, oldest) = each((4, 176), (64, 236), (100, 200), (127, 173))
  var records = ""
  for frame in 0..300 {
    records.add("0 a send\n0 a recv {frame % 256}\n0 a ack {frame % 256}\n")
  }

  records.add("{"0 a send\n".repeat(window)}0 a recv {oldest}\n0 a recv {oldest - 1}")
  expect events_of("window={window} timeout=100", records).last_items(2)
    == [:duplicate(oldest), :recv_unsent(u8(oldest - 1))]
}

test "a timeout comes before a record with the same time" {
  found = events_of("window=1 timeout=100", "0 a send p\n1 a recv 0\n100 a ack 0")
  expect found[2..]
    == [:timed_out(Timeouts { count: 1, first_at: 100, last_at: 100 }), :acknowledged(0)]
}

test "a silent link times out until the capture ends, in one step" {
  end = retransmitter.max_millis
  found = events_of("window=1 timeout=1", "link b window=1 timeout=1\n0 a send p\n{end} b send q")
  expect found == [:sent(0, "p"), :timed_out(Timeouts { count: end, first_at: 1, last_at: end })]
}

expect steps_of("window=1 timeout=1", "").is_empty()

test "copies that are still on the line when the window is made smaller are duplicates" {
  window = each(2, 64, 65, 100, 127)
  arrivals = List.filled_by(window, frame => "a recv {frame}\n")

  // Two windows are released, the second by a garbled acknowledgment, so the size falls at once.
  var records = "0 a window {window}\n{"0 a send\n".repeat(2 * window)}"
  for arrival in arrivals { records.add("50 {arrival}") }
  records.add("110 a ack {window - 1}\n120 a ack {2 * window - 1}\n130 a window 1\n")
  for arrival in arrivals { records.add("150 {arrival}") }

  found = events_of("window={each(1, window)} timeout=100", records)
  expect found.last_items(window) == List.filled_by(window, frame => Event.duplicate(frame))
}

test "a frame that's held beyond a smaller window is still passed on, once" {
  found = events_of(
    "window=3 timeout=100",
    """
      0 a send p
      0 a send q
      0 a send r
      1 a recv 2
      2 a ack 2
      3 a window 1
      4 a recv 2
      5 a recv 1
      6 a recv 0
      7 a recv 1
      """,
  )

  expect found[5..] == [
    :resized(3, 1),
    :duplicate(2),
    :recv_beyond_window(1),
    :passed_on(0, "p"),
    :passed_on(1, "q"),
    :passed_on(2, "r"),
  ]
}

test "a window line starts from the size that a closing window has reached" {
  records =
    "{"0 a send x\n".repeat(4)}1 a window 1\n2 a recv 0\n3 a ack 0\n4 a send y\n5 a window 4"
  expect events_of("window=4 timeout=100", records).last_items(3)
    == [:queued(4, "y"), :resized(3, 4), :sent(4, "y")]
}

// A plain model of a live link on a noisy line. It goes a millisecond at a time, knows frames only
// by their 8-bit numbers, and writes both a capture and a log of what really happened.
type LiveLink {
  window: Int,  // the last size that it was given
  timeout: Int,
  next_number: Int,
  expected_number: Int,
  waiting: Deque<Text> = Deque(),
  unacknowledged: Deque<(Int, Text)> = Deque(),
  timer: Int = 0,
  on_the_line: Deque<(Int, Text)> = Deque(),
  early: Map<Int, Text> = Map(),
  last_passed: Int? = none,
  now: Int = 0,
  records: Text = "",
  log: List<Text> = [],
}

fn LiveLink.size(self) -> Int { max(@window, @unacknowledged.size) }

fn LiveLink.tick(edit self) {
  @now += 1
  if @unacknowledged.is_empty() { return }
  @timer += 1
  if @timer < @timeout { return }
  @timer = 0
  @log.push("{@now} resent {@unacknowledged.map(((number, _)) => number)}")
  for frame in @unacknowledged { @on_the_line.push_back(frame) }
  while @on_the_line.size > @size() { @on_the_line.pop_back() }
}

fn LiveLink.fill_window(edit self) {
  while @unacknowledged.size < @window and @waiting.pop_front() is some(payload) {
    @log.push("{@now} sent {@next_number} {payload}")
    @unacknowledged.push_back((@next_number, payload))
    @on_the_line.push_back((@next_number, payload))
    @next_number = (@next_number + 1) % 256
  }
}

fn LiveLink.send(edit self, payload: Str) {
  @records.add("{@now} a send {payload}\n")
  @waiting.push_back(payload)
  @fill_window()
}

fn LiveLink.resize(edit self, window: Int) {
  @records.add("{@now} a window {window}\n")
  @log.push("{@now} resized from {@size()} to {window}")
  @window = window
  @fill_window()
}

fn LiveLink.carry_frame(edit self, is_lost: Bool) {
  (number, payload) = @on_the_line.pop_front() else return
  if is_lost { return }
  @records.add("{@now} a recv {number}\n")
  if (number - @expected_number).floor_mod(256) < @size() { @early[number] = payload }
  while @early.swap_remove(@expected_number) is some(next) {
    @log.push("{@now} passed {@expected_number} {next}")
    @last_passed = @expected_number
    @expected_number = (@expected_number + 1) % 256
  }
}

fn LiveLink.carry_ack(edit self) {
  number = @last_passed else return
  @records.add("{@now} a ack {number}\n")
  if not @unacknowledged.any(((each, _)) => each == number) { return }
  while @unacknowledged.pop_front()?.0 != number {}
  @timer = 0
  @log.push("{@now} released through {number}, leaving {@unacknowledged.size}")
  @fill_window()
}

fn LiveLink.garble_ack(edit self, ahead: Int) {
  number = (@next_number + ahead) % 256
  @records.add("{@now} a ack {number}\n")
  @log.push("{@now} nonsense {number}")
}

// Words a replay's steps as the model does.
fn as_log(found: [Step], first: Int, timeout: Int) -> List<Text> {
  var log = List<Text>()
  for Step { at, event, after, .. } in found {
    match event {
      :sent(frame, payload) => log.push("{at} sent {(first + frame) % 256} {payload}")
      :passed_on(frame, payload) => log.push("{at} passed {(first + frame) % 256} {payload}")
      :acknowledged(frame) => log.push(
        "{at} released through {(first + frame) % 256}, leaving {after.sent - after.released}"
      )
      :timed_out(run) => for i in 0..run.count {
        numbers =
          List.filled_by(after.sent - after.released, n => (first + after.released + n) % 256)
        log.push("{at + i * timeout} resent {numbers}")
      }
      :ack_unsent(number) => log.push("{at} nonsense {number}")
      :resized(from, to) => log.push("{at} resized from {from} to {to}")
      :queued(_, _) | :held(_) | :duplicate(_) | :repeated_ack(_) => {}
      else => log.push("{at} false alarm")
    }
  }

  log
}

test "a replay agrees with a live link on a noisy line, over several wraps" {
  (window, timeout, first) = (each(1, 2, 7, 64, 127), each(3, 40), each(0, 251))
  is_resized = each(false, true)
  var rng = random.new(each(1, 2))
  var live = LiveLink { window, timeout, next_number: first, expected_number: first }
  for i in 0..600 {
    live.send("reading {i}")
    if is_resized and rng.below(15) == 0 { live.resize([1, 2, 7, 64, 100, 127][rng.below(6)]) }

    // Some stretches only send, which fills even the largest window.
    if i % 300 >= 150 { continue }
    for _ in 0..rng.below(24) {
      match rng.below(12) {
        0..=3 => live.tick()
        4..=8 => live.carry_frame(is_lost: rng.below(5) == 0)
        9..=10 => live.carry_ack()
        else => live.garble_ack(rng.below(128))
      }
    }
  }

  while not live.unacknowledged.is_empty() {
    live.tick()
    live.carry_frame(is_lost: false)
    live.carry_ack()
  }

  found = steps_of("window={window} timeout={timeout} first={first}", live.records)
  expect as_log(found, first, timeout) == live.log
  expect found.last()?.after == Progress { offered: 600, sent: 600, released: 600, passed: 600 }
}

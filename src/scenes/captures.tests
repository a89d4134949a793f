// The captures that scenes on several subjects share.

pub const sample = """
  link zone-1 window=2 timeout=100 first=255
  link flue window=1 timeout=500
  0 zone-1 send 1021 °C
  10 zone-1 send <b>1024</b>
  20 zone-1 send =1+1
  30 zone-1 recv 0
  110 zone-1 recv 255
  120 zone-1 ack 7
  130 zone-1 ack 0
  """

pub const kiln_3: Str = embed "../../samples/kiln-3.txt"

// This has 452 steps. Its last page has a timeout and an anomaly.
pub fn long_capture() -> Text {
  "link a window=1 timeout=5\n{"0 a send x\n".repeat(450)}7 a ack 9"
}

// Returns a capture whose link fills seven pages. Pages 1, 2, 5 and 7 begin with an anomaly, and
// 3, 4 and 6 with a timeout. Every other step is a frame whose payload is that step's number.
pub fn seven_pages() -> Text {
  var capture = "link a window=1 timeout=10\n", now = 0
  for step in 1..=1_400 {
    match step {
      1 | 201 | 801 | 1_201 => capture.add("{now} a ack 99\n")
      401 | 601 | 1_001 => now += 10
      else => capture.add("{now} a send <{step}>\n")
    }
  }

  capture
}

pub const every_fate = "link a window=2 timeout=100 first=255 / 0 a send p / 10 a send q / 20 a ack 255 / 30 a recv 0 / 40 a send r / 50 a recv 1 / 60 a ack 1 / 70 a send s / 80 a send t / 90 a send u / 95 a recv 4 / 380 a ack 1"

pub const slow_acks = "link b window=1 timeout=100 / 0 b send p / 10 b send q / 20 b recv 0 / 250 b ack 0 / 260 b recv 1 / 270 b ack 1 / 300 b send r / 310 b recv 2 / 320 b ack 2 / 400 b send s / 480 b recv 3 / 600 b ack 3 / 700 b send t"

// Link c has 1,000 frames, and only frame 300 never arrives.
pub fn one_lost() -> Text {
  var capture = "link c window=4 timeout=300\n"
  for i in 0..1_000 {
    capture.add("{1_000 * i} c send T={i}\n")
    if i != 300 { capture.add("{1_000 * i + 20} c recv {i % 256}\n") }
    capture.add("{1_000 * i + 40} c ack {i % 256}\n")
  }

  capture
}

// Frame 1's recv line is missing.
pub const missed_line = "link a window=4 timeout=100 / 0 a send p / 2 a recv 0 / 4 a ack 0 / 10 a send q / 14 a ack 1 / 20 a send r / 22 a recv 2 / 24 a ack 2"

// This declares link a, and is ready for its records.
pub const link_a = "link a window=2 timeout=100\n"

// Link a has 700 frames, which are offered a millisecond apart from time 0.
pub fn many_frames() -> Text { link_a + List.filled_by(700, at => "{at} a send\n").join("") }

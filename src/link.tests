import ./capture
import ./retransmitter { Timeouts }

// Replays link a, whose settings and records are given as in a capture.
fn steps_of(settings: Str, records: Str) -> List<Step> {
  parsed = capture.parse("link a {settings}\n{records}")
  replay(parsed.links.get("a") else panic("a is declared"), parsed.ends_at)
}

fn events_of(settings: Str, records: Str) -> List<Event> {
  steps_of(settings, records).map(each => copy each.event)
}

test "a lost frame is retransmitted and passed on in order, across the wrap" {
  expect events_of(
    "window=2 timeout=100 first=255",
    """
      0 a send p
      10 a send q
      20 a send r
      30 a recv 0
      110 a recv 255
      120 a recv 0
      130 a ack 0
      140 a ack 0
      """,
  )
    == [
      :sent(0, "p"),
      :sent(1, "q"),
      :queued(2, "r"),
      :held(1),
      :timed_out(Timeouts { count: 1, first_at: 100, last_at: 100 }),
      :passed_on(0, "p"),
      :passed_on(1, "q"),
      :duplicate(1),
      :acknowledged(1),
      :sent(2, "r"),
      :repeated_ack(1),
    ]
}

test "traffic for a frame that's still waiting is an anomaly, and moves nothing" {
  found = steps_of("window=1 timeout=100", "0 a send p\n0 a send q\n5 a ack 1\n6 a recv 1")
  after = Progress { offered: 2, sent: 1 }
  expect found[2..] == [
    Step { at: 5, line: 4, event: :ack_unsent(1), after },
    Step { at: 6, line: 5, event: :recv_unsent(1), after },
  ]
}

test "a frame that's released without arriving leaves a gap that no later frame fills" {
  var records = "0 a send lost\n0 a ack 0\n"
  for frame in 1..=256 {
    records.add("0 a send x\n0 a recv {frame % 256}\n0 a ack {frame % 256}\n")
  }

  found = events_of("window=2 timeout=100", records)
  expect found[1] == :ack_undelivered(0)
  expect found.has(:held(1)) and found.has(:recv_beyond_window(256))
  expect not found.any(event => event is :passed_on(_, _))
}

test "a timeout comes before a record with the same time" {
  found = events_of("window=1 timeout=100", "0 a send p\n1 a recv 0\n100 a ack 0")
  expect found[2..]
    == [:timed_out(Timeouts { count: 1, first_at: 100, last_at: 100 }), :acknowledged(0)]
}

test "a silent link times out until the capture ends, in one step" {
  end = retransmitter.max_millis
  found = events_of("window=1 timeout=1", "link b window=1 timeout=1\n0 a send p\n{end} b send q")
  expect found == [:sent(0, "p"), :timed_out(Timeouts { count: end, first_at: 1, last_at: end })]
}

expect steps_of("window=1 timeout=1", "").is_empty()

// Returns a retransmitter that was offered some frames at time 0, and has sent all that fit.
fn offered(count: Int, window: WindowSize, first: u8 = 0) -> Retransmitter {
  var sender = Retransmitter(Config { window, timeout: 100, first })
  for _ in 0..count {
    sender.offer()
    _ = sender.send_next(0)
  }

  sender
}

test "a frame waits until an acknowledgment makes room, even across the wrap" {
  var sender = offered(4, window: 3, first: 254)
  expect sender.sent == 3 and sender.send_next(1) is none
  expect sender.acknowledge(0, 5) == :released(2)
  expect sender.send_next(5) == 3
}

test "an acknowledgment of a frame that's waiting, or was never offered, releases nothing" {
  var sender = offered(4, window: 3)
  expect sender.acknowledge(each(3, 4, 130, 131, 255), 5) == :unsent
  expect sender.released == 0
}

test "an acknowledgment before any frame is of an unsent one" (number: u8) {
  var sender = offered(0, window: 3)
  expect sender.acknowledge(number, 0) == :unsent
}

test "a repeated acknowledgment is told from a stale one, behind the largest window" {
  var sender = offered(200, window: 127)
  expect sender.acknowledge(5, 1) == :released(5)
  expect sender.acknowledge(4, 1) == :stale(4)
  while sender.send_next(1) is not none {}
  expect sender.sent - sender.released == 127
  expect sender.acknowledge(5, 1) == :repeated(5)
}

test "the timer runs from the oldest frame, and only progress restarts it" {
  var sender = offered(1, window: 3)
  sender.offer()
  expect sender.send_next(60) == 1
  expect sender.run_timer(99) is none
  expect sender.run_timer(100) == Timeouts { count: 1, first_at: 100, last_at: 100 }

  expect sender.acknowledge(0, 150) == :released(0)
  expect sender.acknowledge(0, 240) == :repeated(0)
  expect sender.run_timer(470) == Timeouts { count: 3, first_at: 250, last_at: 450 }

  expect sender.acknowledge(1, 480) == :released(1)
  expect sender.run_timer(max_millis) is none
}

test "a wider window has room at once, and leaves the timer running" {
  var sender = offered(4, window: 1)
  sender.resize(3)
  expect sender.send_next(60) == 1 and sender.send_next(60) == 2 and sender.send_next(60) is none
  expect sender.run_timer(100) == Timeouts { count: 1, first_at: 100, last_at: 100 }
}

test "a window that holds more than its new size closes in, and sends nothing until it has room" {
  var sender = offered(9, window: 5)
  sender.resize(2)
  expect sender.size == 5 and sender.send_next(1) is none
  for (frame, size) in [(0, 4), (2, 2)] {
    expect sender.acknowledge(u8(frame), 2) == :released(frame)
    expect sender.size == size and sender.send_next(2) is none
  }

  expect sender.acknowledge(4, 3) == :released(4) and sender.size == 2
  expect sender.send_next(3) == 5 and sender.send_next(3) == 6 and sender.send_next(3) is none
}

test "a new size takes the place of one that the window hasn't reached" {
  var sender = offered(4, window: 4)
  sender.resize(1)
  sender.resize(3)
  expect sender.acknowledge(3, 1) == :released(3) and sender.size == 3
}

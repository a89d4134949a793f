// The supervisor's end of a link. It holds frames that arrive early, and passes them on in order.
import ./retransmitter { WindowSize }

// Frames before `passed` have been passed on, and `held` has those that are waiting their turn.
pub type Receiver {
  pub readonly size: WindowSize,         // of the window
  pub readonly widest_size: WindowSize,  // that the window has ever been
  pub readonly passed: Size = 0,
  pub readonly held: Set<Size> = Set(),
}
  claim @size <= @widest_size
  // A frame that was passed on is never held again.
  claim every frame in @held { @passed <= frame < @passed + @widest_size }

pub fn Receiver.new(size: WindowSize) -> Receiver { Receiver { size, widest_size: size } }

// Frames that are held beyond a smaller window are kept, since they may never be sent again.
pub fn Receiver.resize(edit self, size: WindowSize) {
  @size = size
  @widest_size = max(@widest_size, size)
}

pub type Arrival = accepted | duplicate | beyond_window

pub fn Receiver.receive(edit self, frame: Size) -> Arrival {
  claim @passed == old @passed
  claim (result is :duplicate) == (frame < @passed or (old @held).has(frame))
  claim (result is :beyond_window) == (frame >= @passed + @size and not (old @held).has(frame))
  claim every other: Size {
    @held.has(other) == ((old @held).has(other) or (other == frame and result is :accepted))
  }

  if frame < @passed or @held.has(frame) { return :duplicate }
  if frame - @passed >= @size { return :beyond_window }
  @held.add(frame)
  :accepted
}

// Passes on the next frame in order and returns it, if it has arrived.
pub fn Receiver.pass_next(edit self) -> Size? {
  claim (result is not none) == (old @held).has(old @passed)
  claim if result is some(frame) {
    frame == old @passed and @passed == frame + 1
  } else {
    @passed == old @passed
  }

  claim every other: Size {
    @held.has(other) == ((old @held).has(other) and result != other)
  }

  frame = @passed
  if not @held.has(frame) { return none }
  _ = @held.swap_remove(frame)
  @passed += 1
  frame
}

test "an early frame is held until the gap before it is filled" {
  var receiver = Receiver(3)
  expect receiver.receive(1) == :accepted and receiver.pass_next() is none
  expect receiver.receive(0) == :accepted
  expect receiver.pass_next() == 0 and receiver.pass_next() == 1 and receiver.pass_next() is none
}

test "a frame is accepted once, and only inside the window" {
  var receiver = Receiver(3)
  expect receiver.receive(3) == :beyond_window
  expect receiver.receive(0) == :accepted and receiver.receive(0) == :duplicate
  expect receiver.pass_next() == 0
  expect receiver.receive(0) == :duplicate and receiver.receive(3) == :accepted
}

test "a smaller window takes no new frame beyond it, but keeps those that it has" {
  var receiver = Receiver(3)
  expect receiver.receive(1) == :accepted
  receiver.resize(1)
  expect receiver.receive(2) == :beyond_window and receiver.receive(1) == :duplicate
  expect receiver.receive(0) == :accepted
  expect receiver.pass_next() == 0 and receiver.pass_next() == 1 and receiver.pass_next() is none
}

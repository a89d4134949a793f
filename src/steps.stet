// What a replay finds on a link, one step at a time.
import ./retransmitter { Millis, Timeouts }

// A frame is given by its count from 0, which doesn't wrap. One that was never sent has only a
// sequence number.
pub type Event =
  | queued(frame: Size, payload: Text)
  | sent(frame: Size, payload: Text)
  | timed_out(Timeouts)
  | held(frame: Size)
  | duplicate(frame: Size)
  | passed_on(frame: Size, payload: Text)
  | acknowledged(frame: Size)
  | repeated_ack(frame: Size)
  | ack_unsent(number: u8)
  | ack_stale(frame: Size)
  | ack_undelivered(frame: Size)
  | recv_unsent(number: u8)
  | recv_beyond_window(frame: Size)

// How many frames have got how far. The window holds the frames from `released` up to `sent`.
pub data Progress { offered: Size = 0, sent: Size = 0, released: Size = 0, passed: Size = 0 }

// `line` is the capture's line that led to the step, which a timeout doesn't have.
pub data Step { at: Millis, line: Size?, event: Event, after: Progress }

// Sequence numbers have 8 bits, and wrap from 255 to 0.

pub const half_space = 128

// Returns how many steps forward it takes to get from one number to the other.
pub fn distance(from: u8, to: u8) -> u8 {
  claim (from + result) % 256 == to

  to -% from
}

// Two numbers that are exactly half the space apart have no order, so neither precedes the other.
pub fn precedes(a: u8, b: u8) -> Bool { 0 < distance(a, b) < half_space }

// Returns the sequence number of a link's frame. Frames are counted from 0 and never wrap, and
// `first` is the sequence number of frame 0.
pub fn number_of(first: u8, frame: Size) -> u8 {
  claim result == (first + frame) % 256

  first +% u8.wrap(frame)
}

// The sequence numbers of two nearby frames compare as the frames do, wherever the wrap falls.
pub proof fn nearby_frames_are_ordered(first: u8, a: Size, b: Size) {
  require -128 < a - b < 128
  claim precedes(number_of(first, a), number_of(first, b)) == (a < b)
  claim (number_of(first, a) == number_of(first, b)) == (a == b)
}

pub proof fn order_never_goes_both_ways(a: u8, b: u8) {
  claim not (precedes(a, b) and precedes(b, a))
}

expect precedes(255, 0) and not precedes(0, 255)
expect precedes(200, 71) and not precedes(71, 200)
expect not precedes(0, 128) and not precedes(128, 0) and not precedes(7, 7)
expect distance(250, 3) == 9
expect number_of(254, 3) == 1

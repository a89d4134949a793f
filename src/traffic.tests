// Captures for the tests of frames and gaps.
import random
import ./frames { Frame }
import ./report { LinkReport }

pub fn frames_of(link: LinkReport) -> List<Frame> {
  var found = List<Frame>()
  frames.for_each(link.pages.size, page => link.pages[page - 1], frame => found.push(frame))
  found
}

// Returns the frames of link a, whose settings and records are given as in a capture.
pub fn frames_in(settings: Str, records: Str) -> List<Frame> {
  frames_of(report.of_capture("link a {settings}\n{records}")[0])
}

// Returns the replay of 600 frames on a noisy line. It limps along for `healthy` frames, and after
// that a frame may be acknowledged without arriving. If `is_resized`, its window's size wanders.
pub fn noisy_link(seed: u64, window: Int, healthy: Int, is_resized: Bool = false) -> LinkReport {
  var rng = random.new(seed), capture = "link a window={window} timeout=30 first=250\n"
  var now = 0, offered = 0, delivered = 0
  while offered < 600 {
    now += rng.below(3) * rng.below(12)
    if is_resized and rng.below(40) == 0 {
      capture.add("{now} a window {1 + rng.below(min(2 * window, 127))}\n")
    }

    match rng.below(10) {
      0..=3 => {
        capture.add("{now} a send T={offered}\n")
        offered += 1
      }
      4..=6 => if delivered < offered {
        if delivered < healthy or rng.below(20) > 0 {
          capture.add("{now} a recv {(250 + delivered) % 256}\n")
        }

        delivered += 1
        if delivered % window == 0 or rng.below(3) == 0 {
          capture.add("{now} a ack {(249 + delivered) % 256}\n")
        }
      }
      7 => capture.add("{now} a recv {(250 + delivered + rng.below(6)) % 256}\n")
      8 => capture.add("{now} a recv {rng.below(256)}\n")
      else => capture.add("{now} a ack {(245 + delivered + rng.below(7)) % 256}\n")
    }
  }

  report.of_capture(capture)[0]
}

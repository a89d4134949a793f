import ./traffic { frames_in, frames_of, noisy_link }

test "a frame's arrival is its first, even if that was dropped" {
  found = frames_in(
    "window=2 timeout=100",
    """
      0 a send p
      0 a send q
      1 a ack 1
      2 a send r
      3 a recv 2
      4 a recv 0
      5 a recv 2
      """,
  )

  expect found.map(frame => frame.fate()) == [:passed_on, :lost, :held]
  expect found[2].journey.arrived == Mark { step: 5, at: 3 }
}

test "a frame that's released before it arrives isn't retransmitted with later ones" {
  found = frames_in("window=2 timeout=10", "0 a send p\n0 a send q\n5 a ack 0\n40 a recv 0")
  expect found.map(frame => frame.journey.retransmissions) == [0, 3]
  expect found[0].fate() == :passed_on and found[0].delay() == 40
  expect not found[0].journey.was_resent_before_passing
}

test "a frame can still arrive when 255 more have been sent, wherever its page ends" {
  (later, fate) = each((255, Fate.passed_on), (256, Fate.lost))
  var records = "0 a send\n0 a ack 0\n"
  for frame in 1..=later { records.add("0 a send\n0 a ack {frame % 256}\n") }

  // These fill a page, after which the frames that are settled are given out.
  records.add("{"0 a ack {later % 256}\n".repeat(200)}7 a recv 0")
  found = frames_in("window=1 timeout=100", records)
  expect found.size == later + 1 and found[0].fate() == fate
}

// A slow model, which searches all of the steps for each thing that's said of a frame.
fn model_frame(number: Size, all: [Step]) -> Frame {
  offered = first_mark(all, step => step.after.offered > number) else panic("it was offered")
  passed = first_mark(all, step => step.after.passed > number)
  before_passing = if passed is some(mark) { all[..mark.step] } else { all }
  journey = Journey {
    sent: first_mark(all, step => step.after.sent > number),
    arrived: first_mark(all, step => {
      step.event.frame() == number
        and step.event is :held(_) | :passed_on(_, _) | :duplicate(_) | :recv_beyond_window(_)
    }),
    passed,
    released: first_mark(all, step => step.after.released > number),
    was_held: all.any(step => step.event == :held(number)),
    retransmissions: timeouts_in_window(number, all),
    was_resent_before_passing: timeouts_in_window(number, before_passing) > 0,
  }

  payload = all[offered.step - 1].event.payload() else panic("an offer has one")
  Frame { number, payload, offered, journey }
}

fn first_mark(all: [Step], is_wanted: fn(Step) -> Bool) -> Mark? {
  index = try all.find_where(is_wanted)
  Mark { step: index + 1, at: all[index].at }
}

fn timeouts_in_window(frame: Size, all: [Step]) -> Int {
  all.sum(step => if step.after.released <= frame < step.after.sent { step.timeouts() } else { 0 })
}

test "a noisy link's frames agree with its steps and its totals" {
  link = noisy_link(each(1, 2), each(1, 4, 127), each(0, 400), is_resized: each(false, true))
  all = link.pages.flat_map(page => page)
  found = frames_of(link)
  expect found == List.filled_by(600, number => model_frame(number, all))

  totals = link.summary
  expect found.count(frame => frame.fate() == :passed_on) == totals.final.passed
  expect found.count(frame => frame.fate() == :queued) == totals.final.waiting()
  expect found.sum(frame => frame.journey.retransmissions) == totals.retransmissions
}

test "the noisy links have every fate between them" {
  links = [noisy_link(1, 1, 0), noisy_link(1, 4, 0), noisy_link(1, 127, 0), noisy_link(1, 4, 400)]
  fates = links.flat_map(link => frames_of(link).map(frame => frame.fate()))
  expect Fate.all.filter(fate => not fates.has(fate)) == []
}

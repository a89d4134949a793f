import ./report { LinkReport }
import ./traffic { frames_of, noisy_link }

fn gaps_of(link: LinkReport, late: Millis) -> List<Gap> {
  var found = List<Gap>()
  for_each(late, link.pages.size, page => link.pages[page - 1], gap => found.push(gap))
  found
}

fn gaps_in(settings: Str, late: Millis, records: Str) -> List<Gap> {
  gaps_of(report.of_capture("link a {settings}\n{records}")[0], late)
}

test "a full window is the cause only if the wait was longer than the rest" {
  // Frame 1 waits 50 ms to be sent, and times out 30 ms after that.
  (passed_at, cause) = each((70, Cause.window_full), (99, :window_full), (100, :retransmitted))
  records = "0 a send\n0 a send\n1 a recv 0\n50 a ack 0\n{passed_at} a recv 1"
  expect gaps_in("window=1 timeout=30", 10, records).map(gap => gap.cause) == [cause]
}

test "a timeout at the time of an arrival comes before it" {
  (passed_at, cause) = each((29, Cause.slow_line), (30, :retransmitted))
  records = "0 a send\n{passed_at} a recv 0\n90 a ack 0"
  expect gaps_in("window=1 timeout=30", 10, records).map(gap => gap.cause) == [cause]
}

test "a late gap has its worst frame's delay, and doesn't join the missing one after it" {
  records = "0 a send\n10 a send\n20 a recv 0\n50 a send\n60 a recv 1\n70 a recv 2\n80 a send"
  found = gaps_in("window=9 timeout=500", 19, records)
  expect found.map(gap => (gap.kind, gap.first, gap.last, gap.to?.at, gap.worst_delay))
    == [(:late, 0, 2, 70, 50), (:missing, 3, 3, none, none)]
}

fn model_kind(frame: Frame, late: Millis) -> Kind? {
  passed = frame.journey.passed else return :missing
  if passed.at > frame.offered.at + late { :late } else { none }
}

test "a noisy link's gaps are its longest runs of late or missing frames" {
  link = noisy_link(each(1, 2), each(1, 4, 127), each(0, 400), is_resized: each(false, true))
  late = each(0, 30, 200)
  all = frames_of(link)
  runs = all
    .chunks_by(frame => model_kind(frame, late))
    .filter(run => { model_kind(run[0], late) is not none })

  found = gaps_of(link, late)
  expect found.size == runs.size
  for at, gap in found {
    (first, last) = (runs[at][0], runs[at][runs[at].size - 1])
    expect gap.kind == model_kind(first, late)
    expect (gap.first, gap.last) == (first.number, last.number)
    expect gap.from == first.offered and gap.to == last.journey.passed
    expect gap.worst_delay == runs[at].filter_map(frame => frame.delay()).max()
  }
}

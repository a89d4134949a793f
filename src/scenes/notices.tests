// The notice that a link's frames may be missing only because its capture missed a line.
import server/scenarios
import ../main { with_server }
import ./captures { missed_line }
import ./console { frame_rows, gap_rows, link_of, messages, page_at }

with scenarios

// Returns the notices that a view's page has above its table.
fn notices(address: Str) -> List<Text> { messages(page_at(address).cut_text("<table>").0) }

test "a frame that was released but never passed on is pointed out, however a view is narrowed" {
  with_server(() => {
    link = link_of("a", missed_line)
    for view in ["gaps", "frames", "gaps?to=5", "frames?to=5"] {
      expect notices("{link}/{view}") == [
        "Frame 1 (seq 1) was released at 14 ms but never passed on, so every later frame counts as missing, and later gaps are hidden. If the capture missed its recv line, add that line and upload it again.",
      ]
    }

    expect gap_rows(link, "to=5").is_empty() and frame_rows(link, "to=5").size == 1
    expect gap_rows(link) == ["missing|1|2|2|10|||lost"]
  })
}

test "a dropped frame that was released is pointed out too" {
  with_server(() => {
    link = link_of(
      "b",
      "link b window=1 timeout=100 first=255 / 0 b send p / 10 b ack 255 / 20 b send q / 30 b recv 0 / 40 b recv 255 / 50 b ack 0",
    )
    expect frame_rows(link)[1].ends_with("|dropped")
    for view in ["gaps", "frames"] {
      expect notices("{link}/{view}").map(notice => copy notice.cut_text(" but ").0)
        == ["Frame 1 (seq 0) was released at 50 ms"]
    }
  })
}

test "there's no notice if no frame is missing, or the first that is was never released" {
  with_server(() => {
    for capture in [
      missed_line.replace("10 a send q", "10 a send q / 12 a recv 1"),
      "{missed_line} / 30 a recv 1",
      "link a window=4 timeout=100 / 0 a send p",
    ] {
      link = link_of("a", capture)
      expect notices("{link}/gaps").is_empty() and notices("{link}/frames").is_empty()
    }
  })
}

fn notice_of(frame: Str, seq: Str, released: Str) -> Text {
  "Frame {frame} (seq {seq}) was released at {released} ms but never passed on, so every later frame counts as missing, and later gaps are hidden. If the capture missed its recv line, add that line and upload it again."
}

type FrameCount = Int where 0 <= it <= 280

test "whichever recv line a healthy link's capture misses, every page names that frame" (
  first: u8,
  before: FrameCount,
  after: FrameCount,
) {
  var capture = "link a window=4 timeout=100 first={first}\n"
  for i in 0..=before + after {
    capture.add("{10 * i} a send\n")
    if i != before { capture.add("{10 * i + 2} a recv {(first + i) % 256}\n") }
    capture.add("{10 * i + 4} a ack {(first + i) % 256}\n")
  }

  notice = notice_of("{before}", "{(first + before) % 256}", "{10 * before + 4}")
  last_page = (before + after) / 200 + 1
  with_server(() => {
    link = link_of("a", capture)
    for view in ["gaps?late=0", "gaps?to=0", "frames?page={last_page}", "frames?from=9999"] {
      expect notices("{link}/{view}") == [notice]
    }
  })
}

type Seq = Int where 0 <= it <= 2
type SmallWindow = Int where 1 <= it <= 3
type Line = send | recv(Seq) | ack(Seq) | window(SmallWindow) | noise(steps: u8)

test "for any traffic, the notice is that of the first missing frame's row, if it was released" (
  lines: [Line; 10],
) {
  var capture = "link a window=2 timeout=3\n0 a send\n"
  for at, line in lines {
    capture.add(match line {
      :send => "{at} a send\n"
      :recv(seq) => "{at} a recv {seq}\n"
      :ack(seq) => "{at} a ack {seq}\n"
      :window(size) => "{at} a window {size}\n"
      :noise(steps) => "{at} a ack 99\n".repeat(steps)
    })
  }

  with_server(() => {
    link = link_of("a", capture)
    missing = frame_rows(link).first_where(row => not row.ends_with("|passed on")) else ""
    expected: List<Text> = match missing.split('|').list() {
      [frame, seq, _, _, _, _, _, released, ..] if released != "" => [
        notice_of(frame, seq, released),
      ]
      else => []
    }

    expect notices("{link}/frames") == expected and notices("{link}/gaps") == expected
  })
}

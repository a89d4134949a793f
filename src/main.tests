// These tests run the real server on a simulated network, disk and clock.
import server/rules
import server/scenarios { anonymous, power_loss, start }
import ./report
import ./scenes/captures { every_fate, kiln_3, missed_line, one_lost, sample, slow_acks }
import ./scenes/console {
  between, form_values, frame_rows, gap_rows, link_of, linked_steps, messages, page_at, replay_of,
  sheet_rows, table_headings, table_rows, target, views,
}

with scenarios

pub fn with_server(scenario: fn()) { scenarios.run(main, scenario) }

pub fn with_quota(quota: attachments.Options, scenario: fn()) {
  scenarios.run(() => {
    serve(quota)
    0
  }, scenario)
}

test "the sample's frames have their times, delays and fates" {
  with_server(() => {
    zone = link_of("zone-1", kiln_3)
    expect frame_rows(zone) == [
      "0|253|T=1021|0|0|20|20|40|20|0|passed on",
      "1|254|T=1024|100|100|420|420|440|320|1|passed on",
      "2|255|T=1026|150|150|170|420|440|270|1|passed on",
      "3|0|T=1029|200|200|220|420|440|220|1|passed on",
      "4|1|T=1031|250|250|270|420|440|170|1|passed on",
      "5|2|T=1033|300|440|460|460|780|160|1|passed on",
    ]
    expect frame_rows(zone, "from=300&to=300") == ["5|2|T=1033|300|440|460|460|780|160|1|passed on"]
    expect frame_rows(zone, "from=301").is_empty() and frame_rows(zone, "from=&to=99").size == 1
    expect frame_rows(link_of("flue", kiln_3)) == [
      "0|0|O2=4.1|0|0|30|30|60|30|0|passed on",
      "1|1|O2=3.9|300|300|||360||0|lost",
      "2|2|O2=3.8|600|600|630||||0|held",
    ]
  })
}

test "a frame that isn't passed on has the first fate that fits" {
  with_server(() => {
    expect frame_rows(link_of("a", every_fate)) == [
      "0|255|p|0|0|||20||0|lost",
      "1|0|q|10|10|30||60||0|held",
      "2|1|r|40|40|50||60||0|dropped",
      "3|2|s|70|70|||||3|unanswered",
      "4|3|t|80|80|||||3|unanswered",
      "5|4|u|90||||||0|queued",
    ]
  })
}

test "a frame's retransmissions include those after it was passed on" {
  with_server(() => {
    expect frame_rows(link_of("b", slow_acks))[3] == "3|3|s|400|400|480|480|600|80|2|passed on"
  })
}

test "frames that share a sequence number each have their own row" {
  with_server(() => {
    rows = frame_rows(link_of("c", one_lost()))
    expect rows.map(row => row.cut('|').0.to_int()) == List.filled_by(1_000, i => some(i))
    expect rows[300] == "300|44|T=300|300000|300000|||300040||0|lost"
    expect rows[556] == "556|44|T=556|556000|556000|556020||556040||0|dropped"
  })
}

test "a bad setting gets 400, and is named" {
  with_server(() => {
    link = link_of("zone-1", kiln_3)
    for view in views {
      for (query, message) in [
        ("from=-1", "The from setting must be a time from 0 to 999999999999999 ms."),
        ("from=1&to=<b>", "The to setting must be a time from 0 to 999999999999999 ms."),
        ("from=5&to=4", "The from setting can&#39;t be after the to setting."),
      ] {
        reply = anonymous().get("{link}/{view}?{query}")
        expect reply.status() == 400
        expect messages(reply.body) == [message]
      }
    }
  })
}

test "an unknown replay or link has no views" {
  with_server(() => {
    address = replay_of("K1", kiln_3)
    for view in views {
      expect anonymous().get("{address}/links/zone/{view}").status() == 404
      expect anonymous().get("/replays/none/links/flue/{view}").status() == 404
    }
  })
}

test "a link's views are reached from its page and its replay's" {
  with_server(() => {
    address = replay_of("K1", kiln_3)
    zone = "{address}/links/zone-1"
    for page in [copy address, copy zone, "{zone}/frames", "{zone}/gaps"] {
      expect target(page, "Frames") == "{zone}/frames" and target(page, "Gaps") == "{zone}/gaps"
    }

    expect target("{zone}/frames", "Steps") == zone
    expect anonymous().get(address).contains("{address}/links/flue/frames")
  })
}

test "each of a frame's times leads to its step" {
  with_server(() => {
    expect linked_steps(link_of("zone-1", kiln_3), "frames", 5)
      == ["1:12 queued", "1:20 sent", "1:21 passed on", "1:21 passed on", "1:25 ack"]

    // Frame 66's steps are on both sides of a page break.
    link = link_of("c", one_lost())
    expect linked_steps(link, "frames", 66)
      == ["1:199 sent", "1:199 sent", "1:200 passed on", "1:200 passed on", "2:201 ack"]
    expect linked_steps(link, "frames?page=2", 100)
      == ["5:901 sent", "5:901 sent", "5:902 ack of undelivered frame"]
  })
}

fn fate_counts(address: Str) -> List<Text> {
  between(page_at(address), "<p>Over the whole link: ", ".</p>")
}

test "every page of frames counts the fates of the whole link" {
  with_server(() => {
    link = link_of("c", one_lost())
    for query in ["", "page=2", "page=3", "page=4", "page=5", "to=5", "from=2000000"] {
      expect fate_counts("{link}/frames?{query}")
        == ["300 passed on, 3 held, 696 dropped, 1 lost, 0 unanswered, 0 queued"]
    }

    expect fate_counts("{link_of("a", every_fate)}/frames")
      == ["0 passed on, 1 held, 1 dropped, 1 lost, 2 unanswered, 1 queued"]
    for page in [6, 0, -1, Int.max_value(), Int.min_value()] {
      expect anonymous().get("{link}/frames?page={page}").status() == 404
    }
  })
}

test "the frames' form, paging and download keep their settings" {
  with_server(() => {
    link = link_of("c", one_lost())
    span = "from=100000&to=349000"
    (first, second) = ("{link}/frames?{span}&page=1", "{link}/frames?{span}&page=2")
    labels = ["First", "Previous", "Next", "Last"]
    expect labels.map(label => target(first, label)) == [none, none, some(second), some(second)]
    expect labels.map(label => target(second, label)) == [some(first), some(first), none, none]
    expect table_rows(second) == frame_rows(link)[300..350]
    expect anonymous().get("{link}/frames?{span}&page=3").status() == 404

    expect target(second, "Download the frames (CSV)") == "{link}/frames.csv?{span}"
    expect page_at(second).contains("<form action=\"{link}/frames\">")
    expect form_values(second) == ["from=100000", "to=349000"]
    expect form_values("{link}/frames") == ["from=", "to="]
  })
}

test "a frame's payload is escaped, and its cells are under their own headings" {
  with_server(() => {
    address = "{link_of("zone-1", sample)}/frames"
    expect table_headings(address)
      == "Frame|Seq|Payload|Offered (ms)|Sent (ms)|Arrived (ms)|Passed on (ms)|Released (ms)|Delay (ms)|Retransmissions|Fate"
    expect between(page_at(address), "<td><code>", "</code></td>")
      == ["1021 °C", "&lt;b&gt;1024&lt;/b&gt;", "=1+1"]
    expect table_rows(address)[..2] == [
      "0|255|1021 °C|0|0|110|110|130|110|1|passed on",
      "1|0|&lt;b&gt;1024&lt;/b&gt;|10|10|30|110|130|100|1|passed on",
    ]
  })
}

test "a link with no traffic has nothing to show" {
  with_server(() => {
    link = link_of("flue", sample)
    expect frame_rows(link).is_empty() and gap_rows(link).is_empty()
    expect anonymous().get("{link}/{each("frames", "gaps")}?page=2").status() == 404
  })
}

test "a frame is late if its delay is over the setting, or else the link's timeout" {
  with_server(() => {
    zone = link_of("zone-1", kiln_3)
    for query in ["", "late=319", "late=&from=&to="] {
      expect gap_rows(zone, query) == ["late|1|1|1|100|420|320|retransmitted"]
    }

    expect gap_rows(zone, "late=320").is_empty()
    expect gap_rows(zone, "late=150") == ["late|1|5|5|100|460|320|retransmitted"]
    expect linked_steps(zone, "gaps", 0) == ["1:4 sent", "1:14 passed on"]
    expect linked_steps(zone, "gaps?late=150", 0) == ["1:4 sent", "1:21 passed on"]

    flue = link_of("flue", kiln_3)
    expect gap_rows(flue) == ["missing|1|2|2|300|||lost"]
    expect gap_rows(flue, "late=20") == ["late|0|0|1|0|30|30|slow line", "missing|1|2|2|300|||lost"]

    for view in ["gaps", "gaps.csv"] {
      reply = anonymous().get("{zone}/{view}?late=x")
      expect reply.status() == 400 and reply.contains("The late setting must be a time")
    }
  })
}

test "a gap that overlaps the span is shown whole" {
  with_server(() => {
    zone = link_of("zone-1", kiln_3)
    for span in ["from=460", "to=100", "from=200&to=200"] {
      expect gap_rows(zone, "late=150&{span}") == ["late|1|5|5|100|460|320|retransmitted"]
    }

    for span in ["from=461", "to=99"] { expect gap_rows(zone, "late=150&{span}").is_empty() }

    link = link_of("c", one_lost())
    for query in ["", "from=2000000", "late=&from=&to=", "to=300000"] {
      expect gap_rows(link, query) == ["missing|300|999|700|300000|||lost"]
    }

    expect gap_rows(link, "to=299999").is_empty()
    expect anonymous().get("{link}/gaps?page=2").status() == 404
  })
}

// Returns the causes that a page of gaps explains.
fn explained(address: Str) -> List<Text> {
  between(page_at(address), "<p><b>", "</p>").map(line => {
    expect line.contains("</b>: The gap&#39;s first frame ") and line.ends_with(".")
    copy line.cut('<').0
  })
}

test "each gap has its first frame's cause, which its page explains" {
  (capture, rows): (Str, List<Text>) = each(
    (every_fate, ["missing|0|5|6|0|||lost"]),
    (
      slow_acks,
      [
        "late|1|1|1|10|260|250|window full",
        "late|3|3|1|400|480|80|slow line",
        "missing|4|4|1|700|||unanswered",
      ],
    ),
    (
      "link a window=1 timeout=9 / 0 a send / 0 a send / 60 a recv 0",
      ["late|0|0|1|0|60|60|retransmitted", "missing|1|1|1|0|||queued"],
    ),
    (
      "link a window=1 timeout=9 / 0 a send / 1 a ack 0 / 2 a send / 3 a recv 1 / 4 a recv 0",
      ["missing|1|1|1|2|||dropped"],
    ),
  )

  with_server(() => {
    link = link_of(capture.words().list()[1], capture)
    expect gap_rows(link, "late=50") == rows
    expect explained("{link}/gaps?late=50") == rows.map(row => copy (row.cut_last('|').1 else ""))
  })
}

test "the gaps' form, paging and download keep their settings" {
  // Every other frame takes 20 ms, which makes 250 gaps, and one more never arrives.
  var capture = "link a window=1 timeout=50\n"
  for i in 0..500 {
    capture.add("{100 * i} a send\n{100 * i + 20 * (i % 2)} a recv {i % 256}\n")
    capture.add("{100 * i + 30} a ack {i % 256}\n")
  }

  with_server(() => {
    link = link_of("a", "{capture}50000 a send")
    expect gap_rows(link, "late=0").size == 251

    (first, second) = ("{link}/gaps?from=500&late=0", "{link}/gaps?from=500&late=0&page=2")
    expect target(first, "Next") == second and table_rows(second).size == 49
    expect table_rows(second)[0] == "late|405|405|1|40500|40520|20|slow line"
    expect target(second, "Download the gaps (CSV)") == "{link}/gaps.csv?from=500&late=0"
    expect form_values(second) == ["from=500", "to=", "late=0"]
    expect explained(first) == ["slow line"] and explained(second) == ["slow line", "unanswered"]
    expect table_headings(first)
      == "Kind|First frame|Last frame|Frames|From (ms)|To (ms)|Worst delay (ms)|Cause"

    // Exactly 200 rows take one page.
    expect gap_rows(link, "late=0&to=39900").size == 200
    expect anonymous().get("{link}/gaps?late=0&to=39900&page=2").status() == 404
  })
}

// Returns the rows of a link's events, without their details.
fn event_rows(link: Str) -> List<Text> {
  sheet_rows(link, :events).map(row => copy row.cut_last('|').0)
}

fn detail_of(link: Str, step: Int) -> Text {
  sheet_rows(link, :events)[step - 1].cut_last('|').1 else ""
}

const widened = "link a window=1 timeout=100 first=255 / 0 a send p / 10 a send q / 20 a send r / 25 a send s / 30 a window 3 / 40 a recv 255 / 50 a recv 0 / 60 a recv 1 / 110 a ack 1 / 120 a recv 2 / 130 a ack 2"

test "a wider window lets queued frames out at once, and doesn't restart the timer" {
  with_server(() => {
    link = link_of("a", widened)
    rows = event_rows(link)
    expect rows.size == 15
    expect [5, 6, 7, 11, 13].map(step => copy rows[step - 1]) == [
      "5|30|6|window size||||255|1|3|0|0|no",
      "6|30|6|sent|0|1|q|255 to 0|2|2|0|0|no",
      "7|30|6|sent|1|2|r|255 to 1|3|1|0|0|no",
      "11|100||timeout||||255 to 1|3|1|1|3|no",
      "13|110|10|sent|2|3|s|2|1|0|0|0|no",
    ]
    expect detail_of(link, 5) == "The size goes from 1 to 3."
    expect frame_rows(link)[1] == "1|0|q|10|30|50|50|110|40|1|passed on"
    expect linked_steps(link, "frames", 1)[1] == "1:6 sent"
  })
}

test "a smaller window keeps a frame queued, which makes a gap" {
  with_server(() => {
    link = link_of(
      "b",
      "link b window=4 timeout=100 / 0 b send p / 10 b recv 0 / 20 b ack 0 / 30 b window 1 / 40 b send q / 50 b send r / 60 b recv 1 / 90 b ack 1 / 95 b recv 2 / 99 b ack 2",
    )
    rows = event_rows(link)
    expect rows.size == 11
    expect [4, 6, 9].map(step => copy rows[step - 1]) == [
      "4|30|5|window size||||empty|0|0|0|0|no",
      "6|50|7|queued|2|2|r|1|1|1|0|0|no",
      "9|90|9|sent|2|2|r|2|1|0|0|0|no",
    ]
    expect gap_rows(link, "late=40") == ["late|2|2|1|50|95|45|window full"]
  })
}

test "the receiver's window gets the new size too" {
  with_server(() => {
    link = link_of(
      "c",
      "link c window=1 timeout=500 / 0 c send p / 10 c ack 0 / 20 c send q / 30 c recv 1 / 40 c window 2 / 50 c recv 1",
    )
    rows = event_rows(link)
    expect rows[3].starts_with("4|30|5|arrival beyond window|")
      and rows[5].starts_with("6|50|7|held|")
    expect frame_rows(link)[1] == "1|1|q|20|20|30||||0|held"
  })
}

const two_links = "link d window=2 timeout=100 / link e window=5 timeout=100 / 0 d send p / 200 d window 2 / 0 e send x / 450 d window 6"

test "a window line gets a step even if it changes nothing, and its time counts for every link" {
  with_server(() => {
    link = link_of("d", two_links)
    expect event_rows(link) == [
      "1|0|3|sent|0|0|p|0|1|0|0|0|no",
      "2|100||timeout||||0|1|0|2|2|no",
      "3|200|4|window size||||0|1|0|0|0|no",
      "4|300||timeout||||0|1|0|2|2|no",
      "5|450|6|window size||||0|1|0|0|0|no",
    ]
    expect detail_of(link, 3) == "The size goes from 2 to 2."
    expect event_rows(link_of("e", two_links))
      == ["1|0|5|sent|0|0|x|0|1|0|0|0|no", "2|100||timeout||||0|1|0|4|4|no"]
  })
}

// Returns the count of each step on a link's page, after checking that its meter agrees.
fn shown_counts(address: Str) -> List<Text> {
  between(page_at(address), "<meter ", "</td>").map(cell => {
    count = cell.cut_text("</meter> ").1 else panic("it has a count")
    [used, _, size] = count.words().list() else panic("it has three words")
    expect cell.starts_with("max=\"{size}\" value=\"{used}\">")
    copy count
  })
}

test "a step's count has the size at that step, and the summaries have the declared one" {
  with_server(() => {
    link = link_of("a", widened)
    expect shown_counts(link)[3..7] == ["1 of 1", "1 of 3", "2 of 3", "3 of 3"]
    expect table_rows(link)[4] == "5|30|6|window size|||255|1 of 3|3|The size goes from 1 to 3."
    expect anonymous().get(link).contains("Window size 1, timeout 100 ms.")
    expect table_rows(link.trim_suffix("/links/a"))[0].starts_with("a|1|")

    expect shown_counts(link_of("d", two_links))[3..] == ["1 of 2", "1 of 6"]
    expect shown_counts(link_of("e", two_links)) == ["1 of 5", "1 of 5"]
    expect shown_counts(link_of("zone-1", kiln_3))[0] == "1 of 4"
  })
}

test "a new size carries on to later pages, and outlasts a restart" {
  with_server(() => {
    link = link_of("f", "link f window=2 timeout=100 / 0 f window 127{" / 0 f send".repeat(250)}")
    rows = event_rows(link)
    expect rows.size == 251 and rows.count(row => row.contains("|sent|")) == 127

    shown = table_rows("{link}?page=2")
    expect shown[0] == "201|0|202|queued|199|199|0 to 126|127 of 127|73|The window is full."
    power_loss()
    start([])
    expect table_rows("{link}?page=2") == shown
  })
}

test "a window that holds more than its new size is shown closing in, and never overfull" {
  with_server(() => {
    link = link_of(
      "g",
      "link g window=4 timeout=100 / 0 g send p / 0 g send q / 0 g send r / 10 g window 1 / 20 g send s / 30 g recv 2 / 110 g recv 0 / 120 g ack 0 / 130 g recv 1 / 140 g ack 2",
    )
    expect table_rows(link)[2..] == [
      "3|0|4|sent|2|2|0 to 2|3 of 4|0|r",
      "4|10|5|window size|||0 to 2|3 of 3|0|The size goes from 4 to 1 as frames are released, and is 3 for now.",
      "5|20|6|queued|3|3|0 to 2|3 of 3|1|s The window is full.",
      "6|30|7|held|2|2|0 to 2|3 of 3|1|The receiver is waiting for frame 0 (seq 0).",
      "7|100||timeout|||0 to 2|3 of 3|1|Retransmitted seq 0 to 2.",
      "8|110|8|passed on|0|0|0 to 2|3 of 3|1|p",
      "9|120|9|ack|0|0|1 to 2|2 of 2|1|",
      "10|130|10|passed on|1|1|1 to 2|2 of 2|1|q",
      "11|130|10|passed on|2|2|1 to 2|2 of 2|1|r",
      "12|140|11|ack|2|2|empty|0 of 1|1|",
      "13|140|11|sent|3|3|3|1 of 1|0|s",
    ]
  })
}

// Returns the notices that a view's page has above its table.
fn notices(address: Str) -> List<Text> { messages(page_at(address).cut_text("<table>").0) }

test "a frame that was released but never passed on is pointed out, however a view is narrowed" {
  with_server(() => {
    link = link_of("a", missed_line)
    for view in ["gaps", "frames", "gaps?to=5", "frames?to=5"] {
      expect notices("{link}/{view}") == [
        "Frame 1 (seq 1) was released at 14 ms but never passed on, so every later frame counts as missing, and later gaps are hidden. If the capture missed its recv line, add that line and upload it again.",
      ]
    }

    expect gap_rows(link, "to=5").is_empty() and frame_rows(link, "to=5").size == 1
    expect gap_rows(link) == ["missing|1|2|2|10|||lost"]
  })
}

test "a dropped frame that was released is pointed out too" {
  with_server(() => {
    link = link_of(
      "b",
      "link b window=1 timeout=100 first=255 / 0 b send p / 10 b ack 255 / 20 b send q / 30 b recv 0 / 40 b recv 255 / 50 b ack 0",
    )
    expect frame_rows(link)[1].ends_with("|dropped")
    for view in ["gaps", "frames"] {
      expect notices("{link}/{view}").map(notice => copy notice.cut_text(" but ").0)
        == ["Frame 1 (seq 0) was released at 50 ms"]
    }
  })
}

test "there's no notice if no frame is missing, or the first that is was never released" {
  with_server(() => {
    for capture in [
      missed_line.replace("10 a send q", "10 a send q / 12 a recv 1"),
      "{missed_line} / 30 a recv 1",
      "link a window=4 timeout=100 / 0 a send p",
    ] {
      link = link_of("a", capture)
      expect notices("{link}/gaps").is_empty() and notices("{link}/frames").is_empty()
    }
  })
}

fn notice_of(frame: Str, seq: Str, released: Str) -> Text {
  "Frame {frame} (seq {seq}) was released at {released} ms but never passed on, so every later frame counts as missing, and later gaps are hidden. If the capture missed its recv line, add that line and upload it again."
}

type FrameCount = Int where 0 <= it <= 280

test "whichever recv line a healthy link's capture misses, every page names that frame" (
  first: u8,
  before: FrameCount,
  after: FrameCount,
) {
  var capture = "link a window=4 timeout=100 first={first}\n"
  for i in 0..=before + after {
    capture.add("{10 * i} a send\n")
    if i != before { capture.add("{10 * i + 2} a recv {(first + i) % 256}\n") }
    capture.add("{10 * i + 4} a ack {(first + i) % 256}\n")
  }

  notice = notice_of("{before}", "{(first + before) % 256}", "{10 * before + 4}")
  last_page = (before + after) / 200 + 1
  with_server(() => {
    link = link_of("a", capture)
    for view in ["gaps?late=0", "gaps?to=0", "frames?page={last_page}", "frames?from=9999"] {
      expect notices("{link}/{view}") == [notice]
    }
  })
}

type Seq = Int where 0 <= it <= 2
type SmallWindow = Int where 1 <= it <= 3
type Line = send | recv(Seq) | ack(Seq) | window(SmallWindow) | noise(steps: u8)

test "for any traffic, the notice is that of the first missing frame's row, if it was released" (
  lines: [Line; 10],
) {
  var capture = "link a window=2 timeout=3\n0 a send\n"
  for at, line in lines {
    capture.add(match line {
      :send => "{at} a send\n"
      :recv(seq) => "{at} a recv {seq}\n"
      :ack(seq) => "{at} a ack {seq}\n"
      :window(size) => "{at} a window {size}\n"
      :noise(steps) => "{at} a ack 99\n".repeat(steps)
    })
  }

  with_server(() => {
    link = link_of("a", capture)
    missing = frame_rows(link).first_where(row => not row.ends_with("|passed on")) else ""
    expected: List<Text> = match missing.split('|').list() {
      [frame, seq, _, _, _, _, _, released, ..] if released != "" => [
        notice_of(frame, seq, released),
      ]
      else => []
    }

    expect notices("{link}/frames") == expected and notices("{link}/gaps") == expected
  })
}

pub const cr_in_payload = "link a window=2 timeout=100\n0 a send p\rq"

// Saves that capture as earlier versions did.
fn save_with_cr() {
  reports = report.of_capture(cr_in_payload.replace("\r", " "))
  with saved_state.Store = saved_state_disk.open(database, saved_state.Options {}) {
    attachments.create_many(
      rules.no_caller(),
      "console",
      database.upload_folder(),
      [cr_in_payload.bytes],
      database,
      (state, tx, files) => {
        id = state.add_replay(edit tx, "K1", files[0], reports)
        _ = state.pages.update((id, "a", 1), steps => { steps[0].event = :sent(0, "p\rq") })
      },
    )
  }
}

// Runs a scene on a server whose only replay is of that capture, for kiln K1.
pub fn with_earlier_replay(scenario: fn()) {
  scenarios.run(
    () => {
      if Env.get("EARLIER") == "yes" { save_with_cr() } else { _ = main() }
      0
    },
    settings: ["EARLIER=yes"],
    () => {
      start(["EARLIER=no"])
      scenario()
    },
  )
}

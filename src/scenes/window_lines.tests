// What the views show of a link whose window's size changes.
import server/scenarios { anonymous, power_loss, start }
import ../main { with_server }
import ./captures { kiln_3 }
import ./console {
  between, frame_rows, gap_rows, link_of, linked_steps, page_at, sheet_rows, table_rows,
}

with scenarios

const widened = "link a window=1 timeout=100 first=255 / 0 a send p / 10 a send q / 20 a send r / 25 a send s / 30 a window 3 / 40 a recv 255 / 50 a recv 0 / 60 a recv 1 / 110 a ack 1 / 120 a recv 2 / 130 a ack 2"

const two_links = "link d window=2 timeout=100 / link e window=5 timeout=100 / 0 d send p / 200 d window 2 / 0 e send x / 450 d window 6"

// Returns the rows of a link's events, without their details.
fn event_rows(link: Str) -> List<Text> {
  sheet_rows(link, :events).map(row => copy row.cut_last('|').0)
}

fn detail_of(link: Str, step: Int) -> Text {
  sheet_rows(link, :events)[step - 1].cut_last('|').1 else ""
}

// Returns the count of each step on a link's page, after checking that its meter agrees.
fn shown_counts(address: Str) -> List<Text> {
  between(page_at(address), "<meter ", "</td>").map(cell => {
    count = cell.cut_text("</meter> ").1 else panic("it has a count")
    [used, _, size] = count.words().list() else panic("it has three words")
    expect cell.starts_with("max=\"{size}\" value=\"{used}\">")
    copy count
  })
}

test "a wider window lets queued frames out at once, and doesn't restart the timer" {
  with_server(() => {
    link = link_of("a", widened)
    rows = event_rows(link)
    expect rows.size == 15
    expect [5, 6, 7, 11, 13].map(step => copy rows[step - 1]) == [
      "5|30|6|window size||||255|1|3|0|0|no",
      "6|30|6|sent|0|1|q|255 to 0|2|2|0|0|no",
      "7|30|6|sent|1|2|r|255 to 1|3|1|0|0|no",
      "11|100||timeout||||255 to 1|3|1|1|3|no",
      "13|110|10|sent|2|3|s|2|1|0|0|0|no",
    ]
    expect detail_of(link, 5) == "The size goes from 1 to 3."
    expect frame_rows(link)[1] == "1|0|q|10|30|50|50|110|40|1|passed on"
    expect linked_steps(link, "frames", 1)[1] == "1:6 sent"
  })
}

test "a smaller window keeps a frame queued, which makes a gap" {
  with_server(() => {
    link = link_of(
      "b",
      "link b window=4 timeout=100 / 0 b send p / 10 b recv 0 / 20 b ack 0 / 30 b window 1 / 40 b send q / 50 b send r / 60 b recv 1 / 90 b ack 1 / 95 b recv 2 / 99 b ack 2",
    )
    rows = event_rows(link)
    expect rows.size == 11
    expect [4, 6, 9].map(step => copy rows[step - 1]) == [
      "4|30|5|window size||||empty|0|0|0|0|no",
      "6|50|7|queued|2|2|r|1|1|1|0|0|no",
      "9|90|9|sent|2|2|r|2|1|0|0|0|no",
    ]
    expect gap_rows(link, "late=40") == ["late|2|2|1|50|95|45|window full"]
  })
}

test "the receiver's window gets the new size too" {
  with_server(() => {
    link = link_of(
      "c",
      "link c window=1 timeout=500 / 0 c send p / 10 c ack 0 / 20 c send q / 30 c recv 1 / 40 c window 2 / 50 c recv 1",
    )
    rows = event_rows(link)
    expect rows[3].starts_with("4|30|5|arrival beyond window|")
      and rows[5].starts_with("6|50|7|held|")
    expect frame_rows(link)[1] == "1|1|q|20|20|30||||0|held"
  })
}

test "a window line gets a step even if it changes nothing, and its time counts for every link" {
  with_server(() => {
    link = link_of("d", two_links)
    expect event_rows(link) == [
      "1|0|3|sent|0|0|p|0|1|0|0|0|no",
      "2|100||timeout||||0|1|0|2|2|no",
      "3|200|4|window size||||0|1|0|0|0|no",
      "4|300||timeout||||0|1|0|2|2|no",
      "5|450|6|window size||||0|1|0|0|0|no",
    ]
    expect detail_of(link, 3) == "The size goes from 2 to 2."
    expect event_rows(link_of("e", two_links))
      == ["1|0|5|sent|0|0|x|0|1|0|0|0|no", "2|100||timeout||||0|1|0|4|4|no"]
  })
}

test "a step's count has the size at that step, and the summaries have the declared one" {
  with_server(() => {
    link = link_of("a", widened)
    expect shown_counts(link)[3..7] == ["1 of 1", "1 of 3", "2 of 3", "3 of 3"]
    expect table_rows(link)[4] == "5|30|6|window size|||255|1 of 3|3|The size goes from 1 to 3."
    expect anonymous().get(link).contains("Window size 1, timeout 100 ms.")
    expect table_rows(link.trim_suffix("/links/a"))[0].starts_with("a|1|")

    expect shown_counts(link_of("d", two_links))[3..] == ["1 of 2", "1 of 6"]
    expect shown_counts(link_of("e", two_links)) == ["1 of 5", "1 of 5"]
    expect shown_counts(link_of("zone-1", kiln_3))[0] == "1 of 4"
  })
}

test "a new size carries on to later pages, and outlasts a restart" {
  with_server(() => {
    link = link_of("f", "link f window=2 timeout=100 / 0 f window 127{" / 0 f send".repeat(250)}")
    rows = event_rows(link)
    expect rows.size == 251 and rows.count(row => row.contains("|sent|")) == 127

    shown = table_rows("{link}?page=2")
    expect shown[0] == "201|0|202|queued|199|199|0 to 126|127 of 127|73|The window is full."
    power_loss()
    start([])
    expect table_rows("{link}?page=2") == shown
  })
}

test "a window that holds more than its new size is shown closing in, and never overfull" {
  with_server(() => {
    link = link_of(
      "g",
      "link g window=4 timeout=100 / 0 g send p / 0 g send q / 0 g send r / 10 g window 1 / 20 g send s / 30 g recv 2 / 110 g recv 0 / 120 g ack 0 / 130 g recv 1 / 140 g ack 2",
    )
    expect table_rows(link)[2..] == [
      "3|0|4|sent|2|2|0 to 2|3 of 4|0|r",
      "4|10|5|window size|||0 to 2|3 of 3|0|The size goes from 4 to 1 as frames are released, and is 3 for now.",
      "5|20|6|queued|3|3|0 to 2|3 of 3|1|s The window is full.",
      "6|30|7|held|2|2|0 to 2|3 of 3|1|The receiver is waiting for frame 0 (seq 0).",
      "7|100||timeout|||0 to 2|3 of 3|1|Retransmitted seq 0 to 2.",
      "8|110|8|passed on|0|0|0 to 2|3 of 3|1|p",
      "9|120|9|ack|0|0|1 to 2|2 of 2|1|",
      "10|130|10|passed on|1|1|1 to 2|2 of 2|1|q",
      "11|130|10|passed on|2|2|1 to 2|2 of 2|1|r",
      "12|140|11|ack|2|2|empty|0 of 1|1|",
      "13|140|11|sent|3|3|3|1 of 1|0|s",
    ]
  })
}

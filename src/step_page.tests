import csv
import ./event_sheet
import ./report

fn first_page(capture: Str) -> StepPage {
  link = report.of_capture(capture)[0]
  StepPage {
    address: LinkAddress { replay_id: "r", name: "a" },
    link: link.summary,
    page: 1,
    steps: link.pages[0],
  }
}

test "each kind of anomaly is marked and explained, and ordinary noise isn't marked" {
  page = first_page("""
    link a window=1 timeout=100 first=255
    0 a send
    0 a recv 255
    0 a recv 255
    0 a ack 255
    0 a ack 255
    0 a recv 0
    0 a ack 0
    0 a send
    0 a ack 0
    0 a ack 255
    0 a send
    350 a recv 1
    """)

  shown = page.steps.map(step => {
    mark = if step.event.is_anomaly() { "!" } else { "" }
    "{mark}{wording.name(step.event)}: {wording.detail(step, page.link.config)}"
  })

  expect shown == [
    "sent: ",
    "passed on: ",
    "duplicate: The receiver already had it.",
    "ack: ",
    "repeated ack: Nothing was released.",
    "!arrival of unsent frame: That frame hasn't been sent. It was dropped.",
    "!ack of unsent frame: That frame hasn't been sent. Nothing was released.",
    "sent: ",
    "!ack of undelivered frame: Released, though the receiver is still waiting for frame 1 (seq 0).",
    "!stale ack: A later frame was already acknowledged. Nothing was released.",
    "sent: ",
    "timeout: Retransmitted seq 1, 3 times, every 100 ms until 300 ms.",
    "!arrival beyond window: The receiver is still waiting for frame 1 (seq 0). It was dropped.",
  ]
  expect page.html().text().count(`class="anomaly"`) == 5
}

test "a timeout's row is marked, and each row's meter shows how full the window is" {
  html = first_page("link a window=3 timeout=10\n0 a send\n0 a send\n15 a ack 9").html().into_text()
  rows = html.split_text(`<tr id="step-`).list()[1..]
  expected = [("usual", 1), ("usual", 2), ("timeout", 2), ("anomaly", 2)]
  expect rows.size == expected.size
  for at, (class, used) in expected {
    expect rows[at].starts_with("{at + 1}\" class=\"{class}\"")
    expect rows[at].contains("<meter max=\"3\" value=\"{used}\">")
  }
}

type Nearby = Int where 0 <= it <= 9
type Happening = send | recv(Nearby) | ack(Nearby) | resize(Nearby) | pause(u16)

test "any traffic can be shown, with a row and a column for each step" (
  happenings: List<Happening>,
  window: Nearby,
) {
  var capture = "link a window={window + 1} timeout=50 first=254\n", now = 0
  for happening in happenings {
    match happening {
      :send => capture.add("{now} a send \"x\", <y>\n")
      :recv(n) => capture.add("{now} a recv {(253 + n) % 256}\n")
      :ack(n) => capture.add("{now} a ack {(253 + n) % 256}\n")
      :resize(n) => capture.add("{now} a window {n + 1}\n")
      :pause(ms) => now += ms
    }
  }

  page = first_page(capture)
  html = page.html().into_text()
  expect html.count(`<tr id="step-`) == page.steps.size
  expect html.count(`<a href="#step-`) == page.steps.size
  expect not html.contains("<y>") and not html.contains("='-")
  for meter in html.split_text(`<meter max="`).list()[1..] {
    [size, _, used, ..] = meter.split('"').list() else panic("it has a value")
    expect (used.to_int() else panic("it's a number")) <= (size.to_int() else panic("so is this"))
  }

  var sheet = csv.Writer.for_people(',')
  sheet.write_row(event_sheet.header)
  for index, step in page.steps {
    sheet.write_row(event_sheet.row(index + 1, step, page.link.config))
  }

  rows = csv.rows(sheet.take_text(), ',')
  expect rows.size == page.steps.size + 1 and rows.all(row => row.size == rows[0].size)
}

import ./report
import ./steps { Progress }

fn drawn(records: Str) -> Text {
  link = report.of_capture("link a window=2 timeout=100 first=255\n{records}")[0]
  figure(link.pages[0], 1, link.summary.config).into_text()
}

test "the window, a retransmission and an anomaly are drawn over their frames" {
  svg = drawn("0 a send p\n1 a send q\n150 a ack 9")
  expect svg.contains("<rect class='window' x='40.0' y='140.0' width='250.0' height='130.0'/>")
  expect svg.contains("<circle class='sent' cx='415.0' cy='75.0' r='5.0'/>")
  expect svg.contains("<rect class='resent' x='540.0' y='10.0' width='250.0' height='260.0'/>")
  full_column = "x='790.0' y='10.0' width='250.0' height='260.0'"
  expect svg.contains("<rect class='window' {full_column}/><rect class='alarm' {full_column}/>")
  expect svg.contains("y='209.0'>255</text>") and svg.contains("y='79.0'>0</text>")
}

test "a page on which nothing was sent is still drawn" {
  expect drawn("0 a ack 9")
    .contains("<rect class='alarm' x='40.0' y='10.0' width='1000.0' height='260.0'/>")
}

// Returns one attribute of each of the drawing's elements of a kind.
fn attributes(svg: Str, element: Str, name: Str) -> List<Text> {
  svg.split_text("<{element}").list()[1..].map(rest => {
    copy (rest.cut_text(" {name}='").1 else panic("it has no {name}")).cut('\'').0
  })
}

test "each kind of traffic has its own mark, on its own frame" {
  svg = drawn("0 a send\n0 a send\n0 a send\n0 a recv 255\n0 a ack 255\n0 a recv 255")

  // The queued frame has no mark until it's sent.
  expect attributes(svg, "circle", "class") == ["sent", "sent", "passed", "acked", "sent", "other"]
  expect attributes(svg, "circle", "cy") == ["226.7", "140.0", "226.7", "226.7", "53.3", "226.7"]
}

test "a later page starts from its oldest frame, which may be behind the window" {
  config = Config { window: 2, timeout: 100, first: 255 }
  after = Progress { offered: 304, sent: 304, released: 302, passed: 302 }
  shown = [
    Step { at: 7, line: 1, event: :sent(303, ""), after },
    Step { at: 9, line: 2, event: :ack_stale(300), after },
  ]

  svg = figure(shown, 2, config).into_text()
  expect svg.contains("<rect class='window' x='40.0' y='10.0' width='500.0' height='130.0'/>")
  expect attributes(svg, "circle", "cy") == ["42.5", "237.5"]
  expect svg.contains("y='241.5'>43</text>") and svg.contains("y='46.5'>46</text>")
  expect svg.contains("x='40.0' y='288'>7 ms<") and svg.contains("x='540.0' y='288'>9 ms<")
}

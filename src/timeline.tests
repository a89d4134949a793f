import ./report

fn drawn(records: Str) -> Text {
  link = report.of_capture("link a window=2 timeout=100 first=255\n{records}")[0]
  figure(link.pages[0], 1, link.summary.config).into_text()
}

test "the window, a retransmission and an anomaly are drawn over their frames" {
  svg = drawn("0 a send p\n1 a send q\n150 a ack 9")
  expect svg.contains("<rect class='window' x='40.0' y='140.0' width='250.0' height='130.0'/>")
  expect svg.contains("<circle class='sent' cx='415.0' cy='75.0' r='5.0'/>")
  expect svg.contains("<rect class='resent' x='540.0' y='10.0' width='250.0' height='260.0'/>")
  full_column = "x='790.0' y='10.0' width='250.0' height='260.0'"
  expect svg.contains("<rect class='window' {full_column}/><rect class='alarm' {full_column}/>")
  expect svg.contains("y='209.0'>255</text>") and svg.contains("y='79.0'>0</text>")
}

test "a page on which nothing was sent is still drawn" {
  expect drawn("0 a ack 9")
    .contains("<rect class='alarm' x='40.0' y='10.0' width='1000.0' height='260.0'/>")
}

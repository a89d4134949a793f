test "a summary counts each timeout, retransmitted frame and anomaly of its own link" {
  reports = of_capture("""
    link a window=2 timeout=100
    link idle window=1 timeout=1
    0 a send p
    0 a send q
    0 a send r
    250 a recv 0
    260 a ack 9
    """)

  expect reports[0].summary == LinkSummary {
    name: "a",
    config: Config { window: 2, timeout: 100, first: 0 },
    step_count: 6,
    final: Progress { offered: 3, sent: 2, released: 0, passed: 1 },
    timeouts: 2,
    retransmissions: 4,
    anomalies: 1,
    pages_with_timeouts: [1],
    pages_with_anomalies: [1],
  }

  expect reports[1].summary.timeouts == 0 and reports[1].summary.final == Progress {}
}

test "the pages have every step, in order" {
  count = each(0, 1, 199, 200, 201, 400, 401)
  report = of_capture("link a window=1 timeout=1\n{"0 a send\n".repeat(count)}")[0]
  expect report.pages.size == report.summary.page_count()
  expect report.pages.flat_map(page => page.map(step => Int(step.after.offered)))
    == List.filled_by(count, i => i + 1)
}

test "the page with an anomaly is noted" {
  (before, page) = each((199, 1), (200, 2))
  report = of_capture("link a window=1 timeout=1\n{"0 a send\n".repeat(before)}0 a ack 9")[0]
  expect report.summary.pages_with_anomalies == [page]
}

test "the most retransmissions that a link can have are counted exactly" {
  end = 999_999_999_999_999
  report = of_capture("link a window=127 timeout=1\n{"0 a send\n".repeat(127)}{end} a send")[0]
  expect report.summary.retransmissions == 127 * end
}

const kiln_3: [u8] = embed "../samples/kiln-3.txt"

test "the sample capture has the faults that its comments describe" {
  [zone, flue] =
    of_capture(kiln_3).map(report => copy report.summary) else panic("it has two links")

  expect zone.final == Progress { offered: 6, sent: 6, released: 6, passed: 6 }
  expect (zone.timeouts, zone.retransmissions, zone.anomalies) == (2, 5, 1)
  expect flue.final == Progress { offered: 3, sent: 3, released: 2, passed: 1 }
  expect (flue.timeouts, flue.retransmissions, flue.anomalies) == (0, 0, 1)
}

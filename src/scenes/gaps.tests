// A link's gaps.
import server/scenarios { anonymous }
import ../main { with_server }
import ./captures { every_fate, kiln_3, one_lost, slow_acks }
import ./console {
  between, form_values, gap_rows, link_of, linked_steps, messages, page_at, sheet_rows,
  table_headings, table_rows, target,
}

with scenarios

test "a frame is late if its delay is over the setting, or else the link's timeout" {
  with_server(() => {
    zone = link_of("zone-1", kiln_3)
    for query in ["", "late=319", "late=&from=&to="] {
      expect gap_rows(zone, query) == ["late|1|1|1|100|420|320|retransmitted"]
    }

    expect gap_rows(zone, "late=320").is_empty()
    expect gap_rows(zone, "late=150") == ["late|1|5|5|100|460|320|retransmitted"]
    expect linked_steps(zone, "gaps", 0) == ["1:4 sent", "1:14 passed on"]
    expect linked_steps(zone, "gaps?late=150", 0) == ["1:4 sent", "1:21 passed on"]

    flue = link_of("flue", kiln_3)
    expect gap_rows(flue) == ["missing|1|2|2|300|||lost"]
    expect gap_rows(flue, "late=20") == ["late|0|0|1|0|30|30|slow line", "missing|1|2|2|300|||lost"]

    for view in ["gaps", "gaps.csv"] {
      reply = anonymous().get("{zone}/{view}?late=x")
      expect reply.status() == 400 and reply.contains("The late setting must be a time")
    }
  })
}

test "a gap that overlaps the span is shown whole" {
  with_server(() => {
    zone = link_of("zone-1", kiln_3)
    for span in ["from=460", "to=100", "from=200&to=200"] {
      expect gap_rows(zone, "late=150&{span}") == ["late|1|5|5|100|460|320|retransmitted"]
    }

    for span in ["from=461", "to=99"] { expect gap_rows(zone, "late=150&{span}").is_empty() }

    link = link_of("c", one_lost())
    for query in ["", "from=2000000", "late=&from=&to=", "to=300000"] {
      expect gap_rows(link, query) == ["missing|300|999|700|300000|||lost"]
    }

    expect gap_rows(link, "to=299999").is_empty()
    expect anonymous().get("{link}/gaps?page=2").status() == 404
  })
}

// Returns the causes that a page of gaps explains.
fn explained(address: Str) -> List<Text> {
  between(page_at(address), "<p><b>", "</p>").map(line => {
    expect line.contains("</b>: The gap&#39;s first frame ") and line.ends_with(".")
    copy line.cut('<').0
  })
}

test "each gap has its first frame's cause, which its page explains" {
  (capture, rows): (Str, List<Text>) = each(
    (every_fate, ["missing|0|5|6|0|||lost"]),
    (
      slow_acks,
      [
        "late|1|1|1|10|260|250|window full",
        "late|3|3|1|400|480|80|slow line",
        "missing|4|4|1|700|||unanswered",
      ],
    ),
    (
      "link a window=1 timeout=9 / 0 a send / 0 a send / 60 a recv 0",
      ["late|0|0|1|0|60|60|retransmitted", "missing|1|1|1|0|||queued"],
    ),
    (
      "link a window=1 timeout=9 / 0 a send / 1 a ack 0 / 2 a send / 3 a recv 1 / 4 a recv 0",
      ["missing|1|1|1|2|||dropped"],
    ),
  )

  with_server(() => {
    link = link_of(capture.words().list()[1], capture)
    expect gap_rows(link, "late=50") == rows
    expect explained("{link}/gaps?late=50") == rows.map(row => copy (row.cut_last('|').1 else ""))
  })
}

test "a controller that restarts its numbering has gaps, with no anomaly and no notice" {
  with_server(() => {
    link = link_of(
      "a",
      "link a window=2 timeout=100 / 0 a send p / 10 a recv 0 / 20 a ack 0 / 1000 a send q / 1010 a recv 0 / 1020 a ack 0 / 2000 a send r / 2010 a recv 1 / 2020 a ack 1",
    )
    expect sheet_rows(link, :events).all(row => row.split('|').list()[12] == "no")
    expect messages(page_at("{link}/gaps")).is_empty()
    expect gap_rows(link)
      == ["late|1|1|1|1000|2010|1010|retransmitted", "missing|2|2|1|2000|||unanswered"]
  })
}

test "the gaps' form, paging and download keep their settings" {
  // Every other frame takes 20 ms, which makes 250 gaps, and one more never arrives.
  var capture = "link a window=1 timeout=50\n"
  for i in 0..500 {
    capture.add("{100 * i} a send\n{100 * i + 20 * (i % 2)} a recv {i % 256}\n")
    capture.add("{100 * i + 30} a ack {i % 256}\n")
  }

  with_server(() => {
    link = link_of("a", "{capture}50000 a send")
    expect gap_rows(link, "late=0").size == 251

    (first, second) = ("{link}/gaps?from=500&late=0", "{link}/gaps?from=500&late=0&page=2")
    expect target(first, "Next") == second and table_rows(second).size == 49
    expect table_rows(second)[0] == "late|405|405|1|40500|40520|20|slow line"
    expect target(second, "Download the gaps (CSV)") == "{link}/gaps.csv?from=500&late=0"
    expect form_values(second) == ["from=500", "to=", "late=0"]
    expect explained(first) == ["slow line"] and explained(second) == ["slow line", "unanswered"]
    expect table_headings(first)
      == "Kind|First frame|Last frame|Frames|From (ms)|To (ms)|Worst delay (ms)|Cause"

    // Exactly 200 rows take one page.
    expect gap_rows(link, "late=0&to=39900").size == 200
    expect anonymous().get("{link}/gaps?late=0&to=39900&page=2").status() == 404
  })
}

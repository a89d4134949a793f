// A link's frames.
import server/scenarios { anonymous }
import ../main { with_server }
import ./captures { every_fate, kiln_3, one_lost, sample, slow_acks }
import ./console {
  between, form_values, frame_rows, link_of, linked_steps, page_at, table_headings, table_rows,
  target,
}

with scenarios

test "the sample's frames have their times, delays and fates" {
  with_server(() => {
    zone = link_of("zone-1", kiln_3)
    expect frame_rows(zone) == [
      "0|253|T=1021|0|0|20|20|40|20|0|passed on",
      "1|254|T=1024|100|100|420|420|440|320|1|passed on",
      "2|255|T=1026|150|150|170|420|440|270|1|passed on",
      "3|0|T=1029|200|200|220|420|440|220|1|passed on",
      "4|1|T=1031|250|250|270|420|440|170|1|passed on",
      "5|2|T=1033|300|440|460|460|780|160|1|passed on",
    ]
    expect frame_rows(zone, "from=300&to=300") == ["5|2|T=1033|300|440|460|460|780|160|1|passed on"]
    expect frame_rows(zone, "from=301").is_empty() and frame_rows(zone, "from=&to=99").size == 1
    expect frame_rows(link_of("flue", kiln_3)) == [
      "0|0|O2=4.1|0|0|30|30|60|30|0|passed on",
      "1|1|O2=3.9|300|300|||360||0|lost",
      "2|2|O2=3.8|600|600|630||||0|held",
    ]
  })
}

test "a frame that isn't passed on has the first fate that fits" {
  with_server(() => {
    expect frame_rows(link_of("a", every_fate)) == [
      "0|255|p|0|0|||20||0|lost",
      "1|0|q|10|10|30||60||0|held",
      "2|1|r|40|40|50||60||0|dropped",
      "3|2|s|70|70|||||3|unanswered",
      "4|3|t|80|80|||||3|unanswered",
      "5|4|u|90||||||0|queued",
    ]
  })
}

test "a frame's retransmissions include those after it was passed on" {
  with_server(() => {
    expect frame_rows(link_of("b", slow_acks))[3] == "3|3|s|400|400|480|480|600|80|2|passed on"
  })
}

test "frames that share a sequence number each have their own row" {
  with_server(() => {
    rows = frame_rows(link_of("c", one_lost()))
    expect rows.map(row => row.cut('|').0.to_int()) == List.filled_by(1_000, i => some(i))
    expect rows[300] == "300|44|T=300|300000|300000|||300040||0|lost"
    expect rows[556] == "556|44|T=556|556000|556000|556020||556040||0|dropped"
  })
}

test "a frame's payload is escaped, and its cells are under their own headings" {
  with_server(() => {
    address = "{link_of("zone-1", sample)}/frames"
    expect table_headings(address)
      == "Frame|Seq|Payload|Offered (ms)|Sent (ms)|Arrived (ms)|Passed on (ms)|Released (ms)|Delay (ms)|Retransmissions|Fate"
    expect between(page_at(address), "<td><code>", "</code></td>")
      == ["1021 °C", "&lt;b&gt;1024&lt;/b&gt;", "=1+1"]
    expect table_rows(address)[..2] == [
      "0|255|1021 °C|0|0|110|110|130|110|1|passed on",
      "1|0|&lt;b&gt;1024&lt;/b&gt;|10|10|30|110|130|100|1|passed on",
    ]
  })
}

test "each of a frame's times leads to its step" {
  with_server(() => {
    expect linked_steps(link_of("zone-1", kiln_3), "frames", 5)
      == ["1:12 queued", "1:20 sent", "1:21 passed on", "1:21 passed on", "1:25 ack"]

    // Frame 66's steps are on both sides of a page break.
    link = link_of("c", one_lost())
    expect linked_steps(link, "frames", 66)
      == ["1:199 sent", "1:199 sent", "1:200 passed on", "1:200 passed on", "2:201 ack"]
    expect linked_steps(link, "frames?page=2", 100)
      == ["5:901 sent", "5:901 sent", "5:902 ack of undelivered frame"]
  })
}

fn fate_counts(address: Str) -> List<Text> {
  between(page_at(address), "<p>Over the whole link: ", ".</p>")
}

test "every page of frames counts the fates of the whole link" {
  with_server(() => {
    link = link_of("c", one_lost())
    for query in ["", "page=2", "page=3", "page=4", "page=5", "to=5", "from=2000000"] {
      expect fate_counts("{link}/frames?{query}")
        == ["300 passed on, 3 held, 696 dropped, 1 lost, 0 unanswered, 0 queued"]
    }

    expect fate_counts("{link_of("a", every_fate)}/frames")
      == ["0 passed on, 1 held, 1 dropped, 1 lost, 2 unanswered, 1 queued"]
    for page in [6, 0, -1, Int.max_value(), Int.min_value()] {
      expect anonymous().get("{link}/frames?page={page}").status() == 404
    }
  })
}

test "the frames' form, paging and download keep their settings" {
  with_server(() => {
    link = link_of("c", one_lost())
    span = "from=100000&to=349000"
    (first, second) = ("{link}/frames?{span}&page=1", "{link}/frames?{span}&page=2")
    labels = ["First", "Previous", "Next", "Last"]
    expect labels.map(label => target(first, label)) == [none, none, some(second), some(second)]
    expect labels.map(label => target(second, label)) == [some(first), some(first), none, none]
    expect table_rows(second) == frame_rows(link)[300..350]
    expect anonymous().get("{link}/frames?{span}&page=3").status() == 404

    expect target(second, "Download the frames (CSV)") == "{link}/frames.csv?{span}"
    expect page_at(second).contains("<form action=\"{link}/frames\">")
    expect form_values(second) == ["from=100000", "to=349000"]
    expect form_values("{link}/frames") == ["from=", "to="]
  })
}

// The pages of a link's steps.
import server/scenarios { anonymous }
import ../main { with_server }
import ./captures { long_capture, sample, seven_pages }
import ./console { between, page_at, replay_of, table_rows }

with scenarios

test "a link's page shows the window at each step, with timeouts and anomalies" {
  with_server(() => {
    address = replay_of("K1", sample)
    expect anonymous().get(address).contains("{address}/links/zone-1")
    expect table_rows("{address}/links/zone-1") == [
      "1|0|3|sent|255|0|255|1 of 2|0|1021 °C",
      "2|10|4|sent|0|1|255 to 0|2 of 2|0|&lt;b&gt;1024&lt;/b&gt;",
      "3|20|5|queued|1|2|255 to 0|2 of 2|1|=1+1 The window is full.",
      "4|30|6|held|0|1|255 to 0|2 of 2|1|The receiver is waiting for frame 0 (seq 255).",
      "5|100||timeout|||255 to 0|2 of 2|1|Retransmitted seq 255 to 0.",
      "6|110|7|passed on|255|0|255 to 0|2 of 2|1|1021 °C",
      "7|110|7|passed on|0|1|255 to 0|2 of 2|1|&lt;b&gt;1024&lt;/b&gt;",
      "8|120|8|ack of unsent frame|7||255 to 0|2 of 2|1|That frame hasn&#39;t been sent. Nothing was released.",
      "9|130|9|ack|0|1|empty|0 of 2|1|",
      "10|130|9|sent|1|2|1|1 of 2|0|=1+1",
    ]
    expect page_at("{address}/links/zone-1").contains(`id="step-8" class="anomaly"`)
    expect page_at("{address}/links/zone-1").count(`<a href="#step-`) == 10
    expect anonymous().get("{address}/links/flue").contains("no traffic on this link")
    for missing in ["zone", "zone-1?page=0", "zone-1?page=2"] {
      expect anonymous().get("{address}/links/{missing}").status() == 404
    }
  })
}

test "a long link's pages have every step, and lead to its anomalies and timeouts" {
  with_server(() => {
    address = "{replay_of("K1", long_capture())}/links/a"
    rows = [1, 2, 3].flat_map(page => table_rows("{address}?page={page}"))
    expect rows.map(row => row.cut('|').0.to_int()) == List.filled_by(452, i => some(i + 1))

    first = page_at(address)
    expect first.contains("?page=2'>Next") and not first.contains("Previous")
    expect first.contains("?page=3'>Later anomalies") and first.contains("?page=3'>Later timeouts")
    last = page_at("{address}?page=3")
    expect last.contains("?page=2'>Previous") and not last.contains("Next")
    expect not last.contains("Earlier") and not last.contains("Later")
  })
}

test "each page leads to the nearest anomalies and timeouts on either side of it" {
  with_server(() => {
    address = "{replay_of("K1", seven_pages())}/links/a"
    offered = List.filled_by(7, i => {
      body = page_at("{address}?page={i + 1}")
      [above, below] = between(body, "<nav><span>", "</nav>") else panic("there are two of them")
      expect above == below and above.starts_with("Page {i + 1} of 7<")
      between(above, "<a href='?page=", "</a>").map(link => link.replace("'>", " ")).join(", ")
    })

    expect offered == [
      "2 Next, 7 Last, 2 Later anomalies, 3 Later timeouts",
      "1 First, 1 Previous, 3 Next, 7 Last, 1 Earlier anomalies, 5 Later anomalies, 3 Later timeouts",
      "1 First, 2 Previous, 4 Next, 7 Last, 2 Earlier anomalies, 5 Later anomalies, 4 Later timeouts",
      "1 First, 3 Previous, 5 Next, 7 Last, 2 Earlier anomalies, 5 Later anomalies, 3 Earlier timeouts, 6 Later timeouts",
      "1 First, 4 Previous, 6 Next, 7 Last, 2 Earlier anomalies, 7 Later anomalies, 4 Earlier timeouts, 6 Later timeouts",
      "1 First, 5 Previous, 7 Next, 7 Last, 5 Earlier anomalies, 7 Later anomalies, 4 Earlier timeouts",
      "1 First, 6 Previous, 5 Earlier anomalies, 6 Earlier timeouts",
    ]
  })
}

test "on every page, each column of the timeline names its step and leads to its row" {
  with_server(() => {
    address = "{replay_of("K1", long_capture())}/links/a"
    for (page, first, count) in [(1, 1, 200), (2, 201, 200), (3, 401, 52)] {
      body = page_at("{address}?page={page}")
      numbers = List.filled_by(count, i => "{first + i}")
      expect between(body, `<tr id="step-`, `"`) == numbers
      expect between(body, `<a href="#step-`, `"`) == numbers

      rows = table_rows("{address}?page={page}").map(row => {
        cells = row.split('|').list()
        "{cells[0]}, {cells[1]} ms: {cells[3]}"
      })

      expect between(body, "<title>Step ", "</title>") == rows
    }
  })
}

// The list of replays, and a replay's own page.
import server/scenarios { anonymous }
import ../main { cr_in_payload, with_earlier_replay, with_server }
import ./captures { sample }
import ./console {
  Sheet, between, page_at, replay_of, spreadsheet, table_headings, table_rows, target, upload,
}

with scenarios

test "a new console has no captures" {
  with_server(() => {
    expect anonymous().get("/").contains("There are no captures here.")
  })
}

test "the list has the newest first, and leads on to older ones" {
  with_server(() => {
    addresses = List.filled_by(51, i => replay_of("K{i}", sample))
    newest = page_at("/")
    expect newest.contains(addresses[50]) and not newest.contains(addresses[0])
    older = newest.cut_text("<nav><a href='").1?.cut('\'').0 else panic("there's no link")
    expect anonymous().get(older).contains(addresses[0])
  })
}

test "each total is shown under its own name" {
  // No two of link a's totals are equal. It releases 2 frames, and has 4 waiting and 6 in its
  // window.
  capture = """
    link a window=6 timeout=100
    link b window=9 timeout=50
    {"0 a send\n".repeat(12)}
    0 a recv 0
    0 a recv 1
    0 a recv 2
    0 a ack 1
    {"750 a ack 99\n".repeat(5)}
    {"0 b recv 99\n".repeat(11)}
    """

  with_server(() => {
    address = replay_of("K1", capture)
    expect table_headings("/") == "Kiln|Uploaded|Links|Anomalies"
    expect table_rows("/")[0].starts_with("K1|2027-03-01 09:00:")
    expect table_rows("/")[0].ends_with(" UTC|2|16")
    expect table_headings(address)
      == "Link|Window size|Frames|Sent|Passed on|Timeouts|Retransmissions|Anomalies|Views"
    expect table_rows(address) == ["a|6|12|8|3|7|42|5|Frames Gaps", "b|9|0|0|0|0|0|11|Frames Gaps"]

    overview = between(page_at("{address}/links/a"), "<p>", "</p>")[0]
    expect overview.lines() == [
      "Window size 6, timeout 100 ms.",
      "The receiver passed on 3 of 12 frames,",
      "with 7 timeouts,",
      "42 retransmissions",
      "and 5 anomalies.",
    ]
  })
}

test "an unknown address gets a page that says so" {
  with_server(() => {
    reply = anonymous().get("/nowhere")
    expect reply.status() == 404 and reply.header("content-type").starts_with("text/html")
  })
}

test "a stored replay with a CR in a payload keeps its pages and spreadsheets" {
  with_earlier_replay(() => {
    address = target("/", "K1") else panic("it's listed")
    for page in ["", "/links/a", "/links/a/frames", "/links/a/gaps"] {
      expect anonymous().get("{address}{page}").status() == 200
    }

    rows = Sheet.all.flat_map(sheet => {
      spreadsheet("{address}/links/a", sheet).lines()[1..].map(row => row.replace("\r", "<CR>"))
    })

    expect rows == [
      `"1","0","2","sent","0","0","p<CR>q","0","1","0","0","0","no",""`,
      `"0","0","p<CR>q","0","0","","","","","0","unanswered"`,
      "missing,0,0,1,0,,,unanswered",
    ]
    expect anonymous().get("{address}/capture").body == cr_in_payload
    expect upload("K1", cr_in_payload).status() == 400
  })
}

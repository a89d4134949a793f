// What a link's spreadsheets have. Frames and gaps are also compared with theirs by `frame_rows`
// and `gap_rows`.
import codec
import sha256
import tasks
import server/scenarios { anonymous }
import ../main { with_server }
import ./captures { kiln_3, link_a, long_capture, sample, seven_pages }
import ./console {
  Sheet, between, link_of, page_at, replay_of, sheet_rows, spreadsheet, table_rows,
}

with scenarios

test "a link's events download as a spreadsheet, in which no payload is a formula" {
  with_server(() => {
    address = replay_of("K1", sample)
    expect anonymous().get("{address}/links/zone-1").contains("{address}/links/zone-1/events.csv")
    expect sheet_rows("{address}/links/zone-1", :events) == [
      "1|0|3|sent|255|0|1021 °C|255|1|0|0|0|no|",
      "2|10|4|sent|0|1|<b>1024</b>|255 to 0|2|0|0|0|no|",
      "3|20|5|queued|1|2|'=1+1|255 to 0|2|1|0|0|no|The window is full.",
      "4|30|6|held|0|1||255 to 0|2|1|0|0|no|The receiver is waiting for frame 0 (seq 255).",
      "5|100||timeout||||255 to 0|2|1|1|2|no|Retransmitted seq 255 to 0.",
      "6|110|7|passed on|255|0|1021 °C|255 to 0|2|1|0|0|no|",
      "7|110|7|passed on|0|1|<b>1024</b>|255 to 0|2|1|0|0|no|",
      "8|120|8|ack of unsent frame|7|||255 to 0|2|1|0|0|yes|That frame hasn't been sent. Nothing was released.",
      "9|130|9|ack|0|1||empty|0|1|0|0|no|",
      "10|130|9|sent|1|2|'=1+1|1|1|0|0|0|no|",
    ]
    expect sheet_rows("{address}/links/flue", :events).is_empty()
    expect anonymous().get("{address}/links/zone/events.csv").status() == 404
  })
}

test "a spreadsheet is a named download in UTF-8, with a run of timeouts counted in one row" {
  with_server(() => {
    capture = "link a window=3 timeout=10\n0 a send\n0 a send\n45 a recv 0"
    address = "{replay_of("K1", capture)}/links/a"
    expect sheet_rows(address, :events)[2].starts_with("3|10||timeout||||0 to 1|2|0|4|8|no|")
  })
}

test "the pages and the spreadsheet have each step's own event, across page breaks" {
  with_server(() => {
    address = "{replay_of("K1", seven_pages())}/links/a"
    on_pages = List.filled_by(7, i => table_rows("{address}?page={i + 1}")).flat_map(rows => rows)
    in_sheet = sheet_rows(address, :events)
    expect on_pages.size == 1_400 and in_sheet.size == 1_400
    for index, shown in on_pages {
      step = index + 1
      (on_page, in_row) = match step {
        1 | 201 | 801 | 1_201 => ("|ack of unsent frame|", "|ack of unsent frame|")
        401 | 601 | 1_001 => ("|timeout|", "|timeout|")
        else => ("|&lt;{step}&gt;", "|<{step}>|")
      }

      expect shown.starts_with("{step}|") and shown.contains(on_page)
      expect in_sheet[index].starts_with("{step}|") and in_sheet[index].contains(in_row)
    }
  })
}

test "engineers who download a long link at once each get every step of it, and no other's" {
  with_server(() => {
    address = replay_of("K1", "{long_capture()}\nlink ab window=1 timeout=9\n1 ab send y")
    for rows in tasks.map_index(6, _ => sheet_rows("{address}/links/a", :events)) {
      expect rows.map(row => row.cut('|').0.to_int()) == List.filled_by(452, i => some(i + 1))
    }
  })
}

test "a frame's payload is as safe to open as an event's" {
  (payload, cell) =
    each(("=1+1", "'=1+1"), ("a,-b", "a,'-b"), ("\"°C\"", "\"°C\""), ("0042", "0042"))
  with_server(() => {
    link = link_of("a", "link a window=1 timeout=9 / 0 a send {payload}")
    expect sheet_rows(link, :frames) == ["0|0|{cell}|0|0|||||0|unanswered"]
    expect sheet_rows(link, :events)[0].contains("|{cell}|")
  })
}

test "a formula inside a payload is guarded too, and the frames' page has it as it was written" {
  payloads = ["dT\t-x", `"-x"`, "'=x", "a;=b", "-12.5"]
  guarded: List<Text> = ["dT\t'-x", `"'-x"`, "''=x", "a;'=b", "-12.5"]
  with_server(() => {
    link = link_of("a", link_a + payloads.map(payload => "0 a send {payload}\n").join(""))
    expect sheet_rows(link, :events).map(row => copy row.split('|').list()[6]) == guarded
    expect sheet_rows(link, :frames).map(row => copy row.split('|').list()[2]) == guarded
    expect between(page_at("{link}/frames"), "<td><code>", "</code></td>")
      == ["dT\t-x", "&quot;-x&quot;", "&#39;=x", "a;=b", "-12.5"]
  })
}

test "the sample's spreadsheets are byte for byte what earlier versions gave" {
  (name, sheet, sum): (Str, Sheet, Str) = each(
    ("zone-1", :events, "ddeee06911cf5a7e88710cc057211b40c7cc4a3e92e1b4738435af0fef93b7c5"),
    ("zone-1", :frames, "71ef61d5de51417827558a2eac596ef55d2c39d361d1f6a58315683aa9635d2f"),
    ("zone-1", :gaps, "a8588dc77885be9f26bfef65dbdd54368e2002bfa9a582d0fc0dce39afe5711c"),
    ("flue", :events, "ac4648fe72728fb682f1b8d5bcabb3c608246447de856ac9baca9d0445242840"),
    ("flue", :frames, "df8cf38aa9fcf87fb668f5ddf725fde5509edcaf6a280f200202ce8c0357e1b4"),
    ("flue", :gaps, "1aec397a28dbab896a0dd53093f3ac6d89d275f2d33d149454b01e41e9e58e98"),
  )

  with_server(() => {
    expect codec.hex(sha256.sha256(spreadsheet(link_of(name, kiln_3), sheet))) == sum
  })
}

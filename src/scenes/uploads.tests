// Uploading a capture: what is accepted, what is refused, and what is kept.
import tasks
import server/scenarios { anonymous, power_loss, start }
import ../main { with_server }
import ./captures { link_a, missed_line, sample }
import ./console {
  Sheet, frame_rows, link_of, listed_count, messages, page_at, post_form, replay_of, sheet_rows,
  spreadsheet, upload,
}

with scenarios

test "a replay and its capture outlast a power failure" {
  with_server(() => {
    address = replay_of("Kiln <3>", sample)
    power_loss()
    start([])
    expect anonymous().get("/").contains(address)
    shown = page_at(address)
    expect shown.contains("<h1>Kiln &lt;3&gt;</h1>") and shown.contains("flue")
    expect shown.contains(
      "<td>2</td><td>3</td><td>3</td><td>2</td><td>1</td><td>2</td><td class='anomaly'>1</td>"
    )
    expect anonymous().get("{address}/capture").body == sample
    expect anonymous().get(each("/replays/none", "/replays/none/capture")).status() == 404
  })
}

test "a kiln's name may have 100 characters, without the blanks around it" {
  with_server(() => {
    name = "窯".repeat(100)
    address = replay_of(" {name} ", sample)
    expect page_at(address).contains("<h1>{name}</h1>")
    expect replay_of(name, sample) == address
    expect post_form([:file("capture", "capture.txt", "text/plain", sample.bytes)]).status() == 400
  })
}

test "a kiln's second capture gets a replay of its own, and leaves the first as it was" {
  with_server(() => {
    first = replay_of("K1", sample)
    sheet = sheet_rows("{first}/links/zone-1", :events)
    longer = "{sample}\n140 zone-1 ack 1"
    second = replay_of("K1", longer)
    expect sheet_rows("{first}/links/zone-1", :events) == sheet
    expect sheet_rows("{second}/links/zone-1", :events).size == sheet.size + 1
    expect anonymous().get("{first}/capture").body == sample
    expect anonymous().get("{second}/capture").body == longer
  })
}

test "two uploads of a capture at once share a replay, unless they're for different kilns" {
  with_server(() => {
    kilns = ["K1", "K1", "K2"]
    addresses = simulate(only: [], () => tasks.map_index(3, i => replay_of(kilns[i], sample)))
    expect addresses[0] == addresses[1] and addresses[0] != addresses[2]
    expect listed_count() == 2
  })
}

test "whatever fails, an upload that was answered is kept, and a retry saves it once" {
  with_server(() => {
    reply = simulate(() => upload("K1", sample))
    if reply.end is :status(303) {
      expect anonymous().get(reply.header("location")).status() == 200
    }

    address = replay_of("K1", sample)
    expect listed_count() == 1
    expect anonymous().get("{address}/capture").body == sample
    expect sheet_rows("{address}/links/zone-1", :events).size == 10
  })
}

test "a bad upload is explained, and nothing is saved" {
  with_server(() => {
    refused = upload("K1", "{sample}\n140 zone-1 ack 256")
    expect refused.status() == 400 and refused.contains("Line 10: a sequence number")
    for kiln in ["", " ", "k".repeat(101)] { expect upload(kiln, sample).status() == 400 }
    expect upload("K1", "").status() == 400
    expect post_form([:field("kiln", "K1")]).status() == 400
    expect listed_count() == 0
  })
}

test "a bad window line is named, and nothing is saved" {
  with_server(() => {
    for (line, why) in [
      ("20 a window", "the window must be from 1 to 127 frames"),
      ("20 a window 0", "the window must be from 1 to 127 frames"),
      ("20 a window 128", "the window must be from 1 to 127 frames"),
      ("20 a window 4 5", "the window must be from 1 to 127 frames"),
      ("20 a window=4", "the link's name must be followed by send, recv, ack or window"),
      ("5 a window 4", "its time is earlier than that of line 2"),
      ("20 z window 4", "its link isn't declared above it"),
    ] {
      refused = upload("K1", "link a window=2 timeout=100\n10 a send p\n{line}")
      expect refused.status() == 400 and refused.contains("Line 3: {why}.")
    }

    expect listed_count() == 0
  })
}

test "a line with a CR inside it is refused, and nothing is saved" {
  why = "it has a CR in it, and lines must end with LF or CR LF."
  with_server(() => {
    for line in ["0 a send p\r10 a recv 0\r20 a ack 0", "# note\r0 a send p", "0 a send p \r q"] {
      refused = upload("K1", "link a window=2 timeout=100\n{line}")
      expect refused.status() == 400 and refused.contains("Line 2: {why}")
    }

    refused = upload("K1", missed_line.replace(" / ", "\r"))
    expect refused.status() == 400 and refused.contains("Line 1: {why}")
    expect listed_count() == 0
  })
}

test "a CR at either end of a line changes no spreadsheet" {
  ending = each("\r\n", "\r\r\n", "\n\r")
  with_server(() => {
    with_crs = link_of("a", missed_line.replace(" / ", ending) + ending)
    plain = link_of("a", missed_line)
    for sheet in Sheet.all {
      expect spreadsheet(with_crs, sheet) == spreadsheet(plain, sheet)
    }
  })
}

test "a form feed at either end of a line is ignored" {
  with_server(() => {
    link = link_of("a", "{link_a}\u{c}0 a send p\u{c}")
    expect frame_rows(link) == ["0|0|p|0|0|||||0|unanswered"]
  })
}

test "a line that isn't UTF-8 is told that, even if it has a CR in it too" {
  capture = concat([link_a, "# 1000 ", [0xb0], "C\r0 a send p"])
  with_server(() => {
    refused = upload("K1", capture)
    expect refused.status() == 400
    expect messages(refused.body) == ["Line 2: it isn&#39;t UTF-8 text."]
  })
}

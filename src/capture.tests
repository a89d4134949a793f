const declaration = "link a window=4 timeout=100\n"

// Returns why a capture is refused.
fn refusal(contents: [u8]) -> Text {
  _ = parse(contents) catch e { return e.public_message() }
  "accepted"
}

test "each link gets its own settings and records" {
  capture = parse("""
    # Kiln 3
    link a window=4 timeout=100
    link b-2 first=255 timeout=1 window=127

    20 b-2 send cone 6,  1222 °C
    5 a send
    5 a recv 0
    9 a ack 255
    """)

  expect capture.links.keys() == ["a", "b-2"] and capture.ends_at == 20
  expect capture.links.get("a") == LinkTraffic {
    config: Config { window: 4, timeout: 100, first: 0 },
    records: [
      Record { line: 6, at: 5, traffic: :send("") },
      Record { line: 7, at: 5, traffic: :recv(0) },
      Record { line: 8, at: 9, traffic: :ack(255) },
    ],
  }

  expect capture.links.get("b-2") == LinkTraffic {
    config: Config { window: 127, timeout: 1, first: 255 },
    records: [Record { line: 5, at: 20, traffic: :send("cone 6,  1222 °C") }],
  }
}

test "a byte-order mark, CR LF and extra blanks change nothing" {
  expect parse("\u{feff}link  a\twindow=4 timeout=100\r\n 7\ta  send \t x \r\n")
    == parse("{declaration}7 a send x")
}

test "a bad declaration is refused, with its line" {
  (text, why) = each(
    ("link", "a link's name"),
    ("link b/c window=1 timeout=1", "a link's name"),
    ("link {"b".repeat(65)} window=1 timeout=1", "a link's name"),
    ("link a window=1 timeout=1", "this link is already declared"),
    ("link b timeout=1", "the link needs a window="),
    ("link b window=1", "the link needs a timeout="),
    ("link b window=0 timeout=1", "the window must be"),
    ("link b window=128 timeout=1", "the window must be"),
    ("link b window=1 timeout=0", "the timeout must be"),
    ("link b window=1 timeout=1 first=256", "a sequence number"),
    ("link b window=1 timeout=1 window=2", "a link's settings"),
    ("link b window=1 timeout=1 speed=9600", "a link's settings"),
  )

  expect refusal("{declaration}{text}").starts_with("Line 2: {why}")
}

test "a bad record is refused, with its line" {
  (text, why) = each(
    ("-1 a ack 0", "it must start with"),
    ("1000000000000000 a ack 0", "it must start with"),
    ("18446744073709551615 a ack 0", "it must start with"),
    ("5 b ack 0", "its link isn't declared"),
    ("4 a ack 0", "its time is earlier than that of line 2"),
    ("5 a nak 0", "the link's name must be followed"),
    ("5 a ack 256", "a sequence number"),
    ("5 a recv", "a sequence number"),
    ("5 a recv 1 2", "a sequence number"),
    ("5 a send {"x".repeat(1_025)}", "a payload may have"),
  )

  expect refusal("{declaration}5 a send {"x".repeat(1_024)}\n{text}").starts_with("Line 3: {why}")
}

expect refusal("# nothing\n") == "The capture declares no links."
expect refusal(concat([declaration, "1 a send ", [0xff]])) == "Line 2: it isn't UTF-8 text."

test "there's a limit on links" {
  var text = ""
  for i in 0..1_001 { text.add("link l{i} window=1 timeout=1\n") }
  expect refusal(text) == "Line 1001: a capture may have 1000 links at most."
}

test "any other line is read or refused" (line: List<u8>) {
  message = refusal(concat([declaration, each("", "link ", "1 a "), line]))
  expect message == "accepted" or message.starts_with("Line ")
}

type Which = Int where 0 <= it <= 2
type Written = send(number: u8) | recv(u8) | ack(u8) | window(WindowSize) | comment | pause(u32)

test "a capture reads back as it was written" (
  configs: [Config; 3],
  lines: List<(Which, Written)>,
) {
  // The names are the longest, the one that's a keyword, and one that could be a time.
  names = ["n".repeat(64), "link", "7"]
  var text = "", line = 0, clocks = [0; 3], written = Capture {}
  for at, config in configs {
    text.add(
      "link {names[at]} first={config.first} window={config.window} timeout={config.timeout}\n"
    )
    line += 1
    written.links[names[at]] = LinkTraffic { config }
  }

  for (which, what) in lines {
    (words, traffic): (Text, Traffic) = match what {
      :send(number) => ("send #{number} ack", :send("#{number} ack"))
      :recv(number) => ("recv {number}", :recv(number))
      :ack(number) => ("ack {number}", :ack(number))
      :window(size) => ("window {size}", :window(size))
      :comment => {
        text.add("# 0 link ack 0\n\n")
        line += 2
        continue
      }
      :pause(ms) => {
        clocks[which] += ms
        continue
      }
    }

    text.add("{clocks[which]} {names[which]} {words}\n")
    line += 1
    edit link = written.links.get(names[which]) else panic("it's declared")
    link.records.push(Record { line, at: clocks[which], traffic })
    written.ends_at = max(written.ends_at, clocks[which])
  }

  expect parse(text) == written
}

type Content = record | comment | nothing

table Ending | chars: Str {
  lf         | "\n"
  cr         | "\r"
  cr_lf      | "\r\n"
  lf_cr      | "\n\r"
  padded     | " \r\t\r "
}

test "however its lines end, a capture has all of its records, or is refused for a CR" (
  pieces: List<(Content, Ending)>,
) {
  var text = copy declaration, written = List<Record>()
  var line = 2, is_line_taken = false, first_bad: Int? = none
  for (content, ending) in pieces {
    if content != :nothing {
      if is_line_taken and first_bad is none { first_bad = line }
      is_line_taken = true
      text.add(if content == :record { "0 a send p" } else { "# note" })
    }

    if content == :record { written.push(Record { line, at: 0, traffic: :send("p") }) }
    text.add(ending.chars)
    if ending.chars.has('\n') {
      line += 1
      is_line_taken = false
    }
  }

  if first_bad is some(bad) {
    expect refusal(text) == "Line {bad}: it has a CR in it, and lines must end with LF or CR LF."
  } else {
    expect parse(text).links.get("a")?.records == written
  }
}

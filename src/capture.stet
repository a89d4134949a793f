// Reads a capture of one kiln's link traffic. README.md describes the format.
import error { Sentence }
import ./retransmitter { Config, Millis, Timeout, WindowSize, max_millis, max_window }

pub const max_links = 1_000
pub const max_payload_bytes = 1_024

const max_name_bytes = 64
const name_characters = ascii_set_where(c => c.is_letter() or c.is_digit() or c is '-' | '_')
const blank = ascii_set(" \t")

pub type Traffic =
  | send(Text)          // The controller has a frame to send, with this payload.
  | recv(u8)            // The frame with this sequence number reached the supervisor.
  | ack(u8)             // An acknowledgment of this sequence number reached the controller.
  | window(WindowSize)  // Both ends were given this window size.

pub data Record { line: Size, at: Millis, traffic: Traffic }

// The records are in the order of their times.
pub data LinkTraffic { config: Config, records: List<Record> = [] }

// The links are in the order that they were declared. `ends_at` is the latest time on any of them.
pub data Capture { links: Map<Text, LinkTraffic> = Map(), ends_at: Millis = 0 }

// Fails with a 400 that names the first line at fault.
pub fn parse(contents: [u8]) -> Capture {
  var capture = Capture {}, line = 0
  for bytes in (contents.strip_prefix("\u{feff}") else contents).split('\n') {
    line += 1
    text = bytes.trim().utf8() else fail bad_line(line, "it isn't UTF-8 text")
    if text.has('\r') {
      fail bad_line(line, "it has a CR in it, and lines must end with LF or CR LF")
    }

    if text.is_empty() or text.starts_with("#") { continue }

    (first, rest) = next_word(text)
    if first == "link" { capture.declare(line, rest) } else { capture.record(line, first, rest) }
  }

  if capture.links.is_empty() { fail error.bad_request("The capture declares no links.") }
  capture
}

fn bad_line(line: Size, why: Sentence) -> error.Error { error.bad_request("Line {line}: {why}.") }

fn next_word(text: Str) -> (Str, Str) {
  (word, rest) = text.cut_in(blank)
  (word, (rest else "").trim_start())
}

fn number_between(digits: Str, low: Int, high: Int) -> Int? {
  number = try digits.to_int()
  if low <= number <= high { number } else { none }
}

pub fn parse_time(digits: Str) -> Millis? { Millis(try number_between(digits, 0, max_millis)) }

fn sequence_number(line: Size, digits: Str) -> u8 {
  u8(
    number_between(digits, 0, 255)
      else fail bad_line(line, "a sequence number must be from 0 to 255")
  )
}

fn window_size(line: Size, digits: Str) -> WindowSize {
  number_between(digits, 1, max_window)
    else fail bad_line(line, "the window must be from 1 to {max_window} frames")
}

fn Capture.declare(edit self, line: Size, declaration: Str) {
  (name, settings) = next_word(declaration)
  if not (1 <= name.size <= max_name_bytes and name.bytes.all(c => name_characters.has(c))) {
    fail bad_line(line, "a link's name must be 1 to {max_name_bytes} letters, digits, - or _")
  }

  if @links.has(name) { fail bad_line(line, "this link is already declared") }
  if @links.size == max_links {
    fail bad_line(line, "a capture may have {max_links} links at most")
  }

  @links[name] = LinkTraffic { config: parse_config(line, settings) }
}

fn parse_config(line: Size, settings: Str) -> Config {
  var window: WindowSize? = none, timeout: Timeout? = none, first: u8? = none
  for setting in settings.words() {
    match setting.cut('=') {
      ("window", some(value)) if window is none => window = window_size(line, value)
      ("timeout", some(value)) if timeout is none => {
        timeout = number_between(value, 1, max_millis)
          else fail bad_line(line, "the timeout must be from 1 to {max_millis} ms")
      }
      ("first", some(value)) if first is none => first = sequence_number(line, value)
      else => fail bad_line(line, "a link's settings are window=, timeout= and first=, once each")
    }
  }

  Config {
    window: window else fail bad_line(line, "the link needs a window="),
    timeout: timeout else fail bad_line(line, "the link needs a timeout="),
    first: first else 0,
  }
}

fn Capture.record(edit self, line: Size, time: Str, rest: Str) {
  at = parse_time(time)
    else fail bad_line(line, "it must start with 'link', or a time from 0 to {max_millis} ms")

  (name, traffic) = next_word(rest)
  edit link = @links.get(name) else fail bad_line(line, "its link isn't declared above it")
  if link.records.last() is some(previous) and at < previous.at {
    fail bad_line(line, "its time is earlier than that of line {previous.line}")
  }

  link.records.push(Record { line, at, traffic: parse_traffic(line, traffic) })
  @ends_at = max(@ends_at, at)
}

fn parse_traffic(line: Size, text: Str) -> Traffic {
  (kind, argument) = next_word(text)
  match kind {
    "send" if argument.size <= max_payload_bytes => :send(argument)
    "send" => fail bad_line(line, "a payload may have {max_payload_bytes} bytes at most")
    "recv" => :recv(sequence_number(line, argument))
    "ack" => :ack(sequence_number(line, argument))
    "window" => :window(window_size(line, argument))
    else => fail bad_line(line, "the link's name must be followed by send, recv, ack or window")
  }
}

// What an engineer does with the console, and how a scene reads what comes back.
import csv
import multipart
import server/scenarios { Reply, TestClient, anonymous }

pub fn post_form(parts: [multipart.Part]) -> Reply {
  form = multipart.encode(parts)
  anonymous()
    .with_header("content-type", form.content_type)
    .call_with_bytes("POST", "/replays", form.body)
}

pub fn upload(kiln: Str, capture: [u8]) -> Reply {
  post_form([:field("kiln", kiln), :file("capture", "capture.txt", "text/plain", capture)])
}

// Returns the address of the upload's replay.
pub fn replay_of(kiln: Str, capture: Str) -> Text {
  reply = upload(kiln, capture)
  expect reply.status() == 303
  reply.header("location")
}

// Returns the address of a link, whose capture may be written with " / " between its lines.
pub fn link_of(name: Str, capture: Str) -> Text {
  "{replay_of("K1", capture.replace(" / ", "\n"))}/links/{name}"
}

pub fn delete(replay: Str, client: TestClient = anonymous()) -> Reply {
  client.post("{replay}/delete", "", :form)
}

// Returns the HTML of a page that has to be there.
pub fn page_at(address: Str) -> Text {
  reply = anonymous().get(address)
  expect reply.status() == 200
  reply.body
}

pub fn listed_count() -> Int { page_at("/").count(`href="/replays/`) }

// Returns the text between each `opening` and the next `closing`.
pub fn between(text: Str, opening: Str, closing: Str) -> List<Text> {
  text.split_text(opening).list()[1..].map(rest => copy rest.cut_text(closing).0)
}

// Returns the paragraphs that are shown in red, which are refusals and notices.
pub fn messages(html: Str) -> List<Text> { between(html, "<p class='anomaly'>", "</p>") }

// Returns the address that a page's link with this text leads to.
pub fn target(address: Str, text: Str) -> Text? {
  (before, after) = page_at(address).cut_text("\">{text}</a>")
  if after is none { return none }
  (try before.cut_last('"').1).replace("&amp;", "&")
}

// Returns the rows of a page's table, below its headings.
pub fn table_rows(address: Str) -> List<Text> {
  html = page_at(address)
  rows = between(html, "<tr", "</tr>").filter(row => row.contains("<td"))
  expect rows.is_empty() == html.contains("There's nothing to show")
  rows.map(row => joined_cells(row, "td"))
}

pub fn table_headings(address: Str) -> Text { joined_cells(page_at(address), "th") }

// A cell may have a comma in it, so rows of tables and spreadsheets are both joined with |.
fn joined_cells(html: Str, tag: Str) -> Text {
  between(html, "<{tag}", "</{tag}>").map(cell => without_tags(cell)).join("|")
}

fn without_tags(html: Str) -> Text {
  html.split('<').map(piece => piece.cut('>').1 else piece).join("").trim()
}

pub table Sheet | header: Str {
  events        | "step,time_ms,line,event,seq,frame,payload,window,unacknowledged,waiting,timeouts,retransmissions,anomaly,detail"
  frames        | "frame,seq,payload,offered_ms,sent_ms,arrived_ms,passed_ms,released_ms,delay_ms,retransmissions,fate"
  gaps          | "kind,first_frame,last_frame,frames,from_ms,to_ms,worst_delay_ms,cause"
}

// Downloads one of a link's spreadsheets, and checks its type, its name, its mark and its header.
pub fn spreadsheet(link: Str, sheet: Sheet, query: Str = "") -> Text {
  reply = anonymous().get("{link}/{sheet.name}.csv?{query}")
  file_name = "{link.cut_last('/').1 else ""}-{sheet.name}.csv"
  expect reply.status() == 200 and reply.header("content-type").starts_with("text/csv")
  expect reply.header("content-disposition").starts_with("attachment; filename=\"{file_name}\"")
  expect reply.body.starts_with("\u{feff}{sheet.header}\r\n")
  reply.body
}

// Returns the rows of a spreadsheet, below its header.
pub fn sheet_rows(link: Str, sheet: Sheet, query: Str = "") -> List<Text> {
  text = spreadsheet(link, sheet, query)
  csv.rows(text.trim_prefix("\u{feff}"), ',')[1..].map(cells => cells.join("|"))
}

// These two return a view's rows, after checking that its pages and its spreadsheet agree.
pub fn frame_rows(link: Str, query: Str = "") -> List<Text> { agreed_rows(link, :frames, query) }
pub fn gap_rows(link: Str, query: Str = "") -> List<Text> { agreed_rows(link, :gaps, query) }

fn agreed_rows(link: Str, sheet: Sheet, query: Str) -> List<Text> {
  var rows = List<Text>(), next: Text? = "{link}/{sheet.name}?{query}"
  while next is some(address) {
    expect rows.size % 200 == 0
    rows.append(table_rows(address))
    next = target(address, "Next")
  }

  expect rows == sheet_rows(link, sheet, query)
  rows
}

// Returns the steps that the times in a row of a view lead to. Each has to be on the page that's
// named, and to be at that time.
pub fn linked_steps(link: Str, view: Str, row: Int) -> List<Text> {
  cells = between(page_at("{link}/{view}"), "<tr><td>", "</tr>")[row]
  between(cells, "<a href=\"{link}?page=", "</a>").map(anchor => {
    [page, number, time] =
      anchor.replace("#step-", " ").replace("\">", " ").words().list() else panic("it has three")
    step = table_rows("{link}?page={page}")
        .first_where(step => step.starts_with("{number}|{time}|"))
      else panic("the step isn't there")
    "{page}:{number} {step.split('|').list()[3]}"
  })
}

// Returns each input of a page's form, as its name and its value.
pub fn form_values(address: Str) -> List<Text> {
  between(page_at(address), "<input ", ">").map(input => {
    "{between(input, `name="`, `"`)[0]}={between(input, `value="`, `"`)[0]}"
  })
}

// The addresses under a link that can be narrowed.
pub const views: List<Text> = ["frames", "frames.csv", "gaps", "gaps.csv"]

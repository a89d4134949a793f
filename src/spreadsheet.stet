// Sends a spreadsheet. One can have millions of rows, so it's sent a part at a time.
import csv
import error
import server/http
import server/sheets

const part_bytes = 16 << 10

// `fill` is given a function that adds a row.
pub fn send(
  edit out: http.Stream,
  file_name: Str,
  header: [Text],
  fill: fn(fn([Text]) fails error.Error) fails error.Error,
) {
  out.send_with(http.bytes(200, sheets.content_type, []).as_attachment(file_name), body => {
    body.add("\u{feff}")  // Without this mark, Excel doesn't read the file as UTF-8.

    // A payload comes from outside, so the sheet is written for people, which keeps a spreadsheet
    // program from running one as a formula.
    var sheet = csv.Writer.for_people(',')
    sheet.write_row(header)
    fill(row => {
      sheet.write_row(row)
      if sheet.pending_bytes() >= part_bytes { body.add(sheet.take_text()) }
    })

    body.add(sheet.take_text())
  })
}

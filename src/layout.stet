// What every page has in common.
import error
import markup
import server/http { Response }
import server/page

const style: Html = embed "style.html"

pub fn respond(title: Str, content: Html, status: u16 = 200) -> Response {
  page.html(status, """
    <!doctype html>
    <html lang="en">
    <meta charset="utf-8">
    <meta name="viewport" content="width=device-width, initial-scale=1">
    <title>{title}</title>
    {style}
    <header><a href="/">Kiln Link Window Console</a></header>
    <main>
    <h1>{title}</h1>
    {content}
    </main>
    </html>
    """)
}

// Shows a time to the second.
pub fn time(moment: Moment) -> Text { "{moment.text()[..19].replace("T", " ")} UTC" }

expect time(Moment.from_ms(90_061_500)) == "1970-01-02 01:01:01 UTC"

// The callers are people with browsers, so a failure is a page too.
pub fn error_page(failure: error.Error) -> Response {
  refusal(failure.status, "<p class='anomaly'>{failure.public_message()}</p>")
}

pub fn refusal(status: u16, why: Html) -> Response { respond("That didn't work", why, status) }

// What the pages for a link's frames and gaps have in common: settings, a table and its paging.
import markup
import ./addresses { LinkAddress, View }
import ./cells { Cell }
import ./narrowing { Span }
import ./paging { Page }
import ./report
import ./retransmitter { Millis }
import ./wording { or_blank }

// `name` is the setting's in the query, and `fallback` says what's used if it's left out.
pub data Setting { name: Text, label: Text, value: Millis?, fallback: Text }

pub fn span_settings(span: Span) -> List<Setting> {
  [
    Setting { name: "from", label: "From", value: span.from, fallback: "the start" },
    Setting { name: "to", label: "To", value: span.to, fallback: "the end" },
  ]
}

pub data Listing { address: LinkAddress, view: View, settings: List<Setting> }

// Returns the end of an address, with the settings that were given and any page.
fn Listing.query(self, page: Int? = none) -> Text {
  var parts = @settings.filter_map(setting => setting.value.map(time => "{setting.name}={time}"))
  if page is some(number) { parts.push("page={number}") }
  if parts.is_empty() { "" } else { "?{parts.join("&")}" }
}

// The form has no page, so new settings start from the first.
pub fn Listing.html<T>(
  self,
  summary: Html,
  headings: [Text],
  page: Page<T>,
  cells_of: fn(T) -> List<Cell>,
) -> Html {
  inputs: List<Html> = @settings.map(setting => """
    <label>{setting.label} <input name="{setting.name}" inputmode="numeric" size="15" value="{or_blank(setting.value)}" placeholder="{setting.fallback}"> ms</label>
    """)

  top: Html = """
    {@address.bar(@view, @query())}
    <form action="{@address.page(@view)}">{inputs}<button>Show</button></form>
    {summary}
    """

  if page.rows.is_empty() {
    return "{top}<p>There's nothing to show: no {@view.name} were found.</p>"
  }

  head: List<Html> = headings.map(heading => "<th>{heading}</th>")
  rows: List<Html> = page.rows.map(row => "<tr>{cells_of(row).map(cell => @cell(cell))}</tr>\n")
  navigation =
    paging.navigation(page.number, page.last(), [], (label, to) => @page_anchor(label, to))
  "{top}{navigation}<table><tr>{head}</tr>\n{rows}</table>{navigation}"
}

fn Listing.cell(self, cell: Cell) -> Html {
  match cell {
    :plain(_) | :time(none) => "<td>{cell.text()}</td>"
    :payload(text) => "<td><code>{text}</code></td>"
    :time(some(mark)) => """
      <td><a href="{@address.page(:steps)}?page={report.page_of(mark.step)}#step-{mark.step}">{mark.at}</a></td>
      """
  }
}

fn Listing.page_anchor(self, label: Str, page: Int) -> Html {
  address = "{@address.page(@view)}{@query(page)}"
  "<a href=\"{address}\">{label}</a>"
}

// Splits a view into pages, which are numbered from 1, and leads between them.
import markup

const rows_per_page = 200

// Counts all of a view's rows, and keeps those of one page.
pub type Page<T> {
  pub readonly number: Int,
  pub readonly rows: List<T> = [],
  pub readonly total: Size = 0,
}

pub fn page<T>(number: Int) -> Page<T> { Page { number } }

pub fn Page.add(edit self, take row: T) {
  if @total / rows_per_page + 1 == @number { @rows.push(row) }
  @total += 1
}

// A view with no rows has one page, which says so.
pub fn Page.last(self) -> Int { max(@total.ceil_div(rows_per_page), 1) }
pub fn Page.exists(self) -> Bool { 1 <= @number <= @last() }

// A way to another page. It's left out if there's no such page.
pub data Jump { label: Text, to: Int? }

// Leads to the first, previous, next and last pages, and then by any `more` jumps. `anchor` returns
// the link for a label and a page.
pub fn navigation(current: Int, last: Int, more: [Jump], anchor: fn(Str, Int) -> Html) -> Html {
  if last == 1 { return "" }

  usual = [
    Jump { label: "First", to: 1 },
    Jump { label: "Previous", to: current - 1 },
    Jump { label: "Next", to: current + 1 },
    Jump { label: "Last", to: last },
  ]

  var anchors = List<Html>()
  for jump in usual + more {
    if jump.to is some(to) and to != current and 1 <= to <= last {
      anchors.push(anchor(jump.label, to))
    }
  }

  "<nav><span>Page {current} of {last}</span>{anchors}</nav>"
}

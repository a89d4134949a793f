// Replays a whole capture, and puts what it finds in the form that's stored.
import ./capture
import ./link
import ./retransmitter { Config }
import ./steps { Progress, Step }

// Steps are stored a page to a row, so a change to this needs the saved rows to be upgraded.
pub const steps_per_page = 200

// A link's steps are numbered from 1, across all of its pages.
pub fn step_number(page: Int, index: Int) -> Int { (page - 1) * steps_per_page + index + 1 }

// Pages are numbered from 1. A link with no steps has one page, which is empty.
pub data LinkSummary {
  name: Text,
  config: Config,
  step_count: Size,
  final: Progress,
  timeouts: Int,
  retransmissions: Int,
  anomalies: Int,
  pages_with_timeouts: List<Int>,
  pages_with_anomalies: List<Int>,
}

pub fn LinkSummary.page_count(self) -> Int { max(@step_count.ceil_div(steps_per_page), 1) }

pub data LinkReport { summary: LinkSummary, pages: List<List<Step>> }

pub fn of_capture(contents: [u8]) -> List<LinkReport> {
  parsed = capture.parse(contents)
  parsed.links.map((name, traffic) => {
    of_link(name, traffic.config, link.replay(traffic, parsed.ends_at))
  })
}

fn of_link(name: Str, config: Config, found: [Step]) -> LinkReport {
  pages: List<List<Step>> = if found.is_empty() {
    [[]]
  } else {
    found.chunks(steps_per_page).map(page => copy page)
  }

  summary = LinkSummary {
    name,
    config,
    step_count: found.size,
    final: found.last()?.after else Progress {},
    timeouts: found.sum(step => step.timeouts()),
    retransmissions: found.sum(step => step.retransmissions()),
    anomalies: found.count(step => step.event.is_anomaly()),
    pages_with_timeouts: pages_with(pages, step => step.timeouts() > 0),
    pages_with_anomalies: pages_with(pages, step => step.event.is_anomaly()),
  }

  LinkReport { summary, pages }
}

fn pages_with(pages: [List<Step>], is_wanted: fn(Step) -> Bool) -> List<Int> {
  var numbers = List<Int>()
  for index, page in pages {
    if page.any(is_wanted) { numbers.push(index + 1) }
  }

  numbers
}

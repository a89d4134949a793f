// Replays a whole capture, and puts what it finds in the form that's stored.
import ./capture
import ./link
import ./retransmitter { Config }
import ./steps { Progress, Step, progress_before }

// Steps are stored a page to a row, so a change to this needs the saved rows to be upgraded.
pub const steps_per_page = 200

// A link's steps are numbered from 1, across all of its pages.
pub fn step_number(page: Int, index: Int) -> Int { (page - 1) * steps_per_page + index + 1 }

pub fn page_of(step: Int) -> Int { step.ceil_div(steps_per_page) }

// Pages are numbered from 1. A link with no steps has one page, which is empty.
pub data LinkSummary {
  name: Text,
  config: Config,
  step_count: Size,
  final: Progress,
  timeouts: Int,
  retransmissions: Int,
  anomalies: Int,
  pages_with_timeouts: List<Int>,
  pages_with_anomalies: List<Int>,
}

pub fn LinkSummary.page_count(self) -> Int { max(@step_count.ceil_div(steps_per_page), 1) }

// Every page is full but the last.
pub fn LinkSummary.steps_on(self, page: Int) -> Int {
  if page < @page_count() {
    steps_per_page
  } else {
    @step_count - (@page_count() - 1) * steps_per_page
  }
}

pub type LinkReport { pub readonly summary: LinkSummary, pub readonly pages: List<List<Step>> }
  claim @pages.size == @summary.page_count()
  claim every index, page in @pages { page.size == @summary.steps_on(index + 1) }

// Whether the pages have every step, in order, and each in the place that its number gives.
pub spec fn LinkReport.has_steps(self, found: [Step]) -> Bool {
  @summary.step_count == found.size and is_paging_of(@pages, found)
}

pub spec fn is_paging_of(pages: [List<Step>], found: [Step]) -> Bool {
  pages.size == max(found.size.ceil_div(steps_per_page), 1) and every at, page in pages {
    page.size == min(found.size - at * steps_per_page, steps_per_page)
      and every index, step in page { found.get(at * steps_per_page + index) == some(step) }
  }
}

// Whether the totals are those of these steps, and the pages that are noted are the right ones.
pub spec fn LinkReport.sums_up(self, found: [Step]) -> Bool {
  @summary.final == progress_before(found, found.size)
    and @summary.anomalies == found.count(step => step.event.is_anomaly())
    and @summary.timeouts == found.sum(step => timeouts_in(step))
    and @summary.retransmissions == found.sum(step => frames_resent_in(step))
    and every at, page in @pages {
      @summary.pages_with_anomalies.has(at + 1) == page.any(step => step.event.is_anomaly())
        and @summary.pages_with_timeouts.has(at + 1) == page.any(step => timeouts_in(step) > 0)
    }
}

pub spec fn timeouts_in(step: Step) -> Int {
  if step.event is :timed_out(run) { run.count } else { 0 }
}

pub spec fn frames_resent_in(step: Step) -> Int {
  timeouts_in(step) * (step.after.sent - step.after.released)
}

pub fn of_capture(contents: [u8]) -> List<LinkReport> {
  // A capture that can be read is never refused, and each of its links gets its own replay.
  claim if capture.parse(contents) returns parsed {
    succeeds
      and result.map(report => report.summary.name) == parsed.links.keys()
      and every report in result {
        parsed.links.get(report.summary.name) is some(traffic)
          and report.summary.config == traffic.config
          and report.has_steps(link.replay(traffic, parsed.ends_at))
          and report.sums_up(link.replay(traffic, parsed.ends_at))
      }
  }

  parsed = capture.parse(contents)
  parsed.links.map((name, traffic) => {
    of_link(name, traffic.config, link.replay(traffic, parsed.ends_at))
  })
}

fn of_link(name: Str, config: Config, found: [Step]) -> LinkReport {
  claim result.summary.name == name and result.summary.config == config
  claim result.has_steps(found)
  claim result.sums_up(found)

  pages = into_pages(found)
  summary = LinkSummary {
    name,
    config,
    step_count: found.size,
    final: found.last()?.after else Progress {},
    timeouts: found.sum(step => step.timeouts()),
    retransmissions: found.sum(step => step.retransmissions()),
    anomalies: found.count(step => step.event.is_anomaly()),
    pages_with_timeouts: pages_with(pages, step => step.timeouts() > 0),
    pages_with_anomalies: pages_with(pages, step => step.event.is_anomaly()),
  }

  LinkReport { summary, pages }
}

fn into_pages(found: [Step]) -> List<List<Step>> {
  claim is_paging_of(result, found)

  if found.is_empty() { [[]] } else { found.chunks(steps_per_page).map(page => copy page) }
}

fn pages_with(pages: [List<Step>], is_wanted: fn(Step) -> Bool) -> List<Int> {
  claim result.is_sorted() and every number in result { 1 <= number <= pages.size }
  claim every index, page in pages { result.has(index + 1) == page.any(is_wanted) }

  var numbers = List<Int>()
  for index, page in pages {
    invariant numbers.is_sorted() and every number in numbers { 1 <= number <= index }

    if page.any(is_wanted) { numbers.push(index + 1) }
  }

  numbers
}

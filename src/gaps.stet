// Finds the runs of a link's frames that are late or missing.
import ./frames { Fate, Frame, Mark }
import ./gap_rules { and_any, counts_from_zero, covers, gaps_with, is_gap_in, is_in_order, kind_of }
import ./retransmitter { Millis }
import ./steps { Step }

pub type Kind = late | missing
pub type Cause = window_full | retransmitted | slow_line | fate(Fate)

pub fn Cause.label(self) -> Str {
  match self {
    :window_full => "window full"
    :retransmitted => "retransmitted"
    :slow_line => "slow line"
    :fate(fate) => fate.label
  }
}

// `first` and `last` are frames. A missing gap has no end and no worst delay.
pub data Gap {
  kind: Kind,
  first: Size,
  last: Size,
  from: Mark,
  to: Mark?,
  worst_delay: Int?,
  cause: Cause,
}

// Returns the gap that a frame would be by itself. A delay over `late` makes it late.
fn gap_of(frame: Frame, late: Millis) -> Gap? {
  delay = frame.delay()
  if delay is some(ms) and ms <= late { return none }
  Gap {
    kind: if delay is none { :missing } else { :late },
    first: frame.number,
    last: frame.number,
    from: frame.offered,
    to: frame.journey.passed,
    worst_delay: delay,
    cause: cause_of(frame),
  }
}

fn cause_of(frame: Frame) -> Cause {
  passed = frame.journey.passed else return :fate(frame.fate())
  sent = frame.journey.sent else panic("a frame is sent before it's passed on")
  if sent.at - frame.offered.at > passed.at - sent.at { return :window_full }
  if frame.journey.was_resent_before_passing { :retransmitted } else { :slow_line }
}

fn Gap.extend(edit self, next: Gap) {
  @last = next.last
  @to = next.to
  if @worst_delay is some(worst) and next.worst_delay is some(delay) and delay > worst {
    @worst_delay = delay
  }
}

// Reads a link's frames in order, and gives out each gap as it ends.
pub type Finder {
  late: Millis,
  open: Gap? = none,
  rows: ProofOnly<List<Frame>> = proof_only([]),  // all that were added
  ended: ProofOnly<List<Gap>> = proof_only([]),   // all that were given out
}
  claim if counts_from_zero(@rows) {
    every gap in @ended {
      is_gap_in(gap, @rows, @late) and gap.last < (@open?.first else @rows.size - 1)
    }
  }
  claim if counts_from_zero(@rows) and @open is some(gap) {
    is_gap_in(gap, @rows, @late) and gap.last == @rows.size - 1
  }
  claim if counts_from_zero(@rows) and @open is none and @rows.last() is some(row) {
    kind_of(row, @late) is none
  }
  claim if counts_from_zero(@rows) { covers(and_any(@ended, @open), @rows, @late) }
  claim if counts_from_zero(@rows) { is_in_order(@ended) }

pub fn Finder.new(late: Millis) -> Finder {
  claim result.late == late and result.rows.is_empty() and result.ended.is_empty()

  Finder { late }
}

// Returns the gap that ended just before this frame, if one did.
pub fn Finder.add(edit self, frame: Frame) -> Gap? {
  claim @rows == old @rows + [frame] and @late == old @late
  claim @ended == and_any(old @ended, result)

  @rows = proof_only(@rows + [frame])
  found = gap_of(frame, @late)
  if edit @open is some(gap) and found is some(next) and next.kind == gap.kind {
    gap.extend(next)
    return none
  }

  @ended = proof_only(and_any(@ended, @open))
  replace(edit @open, found)
}

// Returns the gap that runs to the link's last frame, if one does.
pub fn Finder.finish(self) -> Gap? {
  spec found = and_any(@ended, result)
  claim if counts_from_zero(@rows) { covers(found, @rows, @late) and is_in_order(found) }
  claim if counts_from_zero(@rows) {
    every gap in found { is_gap_in(gap, @rows, @late) }
  }

  @open
}

// Calls `visit` with each gap of a link, in order. `read_page` returns a page of its steps.
pub fn for_each<E>(
  late: Millis,
  page_count: Int,
  read_page: fn(Int) -> List<Step> fails E,
  visit: fn(Gap) fails E,
) {
  var finder = Finder(late)
  frames.for_each(page_count, read_page, frame => {
    if finder.add(frame) is some(gap) { visit(gap) }
  })

  if finder.finish() is some(gap) { visit(gap) }
}

// What a link's gaps have to be, for the claims on `gaps.Finder`. These rules share no code with
// the finder, and mustn't, or one slip would change both.
import ./frames { Frame }
import ./gaps { Cause, Gap, Kind }

pub spec fn counts_from_zero(rows: [Frame]) -> Bool {
  every frame, row in rows { row.number == frame }
}

pub spec fn delay_of(row: Frame) -> Int? {
  if row.journey.passed is some(passed) { passed.at - row.offered.at } else { none }
}

// Returns none for a frame that was on time.
pub spec fn kind_of(row: Frame, late: Int) -> Kind? {
  delay = delay_of(row) else return :missing
  if delay > late { :late } else { none }
}

pub spec fn explains(cause: Cause, row: Frame) -> Bool {
  passed = row.journey.passed else return cause is :fate(fate) and fate == row.fate()
  sent = row.journey.sent else return false
  if sent.at - row.offered.at > passed.at - sent.at { return cause is :window_full }
  if row.journey.was_resent_before_passing { cause is :retransmitted } else { cause is :slow_line }
}

// Whether a gap is a run of frames of its kind, which can't be made longer at either end, and has
// their times, worst delay and cause.
pub spec fn is_gap_in(gap: Gap, rows: [Frame], late: Int) -> Bool {
  gap.first <= gap.last < rows.size
    and (every i in gap.first..=gap.last { kind_of(rows[i], late) == gap.kind })
    and (gap.first == 0 or kind_of(rows[gap.first - 1], late) != gap.kind)
    and (gap.last == rows.size - 1 or kind_of(rows[gap.last + 1], late) != gap.kind)
    and gap.from == rows[gap.first].offered
    and gap.to == rows[gap.last].journey.passed
    and explains(gap.cause, rows[gap.first])
    and if gap.worst_delay is some(worst) {
      (every i in gap.first..=gap.last { delay_of(rows[i]) is some(delay) and delay <= worst })
        and any i in gap.first..=gap.last { delay_of(rows[i]) is some(delay) and delay == worst }
    } else {
      gap.kind is :missing
    }
}

pub spec fn gaps_with(frame: Int, found: [Gap]) -> Int {
  found.count(gap => gap.first <= frame <= gap.last)
}

// Every late or missing frame is in exactly one gap, and no other frame is in any.
pub spec fn covers(found: [Gap], rows: [Frame], late: Int) -> Bool {
  every frame, row in rows {
    gaps_with(frame, found) == if kind_of(row, late) is none { 0 } else { 1 }
  }
}

pub spec fn is_in_order(found: [Gap]) -> Bool {
  every i in 1..found.size { found[i - 1].last < found[i].first }
}

pub spec fn and_any(found: [Gap], last: Gap?) -> [Gap] {
  if last is some(gap) { found + [gap] } else { found }
}

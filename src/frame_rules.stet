// What a frame's row has to be, for the claims on `frames.Tracker`. These rules look at one frame
// over all of a link's steps. They share no code with the tracker, and mustn't, or one slip would
// change both.
import ./capture { LinkTraffic }
import ./frames { Frame, Journey, Mark }
import ./replay_rules { history, is_faithful }
import ./report { frames_resent_in, timeouts_in }
import ./steps { Progress, Step, may_follow, progress_before }

pub spec type Milestone = offer | sending | arrival | holding | passing | release

pub spec fn reaches(step: Step, frame: Int, milestone: Milestone) -> Bool {
  match milestone {
    :offer => frame < step.after.offered
    :sending => frame < step.after.sent
    :arrival => arrival_in(step) is some(named) and named == frame
    :holding => step.event is :held(named) and named == frame
    :passing => frame < step.after.passed
    :release => frame < step.after.released
  }
}

pub spec fn arrival_in(step: Step) -> Size? {
  match step.event {
    :held(frame) | :passed_on(frame, _) | :duplicate(frame) | :recv_beyond_window(frame) => frame
    else => none
  }
}

// A step and its number, which counts from 1.
pub spec data Numbered { number: Int, step: Step }

// Returns the first step at which a frame reaches a milestone.
pub spec fn first_step(steps: [Step], frame: Int, milestone: Milestone) -> Numbered? {
  step = steps.last() else return none
  if first_step(steps[..steps.size - 1], frame, milestone) is some(earlier) { return earlier }
  if reaches(step, frame, milestone) { Numbered { number: steps.size, step } } else { none }
}

pub spec fn marks(mark: Mark?, found: Numbered?) -> Bool {
  if found is some(first) {
    mark is some(given) and given.step == first.number and given.at == first.step.at
  } else {
    mark is none
  }
}

pub spec fn resends(step: Step, frame: Int) -> Int {
  if step.after.released <= frame < step.after.sent { timeouts_in(step) } else { 0 }
}

pub spec fn all_resends(steps: [Step], frame: Int) -> Int {
  step = steps.last() else return 0
  all_resends(steps[..steps.size - 1], frame) + resends(step, frame)
}

pub spec fn times_out_unpassed(steps: [Step], frame: Int) -> Bool {
  step = steps.last() else return false
  times_out_unpassed(steps[..steps.size - 1], frame)
    or (step.event is :timed_out(_)
      and step.after.released <= frame < step.after.sent
      and frame >= step.after.passed)
}

pub spec fn is_journey_of(journey: Journey, frame: Int, steps: [Step]) -> Bool {
  marks(journey.sent, first_step(steps, frame, :sending))
    and marks(journey.arrived, first_step(steps, frame, :arrival))
    and marks(journey.passed, first_step(steps, frame, :passing))
    and marks(journey.released, first_step(steps, frame, :release))
    and journey.was_held == (first_step(steps, frame, :holding) is not none)
    and journey.retransmissions == all_resends(steps, frame)
    and journey.was_resent_before_passing == times_out_unpassed(steps, frame)
}

pub spec fn is_offer_of(mark: Mark, payload: Text, frame: Int, steps: [Step]) -> Bool {
  first_step(steps, frame, :offer) is some(first)
    and marks(mark, first)
    and first.step.event is :queued(named, text) | :sent(named, text)
    and named == frame
    and text == payload
}

pub spec fn is_row_of(row: Frame, frame: Int, steps: [Step]) -> Bool {
  row.number == frame
    and is_offer_of(row.offered, row.payload, frame, steps)
    and is_journey_of(row.journey, frame, steps)
}

// What the claims take for granted about stored steps: each moves frames on in their turn.
pub spec fn is_orderly(steps: [Step]) -> Bool {
  step = steps.last() else return true
  is_orderly(steps[..steps.size - 1]) and is_in_turn(progress_before(steps, steps.size - 1), step)
}

pub spec fn is_in_turn(before: Progress, step: Step) -> Bool {
  is_offer = step.event is :queued(frame, _) | :sent(frame, _) and frame == before.offered
  may_follow(before, step)
    and step.after.offered == before.offered + (if is_offer { 1 } else { 0 })
    and step.after.released <= step.after.sent <= step.after.offered
    and step.after.passed <= step.after.sent
    and if arrival_in(step) is some(arrived) { arrived < before.sent }
}

// The claims on `link.replay` are enough for that.
pub proof fn a_replay_is_orderly(traffic: LinkTraffic, ends_at: Int, steps: [Step]) {
  require is_faithful(traffic, ends_at, steps)
  require every i in 0..steps.size { may_follow(progress_before(steps, i), steps[i]) }
  claim is_orderly(steps)
  claim history(traffic, ends_at, steps).progress == progress_before(steps, steps.size)

  if steps.size > 0 {
    a_replay_is_orderly(traffic, ends_at, steps[..steps.size - 1])
  }
}

// How far a frame has got can be read from the last step.
pub proof fn totals_show_progress(steps: [Step], frame: Int) {
  require is_orderly(steps) and frame >= 0

  spec final = progress_before(steps, steps.size)
  claim final.released <= final.sent <= final.offered and final.passed <= final.sent
  claim (first_step(steps, frame, :offer) is not none) == (frame < final.offered)
  claim (first_step(steps, frame, :sending) is not none) == (frame < final.sent)
  claim (first_step(steps, frame, :passing) is not none) == (frame < final.passed)
  claim (first_step(steps, frame, :release) is not none) == (frame < final.released)
  claim if frame >= final.sent { is_journey_of(Journey {}, frame, steps) }

  if steps.size > 0 { totals_show_progress(steps[..steps.size - 1], frame) }
}

// What one step does to a frame's journey. `mark` is that step's.
pub spec fn goes_on(
  was: Journey,
  now: Journey,
  frame: Int,
  before: Progress,
  step: Step,
  mark: Mark,
) -> Bool {
  after = step.after
  is_resent = step.event is :timed_out(_) and after.released <= frame < after.sent
  now.sent == (if before.sent <= frame < after.sent { some(mark) } else { was.sent })
    and now.arrived
      == (if was.arrived is none and reaches(step, frame, :arrival) {
        some(mark)
      } else {
        was.arrived
      })
    and now.passed == (if before.passed <= frame < after.passed { some(mark) } else { was.passed })
    and now.released
      == (if before.released <= frame < after.released { some(mark) } else { was.released })
    and now.was_held == (was.was_held or reaches(step, frame, :holding))
    and now.retransmissions == was.retransmissions + resends(step, frame)
    and now.was_resent_before_passing
      == (was.was_resent_before_passing or (is_resent and was.passed is none))
}

// Whether a step changes nothing about the frames before `first`.
pub spec fn leaves_alone(first: Int, before: Progress, step: Step) -> Bool {
  after = step.after
  (if arrival_in(step) is some(frame) { first <= frame })
    and (if before.released < after.released { first <= before.released })
    and if step.event is :timed_out(_) and after.released < after.sent { first <= after.released }
}

pub proof fn journey_keeps_up(
  was: Journey,
  now: Journey,
  frame: Int,
  steps: [Step],
  step: Step,
  mark: Mark,
) {
  require frame >= 0 and mark.step == steps.size + 1 and mark.at == step.at
  require is_orderly(steps + [step]) and is_journey_of(was, frame, steps)
  require goes_on(was, now, frame, progress_before(steps, steps.size), step, mark)
  claim is_journey_of(now, frame, steps + [step])

  totals_show_progress(steps, frame)
}

// The rest checks the rows against the link's totals, which is how an engineer would catch a slip.

// Each fate is given to just the frames that the link's totals and arrivals call for.
pub proof fn fates_agree(row: Frame, frame: Int, steps: [Step]) {
  require is_orderly(steps) and is_row_of(row, frame, steps)

  spec final = progress_before(steps, steps.size)
  spec is_missing = frame >= final.passed
  spec has_arrived = steps.any(step => reaches(step, frame, :arrival))
  spec was_held = steps.any(step => reaches(step, frame, :holding))
  claim (row.fate() is :passed_on) == not is_missing
  claim (row.fate() is :held) == (is_missing and was_held)
  claim (row.fate() is :dropped) == (is_missing and has_arrived and not was_held)
  claim (row.fate() is :lost) == (is_missing and not has_arrived and frame < final.released)
  claim (row.fate() is :unanswered)
    == (is_missing and not has_arrived and final.released <= frame < final.sent)
  claim (row.fate() is :queued) == (frame >= final.sent)

  totals_show_progress(steps, frame)
  first_is_earliest(steps, frame, :arrival)
  first_is_earliest(steps, frame, :holding)
}

pub proof fn first_is_earliest(steps: [Step], frame: Int, milestone: Milestone) {
  claim if first_step(steps, frame, milestone) is some(first) {
    steps.get(first.number - 1) == some(first.step)
      and reaches(first.step, frame, milestone)
      and every i in 0..first.number - 1 { not reaches(steps[i], frame, milestone) }
  } else {
    every step in steps { not reaches(step, frame, milestone) }
  }

  if steps.size > 0 { first_is_earliest(steps[..steps.size - 1], frame, milestone) }
}

// The frames' retransmissions add up to the link's.
pub proof fn retransmissions_add_up(rows: [Frame], steps: [Step]) {
  require is_orderly(steps) and rows.size == progress_before(steps, steps.size).offered
  require every frame, row in rows { is_row_of(row, frame, steps) }
  claim rows.sum(row => row.journey.retransmissions) == steps.sum(step => frames_resent_in(step))

  rows_add_up(rows, steps)
  steps_add_up(steps, rows.size)
}

spec fn resends_before(steps: [Step], count: Int) -> Int {
  if count <= 0 {
    0
  } else {
    resends_before(steps, count - 1) + all_resends(steps, count - 1)
  }
}

proof fn rows_add_up(rows: [Frame], steps: [Step]) {
  require every frame, row in rows { row.journey.retransmissions == all_resends(steps, frame) }
  claim rows.sum(row => row.journey.retransmissions) == resends_before(steps, rows.size)

  if rows.size > 0 { rows_add_up(rows[..rows.size - 1], steps) }
}

proof fn steps_add_up(steps: [Step], count: Int) {
  require is_orderly(steps) and count >= progress_before(steps, steps.size).offered
  claim resends_before(steps, count) == steps.sum(step => frames_resent_in(step))

  last_step_adds(steps, count)
  if steps.size > 0 { steps_add_up(steps[..steps.size - 1], count) }
}

proof fn last_step_adds(steps: [Step], count: Int) {
  require is_orderly(steps) and count >= 0
  claim resends_before(steps, count)
    == if steps.last() is some(step) {
      resends_before(steps[..steps.size - 1], count)
        + timeouts_in(step) * (min(step.after.sent, count) - min(step.after.released, count))
    } else {
      0
    }

  if count > 0 { last_step_adds(steps, count - 1) }
}
